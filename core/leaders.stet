// Regroups all of the records from scratch, in one pass over the identifiers.

import graph { UnionFind }
import ./links { Links }
import ./partition { Partition }
import ./slots { Slot }

// Returns a leader for each of the first `count` slots. Connected records have the same one, which
// is one of them that's in a cluster, or if none is, the one with the lowest slot.
internal fn find(links: Links, partition: Partition, count: Size) -> List<Slot> {
  lowest = joined_by(links).labels(count)
  var chosen = copy lowest
  for record, first in lowest {
    if partition.has(record) { chosen[first] = record }
  }

  lowest.map(first => chosen[first])
}

fn joined_by(links: Links) -> UnionFind {
  var joined = UnionFind.new()
  for identifier, roster in links.carriers {
    if links.is_placeholder(identifier) { continue }
    for record in roster.records { _ = joined.union(roster.records.key_at(0), record) }
  }

  joined
}
