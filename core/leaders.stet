// Regroups all of the records from scratch, in one pass over the identifiers.

import graph { UnionFind }
import ./grouping { component }
import ./links { Links }
import ./partition { Partition }
import ./slots { Slot }

// Connected records have the same leader, which is one of them that's in a cluster, or if none is,
// the one with the lowest slot.
pub spec fn are_leaders(leaders: [Slot], links: Links, partition: Partition) -> Bool {
  names_components(leaders, links) and every record, leader in leaders {
    leader < leaders.size
      and component(links, leader) == component(links, record)
      and (partition.has(leader) or (leader <= record and not partition.has(record)))
  }
}

pub spec fn names_components(labels: [Slot], links: Links) -> Bool {
  every a in 0..labels.size {
    every b in 0..labels.size {
      (labels[a] == labels[b]) == (component(links, a) == component(links, b))
    }
  }
}

// Returns a leader for each of the first `count` slots.
internal fn find(links: Links, partition: Partition, count: Size) -> List<Slot> {
  claim result.size == count and are_leaders(result, links, partition)

  lowest = joined_by(links).labels(count)
  var chosen = copy lowest
  for record, first in lowest {
    invariant chosen.size == count and every at, leader in chosen {
      leader < count
        and component(links, leader) == component(links, at)
        and (partition.has(leader) or leader <= at)
    }

    invariant every done in 0..record {
      if partition.has(done) { partition.has(chosen[lowest[done]]) }
    }

    if partition.has(record) { chosen[first] = record }
  }

  lowest.map(first => chosen[first])
}

fn joined_by(links: Links) -> UnionFind {
  claim joins_connected(result, links)
  claim every a: Slot {
    every b: Slot {
      if component(links, a) == component(links, b) {
        result.smallest_in_set(a) == result.smallest_in_set(b)
      }
    }
  }

  proof grouping.linked_records_share_a_component(links)
  var joined = UnionFind.new()
  for identifier, roster in links.carriers {
    // Only connected records have been joined, and each earlier identifier has joined its carriers.
    invariant joins_connected(joined, links) and joins_below(joined, links, identifier)

    if not links.is_linking(identifier) { continue }
    for record in roster.records {
      invariant joins_connected(joined, links) and joins_below(joined, links, identifier)
      invariant every done in roster.records {
        _rest.has(done)
          or joined.smallest_in_set(done) == joined.smallest_in_set(roster.records.key_at(0))
      }

      prove links.connects(roster.records.key_at(0), identifier, record)
      _ = joined.union(roster.records.key_at(0), record)
    }

    // Each carrier has been joined to the first, and so to all the others.
    prove every a: Slot {
      every b: Slot {
        if links.connects(a, identifier, b) {
          joined.smallest_in_set(a) == joined.smallest_in_set(b)
        }
      }
    } by {
      prove roster.records.has(a) and roster.records.has(b)
    }
  }

  prove every a: Slot {
    every b: Slot {
      if component(links, a) == component(links, b) {
        joined.smallest_in_set(a) == joined.smallest_in_set(b)
      }
    }
  } by {
    grouping.spreads(
      links,
      a,
      b,
      record => joined.smallest_in_set(record) == joined.smallest_in_set(a),
    )
  }

  joined
}

spec fn joins_connected(joined: UnionFind, links: Links) -> Bool {
  every record: Slot {
    first = joined.smallest_in_set(record)
    0 <= first <= record and component(links, Slot(first)) == component(links, record)
  }
}

// The records that are linked by any identifier below `end` have been joined.
spec fn joins_below(joined: UnionFind, links: Links, end: Int) -> Bool {
  every a: Slot {
    every identifier: Slot {
      every b: Slot {
        if identifier < end and links.connects(a, identifier, b) {
          joined.smallest_in_set(a) == joined.smallest_in_set(b)
        }
      }
    }
  }
}
