// Splits the clusters that a change has broken.

import ./changes { Group, Split }
import ./components { Components }
import ./fragments
import ./links { Links }
import ./partition { Partition, retires_for_good }
import ./slots { Slot }

// A fragment that a search found is known by its first record.
type Fragment = detached(Slot) | rest_of(Int)

// Splits each cluster whose records are no longer all connected. `new_links` are the pairs of
// records that the same change has connected. Fragments that they hold together, even by way of
// another cluster, count as one part, so that no cluster is split only to be merged back.
pub fn split_all(
  edit partition: Partition,
  links: Links,
  loose_ends: [Slot],
  new_links: [(Slot, Slot)],
) -> List<Split<Slot>> {
  claim retires_for_good(old partition, partition) and partition.keeps_records(old partition)

  var broken = List<(Int, List<List<Slot>>)>()
  for cluster, ends in loose_ends.group_by(record => partition.cluster_of(record)) {
    found = fragments.detached(links, partition, cluster, ends)
    if not found.is_empty() { broken.push((cluster, found)) }
  }

  broken.sort_by(((cluster, _)) => cluster)
  var joined = join_fragments(partition, broken, new_links)
  var splits = List<Split<Slot>>()
  for (cluster, found) in broken {
    rest = joined.find(:rest_of(cluster))
    var parts = Map<Fragment, List<Slot>>()
    for fragment in found {
      leader = joined.find(:detached(fragment[0]))
      if leader != rest { parts.get_or_insert(leader, []).extend(fragment) }
    }

    if not parts.is_empty() { splits.push(split(edit partition, cluster, parts.values())) }
  }

  splits
}

fn join_fragments(
  partition: Partition,
  broken: [(Int, List<List<Slot>>)],
  new_links: [(Slot, Slot)],
) -> Components<Fragment> {
  var joined = Components<Fragment>.new(), detached = Map<Slot, Fragment>()
  for (_, found) in broken {
    for fragment in found {
      for record in fragment { detached[record] = :detached(fragment[0]) }
    }
  }

  for (a, b) in new_links {
    joined.join(
      detached.get(a) else :rest_of(partition.cluster_of(a)),
      detached.get(b) else :rest_of(partition.cluster_of(b)),
    )
  }

  joined
}

// Splits a cluster into these parts and the rest of it.
fn split(edit partition: Partition, cluster: Int, take parts: List<List<Slot>>) -> Split<Slot> {
  claim retires_for_good(old partition, partition) and partition.keeps_records(old partition)

  // The rest may be huge, so it's only listed if it could lose the number. It's then no larger
  // than a part that has been listed already.
  rest_size = partition.members[cluster].size - parts.sum(part => part.size)
  does_rest_stay = parts.all(part => part.size < rest_size)
  if not does_rest_stay {
    listed = Set.of(parts.flat_map(part => part))
    parts.push(partition.members[cluster].keys().filter(record => not listed.has(record)))
  }

  for edit part in parts { part = partition.oldest_first(part) }
  rank(edit parts, partition)  // allow(slow-guard): one pass is little beside the sort.
  if not does_rest_stay { parts.remove(0) }

  var groups = List<Group<Slot>>()
  for records in take parts {
    groups.push(Group { cluster: partition.split_off(records), records })
  }

  Split { cluster, parts: groups }
}

// Puts the parts in order of their right to the number. Each must have its oldest record first.
fn rank(edit parts: List<List<Slot>>, partition: Partition) {
  require parts.all(part => not part.is_empty())
  claim is_permutation(parts, old parts)
  claim every part in parts {
    part.size < parts[0].size
      or (part.size == parts[0].size
        and partition.serial_of(parts[0][0]) <= partition.serial_of(part[0]))
  }

  parts.sort_by(part => (-part.size, partition.serial_of(part[0])))
}
