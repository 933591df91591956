// Splits the clusters that a change has broken.

part proofs/splitting

import ./changes { Group, Split, are_in_order }
import ./components { Components }
import ./fragments { are_disjoint, is_listed }
import ./links { Links }
import ./partition { Partition, retires_for_good }
import ./slots { Slot }

// A fragment that a search found is known by its first record.
type Fragment = detached(Slot) | rest_of(Int)

// Each part is a new cluster, all of which came from this one, and has less right to the number
// than the records that stayed.
pub spec fn is_split(split: Split<Slot>, before: Partition, after: Partition) -> Bool {
  after.members.has(split.cluster)
    and split.parts.size > 0
    and are_in_order(split.parts)
    and every part in split.parts {
      part.cluster > before.last_number
        and after.lists(part.cluster, part.records)
        and after.outranks(split.cluster, part.cluster)
        and every record in part.records { before.number(record) == split.cluster }
    }
}

// Splits each cluster whose records are no longer all connected. `new_links` are the pairs of
// records that the same change has connected. Fragments that they hold together, even by way of
// another cluster, count as one part, so that no cluster is split only to be merged back.
pub fn split_all(
  edit partition: Partition,
  links: Links,
  loose_ends: [Slot],
  new_links: [(Slot, Slot)],
) -> List<Split<Slot>> {
  claim retires_for_good(old partition, partition) and partition.keeps_records(old partition)

  var broken = List<(Int, List<List<Slot>>)>()
  for cluster, ends in loose_ends.group_by(record => partition.cluster_of(record)) {
    found = fragments.detached(links, partition, cluster, ends)
    if not found.is_empty() { broken.push((cluster, found)) }
  }

  broken.sort_by(((cluster, _)) => cluster)
  var joined = join_fragments(partition, broken, new_links)
  var splits = List<Split<Slot>>()
  for (cluster, found) in broken {
    rest = joined.find(:rest_of(cluster))
    var parts = Map<Fragment, List<Slot>>()
    for fragment in found {
      leader = joined.find(:detached(fragment[0]))
      if leader != rest { parts.get_or_insert(leader, []).extend(fragment) }
    }

    if not parts.is_empty() { splits.push(split(edit partition, cluster, parts.values())) }
  }

  splits
}

fn join_fragments(
  partition: Partition,
  broken: [(Int, List<List<Slot>>)],
  new_links: [(Slot, Slot)],
) -> Components<Fragment> {
  var joined = Components<Fragment>.new(), detached = Map<Slot, Fragment>()
  for (_, found) in broken {
    for fragment in found {
      for record in fragment { detached[record] = :detached(fragment[0]) }
    }
  }

  for (a, b) in new_links {
    joined.join(
      detached.get(a) else :rest_of(partition.cluster_of(a)),
      detached.get(b) else :rest_of(partition.cluster_of(b)),
    )
  }

  joined
}

// Splits a cluster into these parts and the rest of it.
fn split(edit partition: Partition, cluster: Int, take parts: List<List<Slot>>) -> Split<Slot> {
  proved require parts.size > 0 and are_parts(parts, partition, cluster)
  claim retires_for_good(old partition, partition) and partition.keeps_records(old partition)
  claim result.cluster == cluster and is_split(result, old partition, partition)
  claim moves_only(result, old partition, partition)
  claim every a: Slot {
    every b: Slot {
      if (old partition).number(a) == cluster and (old partition).number(b) == cluster {
        (partition.number(a) == partition.number(b)) == are_together(old parts, a, b)
      }
    }
  }

  leaving = losers(partition, cluster, parts)
  spec all = leaving
  var groups = List<Group<Slot>>()
  for at, records in take leaving {
    invariant retires_for_good(old partition, partition) and partition.keeps_records(old partition)
    invariant groups.size == at and partition.last_number == old partition.last_number + at
    invariant every i in 0..at {
      groups[i].cluster == old partition.last_number + 1 + i and groups[i].records == all[i]
    }

    invariant every i in 0..at {
      every record in all[i] { partition.number(record) == groups[i].cluster }
    }

    invariant every record: Slot {
      is_listed(all[..at], record) or partition.number(record) == (old partition).number(record)
    }

    invariant partition.size(cluster)
      == (old partition).size(cluster) - all[..at].sum(part => part.size)

    prove every record in records {
      not is_listed(all[..at], record) and partition.number(record) == cluster
    }

    groups.push(Group { cluster: partition.split_off(records), records })
  }

  made = Split { cluster, parts: groups }
  proof losers_have_left(made, all, old partition, partition)
  made
}

// Of these parts and the rest of the cluster, returns all but the one that keeps the number.
fn losers(partition: Partition, cluster: Int, take parts: List<List<Slot>>) -> List<List<Slot>> {
  proved require parts.size > 0 and are_parts(parts, partition, cluster)
  claim are_losers(result, partition, cluster)
  claim divide_alike(result, old parts, partition, cluster)

  // The rest may be huge, so it's only listed if it could lose the number. It's then no larger
  // than a part that has been listed already.
  rest_size = partition.members[cluster].size - parts.sum(part => part.size)
  if parts.all(part => part.size < rest_size) { return ranked(parts, partition, cluster) }

  spec given = parts
  listed = Set.of(parts.flat_map(part => part))
  rest = partition.members[cluster].keys().filter(record => not listed.has(record))
  if rest.is_empty() { panic("a search is always left running, and has the rest") }
  proof rest_is_a_part(given, rest, partition, cluster)
  parts.push(rest)

  var all = ranked(parts, partition, cluster)
  proof winner_stays(all, partition, cluster)
  all.remove(0)
  all
}

// Puts each part's records oldest first, and the parts in order of their right to the number.
fn ranked(take parts: List<List<Slot>>, partition: Partition, cluster: Int) -> List<List<Slot>> {
  proved require are_parts(parts, partition, cluster)
  claim are_parts(result, partition, cluster) and is_ranked(result, partition)
  claim has_same_parts(result, old parts)

  for at, edit part in parts {
    invariant parts.size == (old parts).size
    invariant every i in 0..at {
      is_permutation(parts[i], (old parts)[i]) and partition.is_oldest_first(parts[i])
    }

    invariant every i in at..parts.size { parts[i] == (old parts)[i] }

    part = partition.oldest_first(part)
  }

  spec sorted = parts
  proof sorting_keeps_parts(sorted, old parts, partition, cluster)
  rank(edit parts, partition)  // allow(slow-guard): one pass is little beside the sort.
  proof ranking_keeps_parts(parts, sorted, partition, cluster)
  parts
}

// Puts the parts in order of their right to the number. Each must have its oldest record first.
fn rank(edit parts: List<List<Slot>>, partition: Partition) {
  require parts.all(part => not part.is_empty())
  claim is_permutation(parts, old parts)
  claim every part in parts {
    part.size < parts[0].size
      or (part.size == parts[0].size and not partition.is_older(part[0], parts[0][0]))
  }

  parts.sort_by(part => (-part.size, partition.serial_of(part[0])))
}
