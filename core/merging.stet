// Merges the clusters that a change has connected.

part proofs/merging

import ./changes { Group, Merge, are_in_order }
import ./disjoint_sets { DisjointSets }
import ./grouping { are_real, is_connected }
import ./links { Links }
import ./partition { Partition, retires_for_good }
import ./slots { Slot }

// These merges, and no others, took the records of `before` to where they are in `after`.
pub spec fn are_merges(
  merges: [Merge<Slot>],
  before: Partition,
  after: Partition,
  highest_known: Int,
) -> Bool {
  (every merge in merges {
    is_fair(merge, before, highest_known) and is_made(merge, before, after)
  })
    and (every j in 0..merges.size {
      every i in 0..j { merges[i].cluster < merges[j].cluster }
    })
    and every record: Slot {
      if before.number(record) is some(cluster) {
        after.number(record) == cluster or is_absorbed(merges, cluster)
      }
    }
}

pub spec fn is_absorbed(merges: [Merge<Slot>], cluster: Int) -> Bool {
  any merge in merges {
    any group in merge.absorbed { group.cluster == cluster }
  }
}

// The merge lists whole clusters, and the one with the best right to its number survives.
pub spec fn is_fair(merge: Merge<Slot>, before: Partition, highest_known: Int) -> Bool {
  before.members.has(merge.cluster)
    and merge.absorbed.size > 0
    and are_in_order(merge.absorbed)
    and every group in merge.absorbed {
      before.lists(group.cluster, group.records)
        and prevails(before, merge.cluster, group.cluster, highest_known)
    }
}

pub spec fn prevails(partition: Partition, a: Int, b: Int, highest_known: Int) -> Bool {
  if (a <= highest_known) == (b <= highest_known) {
    partition.outranks(a, b)
  } else {
    a <= highest_known
  }
}

// The survivor's records have stayed, and the others have joined them.
pub spec fn is_made(merge: Merge<Slot>, before: Partition, after: Partition) -> Bool {
  every record: Slot {
    if before.number(record) is some(cluster) and takes_part(merge, cluster) {
      after.number(record) == merge.cluster
    }
  }
}

pub spec fn takes_part(merge: Merge<Slot>, cluster: Int) -> Bool {
  cluster == merge.cluster or any group in merge.absorbed { group.cluster == cluster }
}

// Merges the clusters of each pair of records. Numbers above `highest_known` belong to parts that
// the same change has split off, so the user hasn't seen them yet.
pub fn merge_all(
  edit partition: Partition,
  new_links: [(Slot, Slot)],
  highest_known: Int,
) -> List<Merge<Slot>> {
  claim retires_for_good(old partition, partition) and partition.keeps_records(old partition)
  claim are_merges(result, old partition, partition, highest_known)
  claim partition.highest == old partition.highest
  claim every cluster: Int {
    partition.members.has(cluster)
      == ((old partition.members).has(cluster) and not is_absorbed(result, cluster))
  }

  claim every pair in new_links { partition.number(pair.0) == partition.number(pair.1) }
  claim every a: Slot {
    every b: Slot {
      if (old partition).number(a) == (old partition).number(b) {
        partition.number(a) == partition.number(b)
      }
    }
  }

  claim every links: Links {
    if is_connected(links, old partition) and are_real(links, new_links) {
      is_connected(links, partition)
    }
  }

  sets = connected_clusters(partition, new_links)
  var merges = List<Merge<Slot>>()
  for at, clusters in sets {
    invariant retires_for_good(old partition, partition) and partition.keeps_records(old partition)
    invariant every i in 0..at {
      every cluster: Int { takes_part(merges[i], cluster) == sets[i].has(cluster) }
    }

    invariant every i in 0..at {
      every record: Slot {
        if (old partition).number(record) is some(cluster) and sets[i].has(cluster) {
          partition.number(record) == merges[i].cluster
        }
      }
    }

    invariant every record: Slot {
      partition.number(record) == (old partition).number(record)
        or ((old partition).number(record) is some(cluster)
          and any i in 0..at { sets[i].has(cluster) })
    }

    spec before = partition
    prove every cluster in clusters { partition.keeps_cluster(old partition, cluster) }
    merged = merge_set(edit partition, clusters, highest_known)
    proof stays_fair(merged, before, old partition, highest_known)
    merges.push(merged)
  }

  proof sets_are_merged(sets, merges, old partition, partition, new_links, highest_known)
  merges.sort_by(merge => merge.cluster)
  merges
}

// Merges these clusters into one.
fn merge_set(edit partition: Partition, clusters: [Int], highest_known: Int) -> Merge<Slot> {
  proved require is_mergeable(partition, clusters)
  claim retires_for_good(old partition, partition) and partition.keeps_records(old partition)
  claim partition.highest == old partition.highest
  claim is_fair(result, old partition, highest_known)
  claim every cluster: Int { takes_part(result, cluster) == clusters.has(cluster) }
  claim every record: Slot {
    partition.number(record)
      == if (old partition).number(record) is some(cluster) and clusters.has(cluster) {
        result.cluster
      } else {
        (old partition).number(record)
      }
  }

  // A record that moves to another cluster should take that cluster's number, and not retire it.
  known = clusters.filter(cluster => cluster <= highest_known)
  survivor = largest(partition, if known.is_empty() { clusters } else { known })
  prove every cluster in clusters {
    cluster == survivor or prevails(partition, survivor, cluster, highest_known)
  }

  var absorbed = List<Group<Slot>>()
  for at, cluster in clusters {
    invariant retires_for_good(old partition, partition) and partition.keeps_records(old partition)
    invariant partition.highest == old partition.highest and are_in_order(absorbed)
    invariant every group in absorbed { (old partition).lists(group.cluster, group.records) }
    invariant every group in absorbed {
      group.cluster != survivor and clusters[..at].has(group.cluster)
    }

    invariant every other in clusters[..at] {
      other == survivor or any group in absorbed { group.cluster == other }
    }

    invariant every record: Slot {
      partition.number(record)
        == if (old partition).number(record) is some(other) and clusters[..at].has(other) {
          survivor
        } else {
          (old partition).number(record)
        }
    }

    if cluster == survivor { continue }
    absorbed.push(Group { cluster, records: partition.absorb(cluster, survivor) })
  }

  prove clusters[0] != clusters[1]
  Merge { cluster: survivor, absorbed }
}

// Returns each set of two or more clusters that the links connect, in order of their numbers.
fn connected_clusters(partition: Partition, new_links: [(Slot, Slot)]) -> List<List<Int>> {
  claim are_sets_of(result, partition, new_links)

  var joined = DisjointSets<Int>.new(), touched = Set<Int>()
  for at, (a, b) in new_links {
    invariant joins_pairs(joined, touched, partition, new_links[..at])
    invariant every links: Links {
      if is_connected(links, partition) and are_real(links, new_links) {
        joins_connected(joined, links, partition)
      }
    }

    (first, second) = (partition.cluster_of(a), partition.cluster_of(b))
    if first == second { continue }
    joined.join(first, second)
    touched.extend([first, second])
  }

  clusters = touched.keys().sorted()
  spec known = joined
  sets = by_root(edit joined, clusters)
  proof roots_make_sets(sets, clusters, touched, known, partition, new_links)
  sets
}

fn by_root(edit joined: DisjointSets<Int>, clusters: [Int]) -> List<List<Int>> {
  proved require is_rising(clusters)
  claim are_by_root(result, clusters, old joined)

  spec known = joined
  var sets = Map<Int, List<Int>>()
  for at, cluster in clusters {
    invariant every other: Int { joined.root(other) == known.root(other) }
    invariant every _, set in sets { set.size > 0 and is_rising(set) }
    invariant every root, set in sets {
      every other in set { known.root(other) == root and clusters[..at].has(other) }
    }

    invariant every other in clusters[..at] {
      sets.get(known.root(other)) is some(set) and set.has(other)
    }

    prove every other in clusters[..at] { other < cluster }
    sets.get_or_insert(joined.find(cluster), []).push(cluster)
  }

  listed = sets.values()
  prove every at, set in listed { sets.key_at(at) == known.root(set[0]) }
  prove every cluster in clusters {
    sets.position(known.root(cluster)) is some(at) and listed[at].has(cluster)
  }

  listed
}

// Returns the cluster with the most records. A tie goes to the one with the oldest record.
fn largest(partition: Partition, clusters: [Int]) -> Int {
  require not clusters.is_empty(), clusters.all(cluster => partition.members.has(cluster))
  claim clusters.has(result)
  claim every other in clusters { other == result or partition.outranks(result, other) }

  var best = clusters[0]
  for at in 1..clusters.size {
    invariant clusters.has(best)
      and every other in clusters[..at] { other == best or partition.outranks(best, other) }

    cluster = clusters[at]
    (size, best_size) =
      (partition.members[cluster].records.size, partition.members[best].records.size)

    // Finding the oldest reads a whole cluster, but in a tie, one of the two has to move anyway.
    is_better = size > best_size
      or (size == best_size and oldest_serial(partition, cluster) < oldest_serial(partition, best))
    if is_better { best = cluster }
  }

  best
}

fn oldest_serial(partition: Partition, cluster: Int) -> Int {
  claim result == partition.first_serial(cluster)

  serials = partition.members[cluster].records.map(record => partition.serial_of(record))
  serials.min() else panic("a cluster is never empty")
}
