// Merges the clusters that a change has connected.

import ./changes { Group, Merge }
import ./components { Components }
import ./partition { Partition, retires_for_good }
import ./slots { Slot }

// Merges the clusters of each pair of records. Numbers above `last_known` belong to parts that the
// same change has split off, so the user hasn't seen them yet.
pub fn merge_all(
  edit partition: Partition,
  new_links: [(Slot, Slot)],
  last_known: Int,
) -> List<Merge<Slot>> {
  claim retires_for_good(old partition, partition) and partition.keeps_records(old partition)

  var merges = List<Merge<Slot>>()
  for clusters in connected_clusters(partition, new_links) {
    // A record that moves to another cluster should take that cluster's number, and not retire it.
    known = clusters.filter(cluster => cluster <= last_known)
    survivor = largest(partition, if known.is_empty() { clusters } else { known })

    var absorbed = List<Group<Slot>>()
    for cluster in clusters {
      if cluster == survivor { continue }
      absorbed.push(Group { cluster, records: partition.absorb(cluster, survivor) })
    }

    merges.push(Merge { cluster: survivor, absorbed })
  }

  merges.sort_by(merge => merge.cluster)
  merges
}

// Returns each set of two or more clusters that the links connect, in order of their numbers.
fn connected_clusters(partition: Partition, links: [(Slot, Slot)]) -> List<List<Int>> {
  var joined = Components<Int>.new(), touched = Set<Int>()
  for (a, b) in links {
    (first, second) = (partition.cluster_of(a), partition.cluster_of(b))
    if first == second { continue }
    joined.join(first, second)
    touched.extend([first, second])
  }

  touched.keys().sorted().group_by(cluster => joined.label(cluster)).values()
}

// Returns the cluster with the most records. A tie goes to the one with the oldest record.
fn largest(partition: Partition, clusters: [Int]) -> Int {
  require not clusters.is_empty(), clusters.all(cluster => partition.members.has(cluster))
  claim clusters.has(result)
  claim every other in clusters {
    partition.members[other].size <= partition.members[result].size
  }

  var best = clusters[0]
  for cluster in clusters[1..] {
    (size, best_size) = (partition.members[cluster].size, partition.members[best].size)

    // Finding the oldest reads a whole cluster, but in a tie, one of the two has to move anyway.
    is_better = size > best_size
      or (size == best_size and oldest_serial(partition, cluster) < oldest_serial(partition, best))
    if is_better { best = cluster }
  }

  best
}

fn oldest_serial(partition: Partition, cluster: Int) -> Int {
  serials = partition.members[cluster].map(record => partition.serial_of(record))
  serials.min() else panic("a cluster is never empty")
}
