// Why the merges are the right ones. Only proofs use this.

part of merging

spec fn is_rising(clusters: [Int]) -> Bool {
  every j in 0..clusters.size {
    every i in 0..j { clusters[i] < clusters[j] }
  }
}

spec fn is_mergeable(partition: Partition, clusters: [Int]) -> Bool {
  clusters.size >= 2
    and is_rising(clusters)
    and every cluster in clusters { partition.members.has(cluster) }
}

spec fn joins_connected(joined: DisjointSets<Int>, links: Links, partition: Partition) -> Bool {
  every a: Slot {
    every b: Slot {
      if partition.number(a) is some(first)
          and partition.number(b) is some(second)
          and joined.root(first) == joined.root(second) {
        grouping.component(links, a) == grouping.component(links, b)
      }
    }
  }
}

spec fn has_record(clusters: [Int], partition: Partition, record: Slot) -> Bool {
  partition.number(record) is some(cluster) and clusters.has(cluster)
}

// The sets don't overlap, no new link leaves one, and the new links connect each.
spec fn are_sets_of(sets: [List<Int>], partition: Partition, new_links: [(Slot, Slot)]) -> Bool {
  (every set in sets { is_mergeable(partition, set) })
    and (every j in 0..sets.size {
      every i in 0..j {
        every cluster in sets[i] { not sets[j].has(cluster) }
      }
    })
    and (every pair in new_links {
      partition.number(pair.0) == partition.number(pair.1) or any set in sets {
        has_record(set, partition, pair.0) and has_record(set, partition, pair.1)
      }
    })
    and every links: Links {
      if is_connected(links, partition) and are_real(links, new_links) {
        every set in sets {
          every a: Slot {
            every b: Slot {
              if has_record(set, partition, a) and has_record(set, partition, b) {
                grouping.component(links, a) == grouping.component(links, b)
              }
            }
          }
        }
      }
    }
}

// Each cluster that's touched has been joined to another, and so have the two of each pair.
spec fn joins_pairs(
  joined: DisjointSets<Int>,
  touched: Set<Int>,
  partition: Partition,
  pairs: [(Slot, Slot)],
) -> Bool {
  (every cluster in touched {
    partition.members.has(cluster) and any other in touched {
      other != cluster and joined.root(other) == joined.root(cluster)
    }
  })
    and every pair in pairs {
      partition.number(pair.0) is some(first)
        and partition.number(pair.1) is some(second)
        and (first == second
          or (touched.has(first)
            and touched.has(second)
            and joined.root(first) == joined.root(second)))
    }
}

spec fn are_by_root(sets: [List<Int>], clusters: [Int], joined: DisjointSets<Int>) -> Bool {
  (every set in sets {
    set.size > 0 and is_rising(set) and every cluster: Int {
      set.has(cluster) == (clusters.has(cluster) and joined.root(cluster) == joined.root(set[0]))
    }
  })
    and (every j in 0..sets.size {
      every i in 0..j { joined.root(sets[i][0]) != joined.root(sets[j][0]) }
    })
    and every cluster in clusters {
      any set in sets { set.has(cluster) }
    }
}

proof fn roots_make_sets(
  sets: [List<Int>],
  clusters: [Int],
  touched: Set<Int>,
  joined: DisjointSets<Int>,
  partition: Partition,
  new_links: [(Slot, Slot)],
) {
  require are_by_root(sets, clusters, joined), joins_pairs(joined, touched, partition, new_links)
  require every cluster: Int { clusters.has(cluster) == touched.has(cluster) }
  require every links: Links {
    if is_connected(links, partition) and are_real(links, new_links) {
      joins_connected(joined, links, partition)
    }
  }

  claim are_sets_of(sets, partition, new_links)

  prove every set in sets { is_mergeable(partition, set) } by {
    prove set.has(set[0]) and clusters.has(set[0])
    prove any other in clusters { other != set[0] and set.has(other) }
  }
}

// Merges of other clusters don't affect which of these should survive.
proof fn stays_fair(merge: Merge<Slot>, now: Partition, before: Partition, highest_known: Int) {
  require is_fair(merge, now, highest_known), now.keeps_records(before)
  require every cluster: Int {
    if takes_part(merge, cluster) {
      before.members.has(cluster) and now.keeps_cluster(before, cluster)
    }
  }

  claim is_fair(merge, before, highest_known)

  prove takes_part(merge, merge.cluster)

  now.same_rank(before, merge.cluster)
  prove every group in merge.absorbed {
    before.lists(group.cluster, group.records)
      and prevails(before, merge.cluster, group.cluster, highest_known)
  } by {
    prove takes_part(merge, group.cluster)
    now.same_rank(before, group.cluster)
  }
}

spec fn are_unsorted_merges(
  merges: [Merge<Slot>],
  before: Partition,
  after: Partition,
  highest_known: Int,
) -> Bool {
  (every merge in merges {
    is_fair(merge, before, highest_known) and is_made(merge, before, after)
  })
    and merges.all_distinct(merge => merge.cluster)
    and (every record: Slot {
      if before.number(record) is some(cluster) {
        after.number(record) == cluster or is_absorbed(merges, cluster)
      }
    })
    and every cluster: Int {
      after.members.has(cluster)
        == (before.members.has(cluster) and not is_absorbed(merges, cluster))
    }
}

proof fn sets_are_merged(
  sets: [List<Int>],
  merges: [Merge<Slot>],
  before: Partition,
  after: Partition,
  new_links: [(Slot, Slot)],
  highest_known: Int,
) {
  require are_sets_of(sets, before, new_links),
    merges.size == sets.size,
    after.keeps_records(before)
  require every merge in merges { is_fair(merge, before, highest_known) }
  require every i in 0..sets.size {
    every cluster: Int { takes_part(merges[i], cluster) == sets[i].has(cluster) }
  }

  require every i in 0..sets.size {
    every record: Slot {
      if has_record(sets[i], before, record) { after.number(record) == merges[i].cluster }
    }
  }

  require every record: Slot {
    after.number(record) == before.number(record)
      or any set in sets { has_record(set, before, record) }
  }

  claim are_unsorted_merges(merges, before, after, highest_known)
  claim every pair in new_links { after.number(pair.0) == after.number(pair.1) }
  claim every a: Slot {
    every b: Slot {
      if before.number(a) == before.number(b) { after.number(a) == after.number(b) }
    }
  }

  claim every links: Links {
    if is_connected(links, before) and are_real(links, new_links) { is_connected(links, after) }
  }

  prove every i in 0..sets.size {
    takes_part(merges[i], merges[i].cluster) and sets[i].has(merges[i].cluster)
  }

  prove every i in 0..sets.size {
    every record: Slot {
      if after.number(record) is some(cluster) and sets[i].has(cluster) {
        has_record(sets[i], before, record)
      }
    }
  }

  prove every cluster: Int {
    if after.members.has(cluster) {
      before.members.has(cluster) and not is_absorbed(merges, cluster)
    }
  } by {
    prove after.number(after.members[cluster].records.key_at(0)) == cluster
  }

  prove every cluster: Int {
    if before.members.has(cluster) and not is_absorbed(merges, cluster) {
      after.members.has(cluster)
    }
  }
}
