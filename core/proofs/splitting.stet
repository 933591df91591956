// Why the splits are the right ones. Only proofs use this.

part of splitting

spec fn are_parts(parts: [List<Slot>], partition: Partition, cluster: Int) -> Bool {
  are_disjoint(parts) and every part in parts {
    every record in part { partition.number(record) == cluster }
  }
}

// The two are in the same part, or are both in the rest.
spec fn are_together(parts: [List<Slot>], a: Slot, b: Slot) -> Bool {
  every part in parts { part.has(a) == part.has(b) }
}

spec fn divide_alike(
  parts: [List<Slot>],
  others: [List<Slot>],
  partition: Partition,
  cluster: Int,
) -> Bool {
  every a: Slot {
    every b: Slot {
      if partition.number(a) == cluster and partition.number(b) == cluster {
        are_together(parts, a, b) == are_together(others, a, b)
      }
    }
  }
}

spec fn has_same_parts(parts: [List<Slot>], others: [List<Slot>]) -> Bool {
  parts.size == others.size
    and parts.sum(part => part.size) == others.sum(part => part.size)
    and (every part in parts {
      any other in others { other.size == part.size }
    })
    and (every record: Slot { is_listed(parts, record) == is_listed(others, record) })
    and every a: Slot {
      every b: Slot { are_together(parts, a, b) == are_together(others, a, b) }
    }
}

spec fn is_ranked(parts: [List<Slot>], partition: Partition) -> Bool {
  every part in parts {
    part.size > 0
      and parts[0].size > 0
      and partition.is_oldest_first(part)
      and (part.size < parts[0].size
        or (part.size == parts[0].size and not partition.is_older(part[0], parts[0][0])))
  }
}

// What's left of the cluster without these parts has a better right to the number than any of them.
spec fn are_losers(parts: [List<Slot>], partition: Partition, cluster: Int) -> Bool {
  rest_size = partition.size(cluster) - parts.sum(part => part.size)
  parts.size > 0 and are_parts(parts, partition, cluster) and every part in parts {
    partition.is_oldest_first(part)
      and (part.size < rest_size
        or (part.size == rest_size and any record: Slot {
          partition.number(record) == cluster
            and not is_listed(parts, record)
            and partition.is_older(record, part[0])
        }))
  }
}

spec fn has_part(split: Split<Slot>, number: Int) -> Bool {
  any part in split.parts { part.cluster == number }
}

// Only the split's parts have moved or been given numbers.
spec fn moves_only(split: Split<Slot>, before: Partition, after: Partition) -> Bool {
  (every record: Slot {
    if after.number(record) is some(number) {
      before.number(record) == number or has_part(split, number)
    }
  }) and every number: Int { after.is_retired(number) == before.is_retired(number) }
}

proof fn sorting_keeps_parts(
  sorted: [List<Slot>],
  parts: [List<Slot>],
  partition: Partition,
  cluster: Int,
) {
  require are_parts(parts, partition, cluster), sorted.size == parts.size
  require every i in 0..parts.size { is_permutation(sorted[i], parts[i]) }
  claim are_parts(sorted, partition, cluster) and has_same_parts(sorted, parts)

  prove every i in 0..parts.size {
    sorted[i].size == parts[i].size and sorted[i].all_distinct(record => record)
  } by {
    permutation_distinct(sorted[i], parts[i], record => record)
  }

  prove every i in 0..parts.size {
    every record: Slot { sorted[i].has(record) == parts[i].has(record) }
  }
}

proof fn ranking_keeps_parts(
  ranked: [List<Slot>],
  parts: [List<Slot>],
  partition: Partition,
  cluster: Int,
) {
  require are_parts(parts, partition, cluster), is_permutation(ranked, parts)
  claim are_parts(ranked, partition, cluster) and has_same_parts(ranked, parts)

  permutation_sum(ranked, parts, part => part.size)
  prove parts.all_distinct(part => part)
  permutation_distinct(ranked, parts, part => part)
  prove every part in ranked { parts.has(part) }
  prove every part in parts { ranked.has(part) }
}

proof fn rest_is_a_part(parts: [List<Slot>], rest: List<Slot>, partition: Partition, cluster: Int) {
  require are_parts(parts, partition, cluster), rest.size > 0, rest.all_distinct(record => record)
  require every record: Slot {
    rest.has(record) == (partition.number(record) == cluster and not is_listed(parts, record))
  }

  claim are_parts(parts + [rest], partition, cluster)
  claim divide_alike(parts + [rest], parts, partition, cluster)
  claim every record: Slot {
    if partition.number(record) == cluster { is_listed(parts + [rest], record) }
  }

  prove (parts + [rest])[parts.size] == rest
  prove every at, part in parts { (parts + [rest])[at] == part }
}

// If the ranked parts make up the whole cluster, the first is what's left without the others.
proof fn winner_stays(parts: [List<Slot>], partition: Partition, cluster: Int) {
  require parts.size > 1, are_parts(parts, partition, cluster), is_ranked(parts, partition)
  require every record: Slot {
    if partition.number(record) == cluster { is_listed(parts, record) }
  }

  claim are_losers(parts[1..], partition, cluster)
  claim divide_alike(parts[1..], parts, partition, cluster)

  joined_parts(parts)
  partition.list_size(cluster, parts.flat_map(part => part))
  prove partition.size(cluster) - parts[1..].sum(part => part.size) == parts[0].size
  prove parts[0].has(parts[0][0]) and not is_listed(parts[1..], parts[0][0])
  prove every part in parts[1..] { part.has(part[0]) and part[0] != parts[0][0] }
}

proof fn joined_parts(parts: [List<Slot>]) {
  require are_disjoint(parts)

  spec all = parts.flat_map(part => part)
  claim all.size == parts.sum(part => part.size) and all.all_distinct(record => record)
  claim every record: Slot { all.has(record) == is_listed(parts, record) }

  if parts.size > 0 {
    joined_parts(parts[..parts.size - 1])
    prove all == parts[..parts.size - 1].flat_map(part => part) + parts[parts.size - 1]
  }
}

proof fn losers_have_left(
  split: Split<Slot>,
  parts: [List<Slot>],
  before: Partition,
  after: Partition,
) {
  require are_losers(parts, before, split.cluster),
    after.keeps_records(before),
    retires_for_good(before, after)
  require split.parts.size == parts.size, after.last_number == before.last_number + parts.size
  require every i in 0..parts.size {
    split.parts[i].cluster == before.last_number + 1 + i and split.parts[i].records == parts[i]
  }

  require every i in 0..parts.size {
    every record in parts[i] { after.number(record) == split.parts[i].cluster }
  }

  require every record: Slot {
    is_listed(parts, record) or after.number(record) == before.number(record)
  }

  require after.size(split.cluster) == before.size(split.cluster) - parts.sum(part => part.size)
  claim is_split(split, before, after)
  claim moves_only(split, before, after)
  claim every a: Slot {
    every b: Slot {
      if before.number(a) == split.cluster and before.number(b) == split.cluster {
        (after.number(a) == after.number(b)) == are_together(parts, a, b)
      }
    }
  }

  prove after.size(split.cluster) >= parts[0].size and after.members.has(split.cluster)
  prove every i in 0..parts.size { after.lists(split.parts[i].cluster, parts[i]) }
  prove every i in 0..parts.size {
    after.members.has(split.parts[i].cluster)
      and after.outranks(split.cluster, split.parts[i].cluster)
  } by {
    after.list_size(split.parts[i].cluster, parts[i])
    prove after.serial(parts[i][0]) == after.first_serial(split.parts[i].cluster)
  }

  prove every number in before.last_number + 1..after.last_number + 1 {
    split.parts[number - before.last_number - 1].cluster == number and after.members.has(number)
  }

  prove every number, records in before.members { after.members.has(number) } by {
    prove before.number(records.key_at(0)) == number
    prove number == split.cluster or after.number(records.key_at(0)) == number
  }
}
