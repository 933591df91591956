fn one_cluster(records: [Slot]) -> Partition {
  var partition = Partition.new()
  for at, record in records {
    _ = partition.add(record, if at == 0 { none } else { 1 })
  }

  partition
}

test "a cluster is retired with its last record, and its number isn't given out again" {
  var partition = one_cluster([0, 1])
  partition.remove(0)
  expect not partition.has(0) and not partition.is_retired(1)
  partition.remove(1)
  expect partition.is_retired(1)
  expect partition.add(0, none) == 2
}

test "records keep their ages as they're split off and absorbed" {
  var partition = one_cluster([5, 3, 4])
  expect partition.split_off([4, 5]) == 2
  expect partition.cluster_of(5) == 2 and partition.members[1].records == Set.of([3])

  expect partition.absorb(2, 1) == [5, 4]
  expect partition.is_retired(2) and partition.cluster_of(5) == 1
  expect partition.oldest_first(partition.members[1].records.keys()) == [5, 3, 4]
}
