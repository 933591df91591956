import ./helpers { clusters_of }

test "the largest cluster absorbs the others, and a tie goes to the oldest record" {
  var partition = clusters_of([1, 2, 2])
  absorbed: List<Group<Slot>> = [
    Group { cluster: 1, records: [0] },
    Group { cluster: 3, records: [3, 4] },
  ]

  expect merge_all(edit partition, [(4, 0), (0, 1)], 3) == [Merge { cluster: 2, absorbed }]
  expect partition.members.keys() == [2]
}

test "a link inside a cluster merges nothing" {
  var partition = clusters_of([2, 1])
  expect merge_all(edit partition, [(0, 1)], 2).is_empty()
}

test "a part that has just split off doesn't take over a known cluster" {
  var partition = clusters_of([1, 3])
  expect merge_all(edit partition, [(0, 1)], 1).map(merge => merge.cluster) == [1]
}
