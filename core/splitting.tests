import ./helpers { clusters_of, links_of }

// Puts records that carry these identifiers in cluster 1, and splits it.
fn splits_of(records: [List<Slot>], new_links: [(Slot, Slot)] = []) -> List<Split<Slot>> {
  var partition = clusters_of([records.size])
  split_all(edit partition, links_of(9, records), partition.members[1].records.keys(), new_links)
}

test "the largest part keeps the number, and the others are numbered by size" {
  parts: List<Group<Slot>> = [
    Group { cluster: 2, records: [1, 2] },
    Group { cluster: 3, records: [0] },
  ]

  expect splits_of([[0], [1], [1], [2], [2], [2]]) == [Split { cluster: 1, parts }]
}

test "a tie goes to the part with the oldest record" {
  expect splits_of([[0], [1], [1], [0]])[0].parts == [Group { cluster: 2, records: [1, 2] }]
  expect splits_of([[0], [0], [1], [1]])[0].parts == [Group { cluster: 2, records: [2, 3] }]
}

test "fragments that new links hold together are one part" {
  expect splits_of([[0], [1]], [(0, 1)]).is_empty()
  expect splits_of([[0], [1], [2]], [(1, 2)])[0].parts == [Group { cluster: 2, records: [0] }]
}
