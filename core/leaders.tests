import ./helpers { links_of }

// Returns the leaders of records that carry these identifiers, of which only some are in clusters.
fn leaders_of(records: [List<Slot>], clustered: [Slot] = []) -> List<Slot> {
  var partition = Partition.new()
  for record in clustered { _ = partition.add(record, none) }
  find(links_of(2, records), partition, records.size)
}

test "records that a chain connects have one leader, and a placeholder connects none" {
  expect leaders_of([[0, 9], [9], [1, 9], [], [0, 1]]) == [0, 1, 0, 3, 0]
}

test "a record that's in a cluster leads those that aren't" {
  expect leaders_of([[0], [0, 1], [1], [2], [2]], [1]) == [1, 1, 1, 3, 3]
}
