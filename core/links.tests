test "a shared identifier makes a link, and dropping it leaves two loose ends" {
  var links = Links.new(2)
  expect links.set(0, Set.of([7])) == Disturbance {}
  expect links.set(1, Set.of([7, 8])) == Disturbance { new_neighbors: [0] }
  expect links.set(1, Set.of([8, 7])) == Disturbance {}
  expect links.set(1, Set.of([8])) == Disturbance { loose_ends: [1, 0] }
}

test "an identifier only disturbs its carriers as it crosses the limit" {
  var links = Links.new(2)
  for record in 0..2 { _ = links.set(record, Set.of([7])) }
  expect not links.is_placeholder(7)

  expect links.set(2, Set.of([7])) == Disturbance { loose_ends: [0, 1] }
  expect links.is_placeholder(7)
  expect links.set(3, Set.of([7])) == Disturbance {}
  expect links.set(3, Set()) == Disturbance {}

  expect links.set(2, Set()) == Disturbance { revived: [(0, 1)] }
  expect not links.is_placeholder(7)
}
