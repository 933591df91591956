test "a shared identifier makes a link, and dropping it leaves two loose ends" {
  var links = Links.new(2)
  expect links.set(0, Set.of([7])) == Disturbance {}
  expect links.set(1, Set.of([7, 8])) == Disturbance { new_neighbors: [0] }
  expect links.set(1, Set.of([8, 7])) == Disturbance {}
  expect links.set(1, Set.of([8])) == Disturbance { loose_ends: [1, 0] }
}

test "an identifier only disturbs its carriers as it crosses the limit" {
  var links = Links.new(2)
  for record in 0..2 { _ = links.set(record, Set.of([7])) }
  expect not links.is_placeholder(7)

  expect links.set(2, Set.of([7])) == Disturbance { loose_ends: [0, 1] }
  expect links.is_placeholder(7)
  expect links.set(3, Set.of([7])) == Disturbance {}
  expect links.set(3, Set()) == Disturbance {}

  expect links.set(2, Set()) == Disturbance { revived: [(0, 1)] }
  expect not links.is_placeholder(7)
}

test "ignoring an identifier disturbs its carriers once, and so does ceasing to" {
  var links = Links.new(3)
  for record in 0..3 { _ = links.set(record, Set.of([7])) }
  expect links.set_ignored(7, true) == Disturbance { loose_ends: [0, 1, 2] }
  expect links.set_ignored(7, true) == Disturbance {}
  expect not links.is_linking(7) and not links.is_placeholder(7)

  expect links.set_ignored(7, false) == Disturbance { revived: [(0, 1), (0, 2)] }
  expect links.set_ignored(7, false) == Disturbance {}
}

test "an ignored identifier disturbs nothing as it's gained or dropped, even at the limit" {
  var links = Links.new(2)
  expect links.set_ignored(7, true) == Disturbance {}
  for record in 0..4 { expect links.set(record, Set.of([7])) == Disturbance {} }
  for record in 0..4 { expect links.set(record, Set()) == Disturbance {} }
}

test "ignoring a placeholder disturbs nothing, and nor does ceasing to" {
  var links = Links.new(2)
  for record in 0..3 { _ = links.set(record, Set.of([7])) }
  expect links.set_ignored(7, true) == Disturbance {}
  expect links.set_ignored(7, false) == Disturbance {}
}
