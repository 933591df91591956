test "a removal leaves the others in order, and only a slot that was removed moves to the end" {
  var slots = OrderedSet.new()
  for slot in [7, 3, 9, 1, 3] { slots.add(slot) }
  slots.remove(7)
  expect slots.in_order() == [3, 9, 1] and not slots.has(7)
  slots.add(7)
  expect slots.in_order() == [3, 9, 1, 7] and slots.has(7)
}
