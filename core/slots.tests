test "a value keeps its slot until it's released, and then the slot is reused" {
  var slots = Slots<Text>.new()
  expect slots.find_or_add("a") == 0 and slots.find_or_add("b") == 1
  expect slots.find_or_add("a") == 0 and slots.size() == 2

  slots.release(0)
  expect slots.find("a") is none and slots.find("b") == 1 and slots.size() == 1
  expect slots.find_or_add("c") == 0 and slots.value(0) == "c"
  expect slots.find_or_add("a") == 2 and slots.value(2) == "a"
}
