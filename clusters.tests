test "an identifier is forgotten with its last carrier, so churn doesn't use up memory" {
  var records = Collection<Int, Int>.new(2)
  for round in 0..100 {
    _ = records.insert(round, [round, -1])
    _ = records.update(round, [round + 1000])
    _ = records.remove(round)
  }

  expect records.identifiers.size() == 0
  expect records.clustering.links.carriers.size == 3 and records.clustering.links.carried.size == 1
}

test "an identifier is forgotten once it's neither carried nor ignored" {
  var records = Collection<Int, Int>.new(2)
  for round in 0..100 {
    _ = records.ignore(round)
    _ = records.insert(round, [round])
    if round % 2 == 0 { _ = records.stop_ignoring(round) }
    _ = records.remove(round)
    _ = records.stop_ignoring(round)
  }

  expect records.identifiers.size() == 0 and records.clustering.links.carriers.size == 1
}
