// A collection that runs for a long time mustn't hold on to memory for records that have gone.

import clusters { Collection }
import sim

type Records = Collection<Int, Int>

// A copy gets hash tables as large as the original's, so what it allocates shows their spare room.
fn bytes_held(records: Records) -> Int {
  var copies = List<Records>()
  sim.bytes_allocated(() => copies.push(records))
}

test "a placeholder's memory is given back when its records go" {
  var records = Records.new(50), held = List<Int>()
  for day in 0..10 {
    for key in -2000..0 { _ = records.insert(key, [-1 - day]) }
    for key in -2000..0 { _ = records.remove(key) }
    _ = records.insert(day, [day])
    held.push(bytes_held(records))
  }

  // Each day has added one record with one identifier.
  expect held[9] - held[1] < 8 * 1000
}

test "a cluster's memory is given back when all but one of its records go" {
  var records = Records.new(2), held = List<Int>()
  for day in 0..10 {
    first = day * 10_000
    for key in first..first + 2000 { _ = records.insert(key, [key, key + 1]) }
    for key in reverse first + 1..first + 2000 { _ = records.remove(key) }
    held.push(bytes_held(records))
  }

  // Each day has added one record with two identifiers.
  expect held[9] - held[1] < 8 * 1000
}
