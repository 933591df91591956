// A collection that runs for a long time mustn't hold on to memory for records that have gone.

import clusters { Collection }
import random
import sim

type Records = Collection<Int, Int>

// A copy gets hash tables as large as the original's, so what it allocates shows their spare room.
fn bytes_held(records: Records) -> Int {
  var copies = List<Records>()
  sim.bytes_allocated(() => copies.push(records))
}

test "a placeholder's memory is given back when its records go" {
  var records = Records.new(50), held = List<Int>()
  for day in 0..10 {
    for key in -2000..0 { _ = records.insert(key, [-1 - day]) }
    for key in -2000..0 { _ = records.remove(key) }
    _ = records.insert(day, [day])
    held.push(bytes_held(records))
  }

  // Each day has added one record with one identifier.
  expect held[9] - held[1] < 8 * 1000
}

test "a cluster's memory is given back when all but one of its records go" {
  var records = Records.new(2), held = List<Int>()
  for day in 0..10 {
    first = day * 10_000
    for key in first..first + 2000 { _ = records.insert(key, [key, key + 1]) }
    for key in reverse first + 1..first + 2000 { _ = records.remove(key) }
    held.push(bytes_held(records))
  }

  // Each day has added one record with two identifiers.
  expect held[9] - held[1] < 8 * 1000
}

const batch_size = 400
const most_identifiers = 3

// Adds a batch that's linked at random, from one huge cluster to many small ones. Then most of it
// goes, and each record that stays may be cut loose. Returns the keys that stayed.
fn come_and_go(edit records: Records, edit rng: random.Rng, first: Int) -> List<Int> {
  spread = [1, 3, batch_size / 10, batch_size][rng.below(4)]
  var keys = List.filled_by(batch_size, at => first + at)
  for key in keys {
    count = 1 + rng.below(most_identifiers)
    _ = records.insert(key, List.filled_by(count, _ => first + rng.below(spread)))
  }

  rng.shuffle(edit keys)
  for key in keys.split_off(rng.below(3)) {
    if rng.below(2) == 0 { _ = records.update(key, []) }
    _ = records.remove(key)
  }

  for key in keys {
    if rng.below(2) == 0 { _ = records.update(key, [key]) }
  }

  keys
}

test "memory depends on the most that was held at once, and not on the history" {
  set_time_limit(120s)
  limit = each(2, 50, batch_size - 1, Int.max_value())
  var rng = random.new(each(0, 1, 2, 3))
  var veteran = Records.new(limit), kept = List<Int>()
  for round in 0..100 {
    kept.extend(come_and_go(edit veteran, edit rng, round * batch_size))
  }

  // This one has the same records, and has once had a batch as well.
  var newcomer = Records.new(limit)
  for key in kept {
    _ = newcomer.insert(key, veteran.identifiers_of(key) else panic("it stayed"))
  }

  for key in -batch_size..0 { _ = newcomer.insert(key, [key]) }
  for key in -batch_size..0 { _ = newcomer.remove(key) }

  expect bytes_held(veteran) <= 2 * bytes_held(newcomer)
}
