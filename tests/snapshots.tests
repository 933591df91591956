// Saving and restoring, in cases that are worked out by hand.

import clusters { Collection, Limit, Record, Snapshot }

type Records = Collection<Text, Text>

// Each record is its key, its identifiers, and then its number, or a dash for none.
fn snapshot_of(limit: Limit, highest: Int, lines: [Str]) -> Snapshot<Text, Text> {
  records = lines.map(line => {
    words = line.words().map(word => copy word)
    last = words.size - 1
    Record { key: words[0], identifiers: copy words[1..last], cluster: words[last].to_int() }
  })

  Snapshot { limit, highest, records }
}

test "a new collection's snapshot has only its limit" {
  expect Records.new(3).save() == snapshot_of(3, 0, [])
}

test "a snapshot has the records, their numbers, and the highest number even if it's retired" {
  var records = Records.new(3)
  _ = records.insert("a", ["x"])
  _ = records.insert("b", ["y"])
  _ = records.insert("c", ["y", "x", "y"])
  _ = records.insert("d", ["z"])
  _ = records.remove("d")
  expect records.save() == snapshot_of(3, 3, ["a x 1", "b y 1", "c y x 1"])
}

test "a snapshot lists records by age, whatever has been edited or removed" {
  var records = Records.new(3)
  for key in ["a", "b", "c"] { _ = records.insert(key, ["x", "y"]) }
  _ = records.remove("a")
  _ = records.insert("a", [])
  _ = records.update("b", ["y", "x"])
  expect records.save() == snapshot_of(3, 2, ["b y x 1", "c x y 1", "a 2"])
}
