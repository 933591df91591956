// Saving and restoring, in cases that are worked out by hand.

import clusters { Changes, Collection, Group, Limit, Merge, Record, Refusal, Snapshot, Split }
import json { Json }

type Records = Collection<Text, Text>

// Each record is its key, its identifiers, and then its number, or a dash for none.
fn snapshot_of(limit: Limit, highest: Int, lines: [Str]) -> Snapshot<Text, Text> {
  records = lines.map(line => {
    words = line.words().map(word => copy word)
    last = words.size - 1
    Record { key: words[0], identifiers: copy words[1..last], cluster: words[last].to_int() }
  })

  Snapshot { limit, highest, records }
}

fn group(cluster: Int, take records: List<Text>) -> Group<Text> { Group { cluster, records } }

// Restores a snapshot that should cause nothing.
fn quietly_restored(snapshot: Snapshot<Text, Text>) -> Records {
  restored = Records.restore(snapshot)
  expect restored.splits.is_empty() and restored.merges.is_empty() and restored.retired.is_empty()
  restored.collection
}

test "a new collection's snapshot has only its limit" {
  expect Records.new(3).save() == snapshot_of(3, 0, [])
}

test "a snapshot has the records, their numbers, and the highest number even if it's retired" {
  var records = Records.new(3)
  _ = records.insert("a", ["x"])
  _ = records.insert("b", ["y"])
  _ = records.insert("c", ["y", "x", "y"])
  _ = records.insert("d", ["z"])
  _ = records.remove("d")
  expect records.save() == snapshot_of(3, 3, ["a x 1", "b y 1", "c y x 1"])

  var restored = quietly_restored(records.save())
  expect [0, 1, 2, 3, 4].filter(number => restored.is_retired(number)) == [2, 3]
  removal = Changes { cluster: 1, splits: [Split { cluster: 1, parts: [group(4, ["b"])] }] }
  expect records.remove("c") == removal and restored.remove("c") == removal
}

test "a snapshot lists records by age, whatever has been edited or removed" {
  var records = Records.new(3)
  for key in ["a", "b", "c"] { _ = records.insert(key, ["x", "y"]) }
  _ = records.remove("a")
  _ = records.insert("a", [])
  _ = records.update("b", ["y", "x"])
  expect records.save() == snapshot_of(3, 2, ["b y x 1", "c x y 1", "a 2"])
}

test "numbers can be sparse and large, and the records' order gives their ages" {
  var records = quietly_restored(snapshot_of(3, 1_000_000_000_000_000, ["b y 9", "a x 4"]))
  expect records.is_retired(5)
  expect records.insert("c", ["x", "y"]) == Changes {
    cluster: 9,
    merges: [Merge { cluster: 9, absorbed: [group(4, ["a"])] }],
    retired: [4],
  }

  expect records.insert("d", []).cluster == 1_000_000_000_000_001
}

test "a lower limit splits a cluster, and a higher one merges it again" {
  parts = [group(6, ["a"]), group(7, ["c"])]
  lowered = Records.restore(snapshot_of(2, 5, ["a x 5", "b x y 5", "c x 5", "d y 5"]))
  expect lowered.collection.is_placeholder("x") and lowered.collection.members(5) == ["b", "d"]
  expect lowered.splits == [Split { cluster: 5, parts }]
  expect lowered.merges.is_empty() and lowered.retired.is_empty()

  raised = Records.restore(Snapshot { ..lowered.collection.save(), limit: 3 })
  expect raised.splits.is_empty() and raised.merges == [Merge { cluster: 5, absorbed: parts }]
  expect raised.retired == [6, 7]
}

test "a part that restoring splits off doesn't take over a smaller cluster" {
  restored =
    Records.restore(snapshot_of(5, 2, ["a p 1", "b p 1", "c p 1", "d q 1", "e q 1", "f q 2"]))
  expect restored.splits == [Split { cluster: 1, parts: [group(3, ["d", "e"])] }]
  expect restored.merges == [Merge { cluster: 2, absorbed: [group(3, ["d", "e"])] }]
  expect restored.retired == [3]
}

test "two parts that restoring splits off can merge with each other" {
  restored = Records.restore(snapshot_of(5, 2, ["a p 1", "b q 1", "c r 2", "d q 2"]))
  expect restored.splits == [
    Split { cluster: 1, parts: [group(3, ["b"])] },
    Split { cluster: 2, parts: [group(4, ["d"])] },
  ]

  expect restored.merges == [Merge { cluster: 3, absorbed: [group(4, ["d"])] }]
  expect restored.retired == [4]
}

test "records with no number link, count toward no size, and are numbered last" {
  restored = Records.restore(snapshot_of(5, 1, [
    "n w -", "a x 1", "b y 1", "c v 1", "m x y -", "p v -", "q v -", "r t -", "s t -",
  ]))

  expect restored.splits == [Split { cluster: 1, parts: [group(2, ["c"])] }]
  expect restored.merges.is_empty() and restored.retired.is_empty()
  expect restored.collection.save() == snapshot_of(5, 4, [
    "n w 3", "a x 1", "b y 1", "c v 2", "m x y 1", "p v 2", "q v 2", "r t 4", "s t 4",
  ])
}

test "a record with no number breaks no tie as it's restored, but keeps its age for later" {
  restored = Records.restore(snapshot_of(5, 2, ["n y -", "a x 1", "b y z 2", "m x z -"]))
  expect restored.merges == [Merge { cluster: 1, absorbed: [group(2, ["b"])] }]

  var records = restored.collection
  expect records.update("m", ["x"]).splits == [Split { cluster: 1, parts: [group(3, ["a", "m"])] }]
}

test "a record with no number counts toward the limit, and an identifier listed twice counts once" {
  restored = Records.restore(snapshot_of(2, 1, ["a x 1", "b x 1", "n x -"]))
  expect restored.collection.save() == snapshot_of(2, 3, ["a x 1", "b x 2", "n x 3"])
  expect quietly_restored(snapshot_of(2, 1, ["a x y x 1", "b x x 1"])).save()
    == snapshot_of(2, 1, ["a x y 1", "b x 1"])
}

test "a snapshot is refused for a key that's there twice, or a number that's out of range" {
  expect Records.restore(snapshot_of(2, 1, ["a x 1", "b x 1", "b x 1"])) fails :duplicate_key(2)
  expect Records.restore(snapshot_of(2, 1, ["a x 1", "b x 0"])) fails :number_below_one(1)
  expect Records.restore(snapshot_of(2, 1, ["a x 1", "b x 2"])) fails :number_above_highest(1)
  expect Records.restore(snapshot_of(2, -1, [])) fails :negative_highest
  expect "{Refusal.duplicate_key(2)}"
    == "the snapshot's records[2] has the key of an earlier record"
}

test "of several faults, one in the highest comes first, and then the first record's" {
  expect Records.restore(snapshot_of(2, -1, ["a 1", "a 1"])) fails :negative_highest
  expect Records.restore(snapshot_of(2, 1, ["a -", "b 2", "a -"])) fails :number_above_highest(1)
  expect Records.restore(snapshot_of(2, 1, ["a -", "a 0", "b 2"])) fails :duplicate_key(1)
}

test "numbers go on from the highest, even with no records" {
  var records = quietly_restored(snapshot_of(2, 7, []))
  expect records.insert("a", []).cluster == 8
}

test "a highest above 10^18 is refused, and up to there it leaves numbers to go on with" {
  most = 1_000_000_000_000_000_000
  too_high = each(most + 1, Int.max_value())
  expect Records.restore(snapshot_of(2, too_high, [])) fails :too_few_numbers_left

  var records = Records.restore(snapshot_of(2, most, ["a {most}", "b {most}", "c -"])).collection
  expect records.insert("d", []).cluster == most + 3
}

test "a snapshot has the ignored identifiers in order, even those that no record carries" {
  var records = Records.new(3)
  for key in ["a", "b"] { _ = records.insert(key, ["x"]) }
  for identifier in ["w", "z", "x", "y"] { _ = records.ignore(identifier) }
  _ = records.stop_ignoring("w")
  expect records.save()
    == Snapshot { ..snapshot_of(3, 2, ["a x 1", "b x 2"]), ignored: ["z", "x", "y"] }

  var restored = quietly_restored(records.save())
  expect restored.ignored() == ["z", "x", "y"]
  expect restored.insert("c", ["z"]).cluster == 3 and restored.insert("d", ["z"]).cluster == 4
  expect restored.stop_ignoring("x") == records.stop_ignoring("x")
}

test "altering what a snapshot ignores regroups it, and an identifier listed twice counts once" {
  snapshot = snapshot_of(3, 3, ["a x 1", "b x 1", "c y 2", "d y 3"])
  restored = Records.restore(Snapshot { ..snapshot, ignored: ["z", "x", "z"] })
  expect restored.splits == [Split { cluster: 1, parts: [group(4, ["b"])] }]
  expect restored.merges == [Merge { cluster: 2, absorbed: [group(3, ["d"])] }]
  expect restored.retired == [3] and restored.collection.ignored() == ["z", "x"]
}

data Stored is Json { listings: Snapshot<Text, Text> }

test "a snapshot that was stored with no list of ignored identifiers ignores nothing" {
  records =
    `[{"key":"a","identifiers":["x"],"cluster":1},{"key":"b","identifiers":["x"],"cluster":1}]`
  stored = json.decode<Stored>(`{"listings":{"limit":3,"highest":1,"records":` + records + "}}")
  expect quietly_restored(stored.listings).save() == snapshot_of(3, 1, ["a x 1", "b x 1"])
}

type Few = Int where 0 <= it <= 7

test "a first load gives the clusters that inserting does, numbered by their oldest records" (
  limit: Few,
  rows: List<(Few, Few)>,
) {
  var inserted = Collection<Int, Int>.new(limit), records = List<Record<Int, Int>>()
  for key, (first, second) in rows {
    _ = inserted.insert(key, [first, second])
    records.push(Record { key, identifiers: [first, second] })
  }

  groups = inserted.cluster_numbers().filter_map(number => inserted.members(number)).sorted()
  loaded = Collection.restore(Snapshot { limit, highest: 0, records }).collection
  expect loaded.save().highest == groups.size
  for at, members in groups { expect loaded.members(at + 1) == members }
}
