// Saving and restoring, in cases that are worked out by hand.

import clusters { Changes, Record, Refusal, Snapshot }
import json { Json }
import ./helpers { Records, collection_of, merge, snapshot_of, split }

// Restores a snapshot that should cause nothing.
fn quietly_restored(snapshot: Snapshot<Text, Text>) -> Records {
  restored = Records.restore(snapshot)
  expect restored.splits.is_empty() and restored.merges.is_empty() and restored.retired.is_empty()
  restored.collection
}

test "a new collection's snapshot has only its limit" {
  expect Records.new(3).save() == snapshot_of(3, 0, [])
}

test "a snapshot has the records, their numbers, and the highest number even if it's retired" {
  var records = Records.new(3)
  _ = records.insert("a", ["x"])
  _ = records.insert("b", ["y"])
  _ = records.insert("c", ["y", "x", "y"])
  _ = records.insert("d", ["z"])
  _ = records.remove("d")
  expect records.save() == snapshot_of(3, 3, ["a x 1", "b y 1", "c y x 1"])

  var restored = quietly_restored(records.save())
  expect [0, 1, 2, 3, 4].filter(number => restored.is_retired(number)) == [2, 3]
  removal = Changes { cluster: 1, splits: [split(1, ["4 b"])] }
  expect records.remove("c") == removal and restored.remove("c") == removal
}

test "a snapshot lists records by age, whatever has been edited or removed" {
  var records = Records.new(3)
  for key in ["a", "b", "c"] { _ = records.insert(key, ["x", "y"]) }
  _ = records.remove("a")
  _ = records.insert("a", [])
  _ = records.update("b", ["y", "x"])
  expect records.save() == snapshot_of(3, 2, ["b y x 1", "c x y 1", "a 2"])
}

test "numbers can be sparse and large, and the records' order gives their ages" {
  var records = quietly_restored(snapshot_of(3, 1_000_000_000_000_000, ["b y 9", "a x 4"]))
  expect records.is_retired(5)
  expect records.insert("c", ["x", "y"])
    == Changes { cluster: 9, merges: [merge(9, ["4 a"])], retired: [4] }
  expect records.insert("d", []).cluster == 1_000_000_000_000_001
}

test "a lower limit splits a cluster, and a higher one merges it again" {
  lowered = Records.restore(snapshot_of(2, 5, ["a x 5", "b x y 5", "c x 5", "d y 5"]))
  expect lowered.collection.is_placeholder("x") and lowered.collection.members(5) == ["b", "d"]
  expect lowered.splits == [split(5, ["6 a", "7 c"])]
  expect lowered.merges.is_empty() and lowered.retired.is_empty()

  raised = Records.restore(Snapshot { ..lowered.collection.save(), limit: 3 })
  expect raised.splits.is_empty() and raised.merges == [merge(5, ["6 a", "7 c"])]
  expect raised.retired == [6, 7]
}

test "a part that restoring splits off doesn't take over a smaller cluster" {
  restored =
    Records.restore(snapshot_of(5, 2, ["a p 1", "b p 1", "c p 1", "d q 1", "e q 1", "f q 2"]))
  expect restored.splits == [split(1, ["3 d e"])]
  expect restored.merges == [merge(2, ["3 d e"])]
  expect restored.retired == [3]
}

test "two parts that restoring splits off can merge with each other" {
  restored = Records.restore(snapshot_of(5, 2, ["a p 1", "b q 1", "c r 2", "d q 2"]))
  expect restored.splits == [split(1, ["3 b"]), split(2, ["4 d"])]
  expect restored.merges == [merge(3, ["4 d"])]
  expect restored.retired == [4]
}

test "records with no number link, count toward no size, and are numbered last" {
  restored = Records.restore(snapshot_of(5, 1, [
    "n w -", "a x 1", "b y 1", "c v 1", "m x y -", "p v -", "q v -", "r t -", "s t -",
  ]))

  expect restored.splits == [split(1, ["2 c"])]
  expect restored.merges.is_empty() and restored.retired.is_empty()
  expect restored.collection.save() == snapshot_of(5, 4, [
    "n w 3", "a x 1", "b y 1", "c v 2", "m x y 1", "p v 2", "q v 2", "r t 4", "s t 4",
  ])
}

test "a record with no number breaks no tie as it's restored, but keeps its age for later" {
  restored = Records.restore(snapshot_of(5, 2, ["n y -", "a x 1", "b y z 2", "m x z -"]))
  expect restored.merges == [merge(1, ["2 b"])]

  var records = restored.collection
  expect records.update("m", ["x"]).splits == [split(1, ["3 a m"])]
}

test "a record with no number counts toward the limit, and an identifier listed twice counts once" {
  restored = Records.restore(snapshot_of(2, 1, ["a x 1", "b x 1", "n x -"]))
  expect restored.collection.save() == snapshot_of(2, 3, ["a x 1", "b x 2", "n x 3"])
  expect quietly_restored(snapshot_of(2, 1, ["a x y x 1", "b x x 1"])).save()
    == snapshot_of(2, 1, ["a x y 1", "b x 1"])
}

test "records that are added to a snapshot merge its clusters, and get no retired number" {
  var records = collection_of(5, ["a x", "b y", "c z"])
  _ = records.remove("c")
  var snapshot = records.save()
  snapshot.records.push(Record { key: "d", identifiers: ["x", "y"] })
  snapshot.records.push(Record { key: "e", identifiers: ["z"] })

  restored = Records.restore(snapshot)
  expect restored.splits.is_empty() and restored.merges == [merge(1, ["2 b"])]
  expect restored.retired == [2] and restored.collection.is_retired(3)
  expect restored.collection.members(1) == ["a", "b", "d"]
  expect restored.collection.cluster_of("e") == 4
}

test "dropping records from a snapshot splits a cluster, and retires another without listing it" {
  var snapshot = collection_of(5, ["a x", "b x y", "c y", "d w", "e z"]).save()
  snapshot.records.retain(record => record.key != "b" and record.key != "d")

  restored = Records.restore(snapshot)
  expect restored.splits == [split(1, ["4 c"])] and restored.collection.cluster_of("e") == 3
  expect restored.merges.is_empty() and restored.retired.is_empty()
  expect restored.collection.is_retired(2)
}

test "a snapshot is refused for a key that's there twice, or a number that's out of range" {
  expect Records.restore(snapshot_of(2, 1, ["a x 1", "b x 1", "b x 1"])) fails :duplicate_key(2)
  expect Records.restore(snapshot_of(2, 1, ["a x 1", "b x 0"])) fails :number_below_one(1)
  expect Records.restore(snapshot_of(2, 1, ["a x 1", "b x 2"])) fails :number_above_highest(1)
  expect Records.restore(snapshot_of(2, -1, [])) fails :negative_highest
  expect "{Refusal.duplicate_key(2)}"
    == "the snapshot's records[2] has the key of an earlier record"
}

test "of several faults, one in the highest comes first, and then the first record's" {
  expect Records.restore(snapshot_of(2, -1, ["a 1", "a 1"])) fails :negative_highest
  expect Records.restore(snapshot_of(2, 1, ["a -", "b 2", "a -"])) fails :number_above_highest(1)
  expect Records.restore(snapshot_of(2, 1, ["a -", "a 0", "b 2"])) fails :duplicate_key(1)
}

test "numbers go on from the highest, even with no records" {
  var records = quietly_restored(snapshot_of(2, 7, []))
  expect records.insert("a", []).cluster == 8
}

test "a highest above 10^18 is refused, and up to there it leaves numbers to go on with" {
  most = 1_000_000_000_000_000_000
  too_high = each(most + 1, Int.max_value())
  expect Records.restore(snapshot_of(2, too_high, [])) fails :too_few_numbers_left

  var records = Records.restore(snapshot_of(2, most, ["a {most}", "b {most}", "c -"])).collection
  expect records.insert("d", []).cluster == most + 3
}

test "a snapshot has the ignored identifiers in order, even those that no record carries" {
  var records = Records.new(3)
  for key in ["a", "b"] { _ = records.insert(key, ["x"]) }
  for identifier in ["w", "z", "x", "y"] { _ = records.ignore(identifier) }
  _ = records.stop_ignoring("w")
  expect records.save()
    == Snapshot { ..snapshot_of(3, 2, ["a x 1", "b x 2"]), ignored: ["z", "x", "y"] }

  var restored = quietly_restored(records.save())
  expect restored.ignored() == ["z", "x", "y"]
  expect restored.insert("c", ["z"]).cluster == 3 and restored.insert("d", ["z"]).cluster == 4
  expect restored.stop_ignoring("x") == records.stop_ignoring("x")
}

test "altering what a snapshot ignores regroups it, and an identifier listed twice counts once" {
  snapshot = snapshot_of(3, 3, ["a x 1", "b x 1", "c y 2", "d y 3"])
  restored = Records.restore(Snapshot { ..snapshot, ignored: ["z", "x", "z"] })
  expect restored.splits == [split(1, ["4 b"])]
  expect restored.merges == [merge(2, ["3 d"])]
  expect restored.retired == [3] and restored.collection.ignored() == ["z", "x"]
}

data Stored is Json { listings: Snapshot<Text, Text> }

test "a snapshot that was stored with no list of ignored identifiers ignores nothing" {
  records =
    `[{"key":"a","identifiers":["x"],"cluster":1},{"key":"b","identifiers":["x"],"cluster":1}]`
  stored = json.decode<Stored>(`{"listings":{"limit":3,"highest":1,"records":` + records + "}}")
  expect quietly_restored(stored.listings).save() == snapshot_of(3, 1, ["a x 1", "b x 1"])
}
