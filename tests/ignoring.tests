// Ignoring identifiers, in cases that are worked out by hand.

import clusters { Changes, Collection, Link }
import ./helpers { Records, collection_of, merge, no_cluster, split }

const nothing = Changes<Text> { cluster: no_cluster }

test "an ignored identifier links nothing, and its records keep it" {
  var records = collection_of(5, ["a x", "b x y", "c y", "d x"])
  expect records.ignore("x") == Changes { cluster: no_cluster, splits: [split(1, ["2 a", "3 d"])] }
  expect records.members(1) == ["b", "c"]
  expect records.identifiers_of("a") == ["x"] and records.carriers("x") == ["a", "b", "d"]
  expect records.is_ignored("x") and not records.is_placeholder("x")
  expect records.explain("a", "d") is none
}

test "ceasing to ignore merges the parts, and ignoring again gives them new numbers" {
  var records = collection_of(5, ["a x", "b x y", "c y", "d x"])
  _ = records.ignore("x")
  expect records.stop_ignoring("x")
    == Changes { cluster: no_cluster, merges: [merge(1, ["2 a", "3 d"])], retired: [2, 3] }
  expect records.ignore("x") == Changes { cluster: no_cluster, splits: [split(1, ["4 a", "5 d"])] }
}

test "another identifier holds a cluster together, and explains it" {
  var records = collection_of(5, ["a x y", "b x y"])
  expect records.ignore("x") == nothing
  expect records.explain("a", "b") == [Link { from: "a", identifier: "y", to: "b" }]
  expect records.update("b", ["x"]) == Changes { cluster: 2, splits: [split(1, ["2 b"])] }
  expect records.ignore("x") == nothing
  expect records.stop_ignoring("z") == nothing
}

test "an explanation goes the long way round while its short cut is ignored" {
  var records = collection_of(5, ["a p z", "b p q", "c q r", "d r z"])
  short_cut = [Link<Text, Text> { from: "a", identifier: "z", to: "d" }]
  expect records.explain("a", "d") == short_cut

  expect records.ignore("z") == nothing
  expect records.explain("a", "d") == [
    Link { from: "a", identifier: "p", to: "b" },
    Link { from: "b", identifier: "q", to: "c" },
    Link { from: "c", identifier: "r", to: "d" },
  ]

  expect records.explain("d", "a") == [
    Link { from: "d", identifier: "r", to: "c" },
    Link { from: "c", identifier: "q", to: "b" },
    Link { from: "b", identifier: "p", to: "a" },
  ]

  expect records.stop_ignoring("z") == nothing
  expect records.explain("a", "d") == short_cut
}

test "an identifier can be ignored before its first carrier, and stays so after its last" {
  var records = Records.new(5)
  expect records.ignore("x") == nothing
  expect records.insert("a", ["x"]).cluster == 1
  expect records.insert("b", ["x"]).cluster == 2
  for key in ["a", "b"] { _ = records.remove(key) }
  for key in ["c", "d"] { _ = records.insert(key, ["y"]) }
  for key in ["e", "f"] { _ = records.insert(key, ["x"]) }
  expect records.cluster_numbers() == [3, 4, 5] and records.members(3) == ["c", "d"]
  expect records.members(4) == ["e"] and records.members(5) == ["f"]
  expect records.ignored() == ["x"]
}

test "an ignored placeholder doesn't link when it comes back within the limit" {
  var records = collection_of(2, ["a x", "b x", "c x"])
  expect records.ignore("x") == nothing
  expect records.is_ignored("x") and records.is_placeholder("x")
  expect records.remove("c") == Changes<Text> { cluster: 3, retired: [3] }
  expect not records.is_placeholder("x")
  expect records.stop_ignoring("x")
    == Changes { cluster: no_cluster, merges: [merge(1, ["2 b"])], retired: [2] }
}

test "an identifier that's no longer ignored only links once it's within the limit" {
  var records = Records.new(2)
  _ = records.ignore("x")
  for at, key in ["a", "b", "c"] { expect records.insert(key, ["x"]).cluster == at + 1 }
  expect records.stop_ignoring("x") == nothing
  expect records.remove("c") == Changes { cluster: 3, merges: [merge(1, ["2 b"])], retired: [2, 3] }
}

test "ignored identifiers are listed in the order that they were ignored" {
  var records = Records.new(5)
  for identifier in ["z", "x", "y", "z"] { _ = records.ignore(identifier) }
  expect records.ignored() == ["z", "x", "y"]
  _ = records.stop_ignoring("x")
  _ = records.ignore("x")
  expect records.ignored() == ["z", "y", "x"]
  _ = records.stop_ignoring("z")
  expect records.ignored() == ["y", "x"]
}

test "none can be ignored like any other identifier, even at the largest limit" {
  var records = Collection<Int, Text?>.new(Int.max_value())
  for key in 0..2 { _ = records.insert(key, [none]) }
  expect records.ignore(none).splits.size == 1
  expect records.is_ignored(none) and records.ignored() == [none]
  expect records.stop_ignoring(none).retired == [2]
}
