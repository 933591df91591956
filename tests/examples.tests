// Each case is worked out by hand, and uses the package as a program would.

import clusters { Changes, Collection, Link }
import ./helpers { Records, collection_of, merge, split }

test "a record that joins one cluster merges nothing" {
  var records = Records.new(9)
  expect records.insert("a", ["x"]) == Changes<Text> { cluster: 1 }
  expect records.insert("b", ["x", "y"]) == Changes<Text> { cluster: 1 }
  expect records.insert("c", []) == Changes<Text> { cluster: 2 }
}

test "a record that bridges two clusters merges them, and removing it splits them" {
  var records = collection_of(9, ["a x", "b y", "c y"])
  expect records.insert("d", ["x", "y"])
    == Changes { cluster: 2, merges: [merge(2, ["1 a"])], retired: [1] }
  expect records.remove("d") == Changes { cluster: 2, splits: [split(2, ["3 a"])] }
  expect records.cluster_of("a") == 3 and records.cluster_of("d") is none
}

test "an insertion over the limit splits, and a removal back to it merges" {
  var records = collection_of(2, ["a x", "b x"])
  expect records.insert("c", ["x"]) == Changes { cluster: 3, splits: [split(1, ["2 b"])] }
  expect records.remove("a") == Changes { cluster: 1, merges: [merge(2, ["3 c"])], retired: [1, 3] }
}

test "one change can split two clusters, or merge into two, and lists them in order" {
  var records = collection_of(2, ["a x", "b x", "c y", "d y"])
  expect records.insert("e", ["y", "x"])
    == Changes { cluster: 5, splits: [split(1, ["3 b"]), split(2, ["4 d"])] }
  expect records.remove("e")
    == Changes { cluster: 5, merges: [merge(1, ["3 b"]), merge(2, ["4 d"])], retired: [3, 4, 5] }
}

test "an edit over the limit splits a cluster that the record was never in" {
  var records = collection_of(3, ["a x", "b x p", "c p", "d x q", "e q r", "f r", "g"])
  expect records.update("g", ["x"]) == Changes { cluster: 2, splits: [split(1, ["3 b c", "4 a"])] }
  expect records.members(1) == ["d", "e", "f"]
}

test "an edited record keeps its age, and one that's inserted again doesn't" {
  var records = collection_of(9, ["a x", "b x"])
  expect records.update("a", []).splits == [split(1, ["2 b"])]
  _ = records.update("a", ["x"])
  _ = records.remove("a")
  _ = records.insert("a", ["x"])
  expect records.update("b", []).splits == [split(1, ["3 a"])]
}

test "a record that moves to another cluster takes that cluster's number" {
  var records = collection_of(9, ["a x", "b x", "c x", "d y"])
  expect records.update("a", ["y"]) == Changes {
    cluster: 2,
    splits: [split(1, ["3 a"])],
    merges: [merge(2, ["3 a"])],
    retired: [3],
  }
}

test "the largest part loses the number if the same change merges it into a larger cluster" {
  var records = collection_of(9, ["a x p", "b p", "c x", "d y", "e y", "f y"])
  expect records.update("a", ["p", "y"]) == Changes {
    cluster: 2,
    splits: [split(1, ["3 c"])],
    merges: [merge(2, ["1 a b"])],
    retired: [1],
  }
}

test "a part that has just split off joins a smaller cluster under that cluster's number" {
  var records = collection_of(9, ["a x", "b x", "c x", "d x p", "e p", "f y"])
  expect records.update("d", ["p", "y"]) == Changes {
    cluster: 2,
    splits: [split(1, ["3 d e"])],
    merges: [merge(2, ["3 d e"])],
    retired: [3],
  }
}

test "an inserted record doesn't count toward the size of the part that it joins" {
  var records = collection_of(2, ["a x", "b x q"])
  expect records.insert("c", ["x", "q"]) == Changes { cluster: 2, splits: [split(1, ["2 b"])] }
  expect records.members(1) == ["a"] and records.members(2) == ["b", "c"]
}

test "swapping one link for another within a cluster changes nothing" {
  var records = collection_of(9, ["a x y", "b x"])
  expect records.update("b", ["y"]) == Changes<Text> { cluster: 1 }
}

test "a cluster doesn't split if the record that breaks its link also holds it together" {
  var records = collection_of(2, ["a x p", "b x q"])
  expect records.insert("c", ["x", "p", "q"]) == Changes<Text> { cluster: 1 }
}

test "an identifier that a record lists twice counts once" {
  records = collection_of(2, ["a x x x", "b x x"])
  expect records.cluster_of("b") == 1
}

test "a refused change changes nothing" {
  var records = collection_of(9, ["a x"])
  expect records.insert("a", ["y"]) fails :duplicate_record
  expect records.update("b", ["x"]) fails :unknown_record
  expect records.remove("b") fails :unknown_record
  expect records.insert("b", ["y"]) == Changes<Text> { cluster: 2 }
}

test "clusters can be listed, with their records oldest first" {
  records = collection_of(9, ["d x", "b y", "c y", "e", "a y x y"])
  expect records.record_count() == 5 and records.cluster_count() == 2
  expect records.cluster_numbers() == [2, 3]
  expect records.members(2) == ["d", "b", "c", "a"] and records.size_of(2) == 4
  expect records.members(1) is none and records.size_of(1) is none
  expect [-1, 0, 1, 2, 3, 4].filter(cluster => records.is_retired(cluster)) == [1]
  expect records.identifiers_of("a") == ["y", "x"] and records.identifiers_of("z") is none
}

test "placeholders can be listed, and still have their carriers" {
  records = collection_of(2, ["c n/a x", "b n/a x", "a n/a"])
  expect records.placeholders() == ["n/a"] and records.carriers("n/a") == ["c", "b", "a"]
  expect records.is_placeholder("n/a")
  expect not records.is_placeholder("x") and not records.is_placeholder("unseen")
  expect records.carriers("unseen").is_empty()
}

test "a limit under two links nothing, and the largest one links everything" {
  expect collection_of(each(0, 1), ["a x", "b x"]).cluster_count() == 2
  expect collection_of(Int.max_value(), ["a x", "b x", "c x"]).cluster_count() == 1
}

test "a link is explained by a chain that goes around placeholders" {
  records = collection_of(2, ["a n/a x", "b x y", "c n/a y", "d n/a"])
  expect records.explain("a", "c")
    == [Link { from: "a", identifier: "x", to: "b" }, Link { from: "b", identifier: "y", to: "c" }]
  expect records.explain("a", "a") == []
  expect records.explain("a", "d") is none
  expect records.explain("a", "z") fails :unknown_record
  expect records.explain("z", "a") fails :unknown_record
}

test "none is a key and an identifier like any other" {
  var records = Collection<Int?, Text?>.new(2)
  _ = records.insert(none, [none, "x"])
  _ = records.insert(1, [none])
  _ = records.insert(2, ["x"])
  expect records.has(none) and records.size_of(1) == 3 and records.carriers(none).size == 2
  expect Collection.restore(records.save()).collection.members(1) == [none, 1, 2]
  expect records.remove(none).splits.size == 1
  expect not records.has(none) and records.record_count() == 2
}
