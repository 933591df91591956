// Compares the two ways to load records: restoring them with no numbers, and inserting them.

import clusters { Collection, Record, Snapshot }

type Few = Int where 0 <= it <= 7

test "a first load gives the clusters that inserting does, numbered by their oldest records" (
  limit: Few,
  rows: List<(Few, Few)>,
) {
  var inserted = Collection<Int, Int>.new(limit), records = List<Record<Int, Int>>()
  for key, (first, second) in rows {
    _ = inserted.insert(key, [first, second])
    records.push(Record { key, identifiers: [first, second] })
  }

  groups = inserted.cluster_numbers().filter_map(number => inserted.members(number)).sorted()
  loaded = Collection.restore(Snapshot { limit, highest: 0, records }).collection
  expect loaded.save().highest == groups.size
  for at, members in groups { expect loaded.members(at + 1) == members }
}
