// Runs large collections in the shapes that are hardest on the package, checks the answers, and
// prints how long each took. A change that walked a whole cluster would make this take hours.

import clusters { Collection, Group, Merge, Record, Restored, Snapshot, Split }
import graph { UnionFind }
import random

type Records = Collection<Int, Int>

fn check(is_true: Bool, what: Str) {
  if not is_true { panic("wrong: {what}") }
}

fn timed<E>(name: Str, work: fn() fails E) -> ignorable Duration fails E {
  start = Clock.monotonic()
  work()
  taken = Clock.monotonic() - start
  Console.print("{name}: {taken.ms()} ms")
  taken
}

// A cluster as deep as it can be.
fn chain(size: Size) {
  var records = Records.new(2)
  timed("chain: insert", () => for key in 0..size { _ = records.insert(key, [key, key + 1]) })
  timed("chain: explain", () => check(records.explain(0, size - 1)?.size == size - 1, "chain"))
  timed("chain: cut in half", () => {
    part = records.remove(size / 2).splits[0].parts[0]
    check(part.records[0] == size / 2 + 1, "the older half keeps the number")
  })

  timed("chain: cut off pairs", () => {
    for key in 1..size / 2 - 2 by 2 { check(records.remove(key).splits.size == 1, "a split") }
  })
}

// The worst case: nothing splits, but only a walk all the way round can show that.
fn ring(size: Size) {
  var records = Records.new(2)
  for key in 0..size { _ = records.insert(key, [key, (key + 1) % size]) }
  timed("ring: cut once", () => check(records.remove(0).splits.is_empty(), "no split"))
}

// Two identifiers that are each on half of the records, and still link.
fn hubs(size: Size) {
  var records = Records.new(size)
  for key in 0..size { _ = records.insert(key, [key % 2, 2 + key % 2]) }
  timed("hubs: move records across", () => {
    for key in 0..size by 2 { check(records.update(key, [1, 3]).cluster == 2, "a move") }
  })

  timed("hubs: pass the limit and return", () => {
    check(records.insert(-1, [1, 3]).splits[0].parts.size == size - 1, "all come apart")
    check(records.remove(-1).merges[0].absorbed.size == size - 1, "all come together")
  })

  _ = records.ignore(1)
  timed("hubs: ignore and stop", () => {
    check(records.ignore(3).splits[0].parts.size == size - 1, "all come apart")
    check(records.stop_ignoring(3).merges[0].absorbed.size == size - 1, "all come together")
  })

  _ = records.stop_ignoring(1)
  timed("hubs: remove", () => for key in 0..size { _ = records.remove(key) })
  check(records.cluster_count() == 0, "nothing is left")
}

// One record that shares an identifier with each of the others.
fn star(size: Size) {
  var records = Records.new(2)
  for key in 0..size { _ = records.insert(key, [key]) }
  timed("star: insert the center", () => {
    check(records.insert(-1, List.filled_by(size, key => key)).retired.size == size - 1, "merged")
  })

  // The worst case for an explanation: it's two links long, but the search reads the whole cluster.
  timed("star: explain once", () => check(records.explain(0, size - 1)?.size == 2, "by the center"))
  timed("star: remove the center", () => {
    check(records.remove(-1).splits[0].parts.size == size - 1, "split")
  })
}

// The usual case: many small clusters, with Text for keys and identifiers.
fn catalog(size: Size) {
  var listings = Collection<Text, Text>.new(50)
  timed("catalog: insert", () => {
    for at in 0..size {
      _ = listings.insert("listing {at}", ["ean {at / 4}", "part {at / 8} {at % 2}", "n/a"])
    }
  })

  check(listings.cluster_count() == size.ceil_div(8), "eight listings to a product")
  timed("catalog: update", () => {
    for at in 0..size { _ = listings.update("listing {at}", ["ean {at / 4}"]) }
  })

  check(listings.cluster_count() == size.ceil_div(4), "four listings to a product")
  timed("catalog: remove", () => for at in 0..size { _ = listings.remove("listing {at}") })
}

// Each record has a placeholder and two random identifiers, which makes one giant cluster.
fn tangle(size: Size, limit: Size) {
  var records = Records.new(limit), rng = random.new(1)
  timed("tangle: insert", () => {
    for key in 0..size {
      _ = records.insert(key, [-1, rng.below(size), rng.below(size)])
    }
  })

  timed("tangle: update one in 100", () => {
    for key in 0..size by 100 { _ = records.update(key, [rng.below(size), rng.below(size)]) }
  })

  timed("tangle: explain one in 100", () => {
    for key in 0..size by 100 { _ = records.explain(key, rng.below(size)) }
  })

  check_components(records, size, size, limit)
}

// Each cluster has to be exactly one of the components that are found from scratch.
fn check_components(records: Records, size: Size, identifier_count: Size, limit: Size) {
  var joined = UnionFind.new(), numbers = Map<Size, Int?>()
  for identifier in 0..identifier_count {
    carriers = records.carriers(identifier)
    if carriers.size > limit { continue }
    for key in carriers { _ = joined.union(carriers[0], key) }
  }

  for key in 0..size {
    number = records.cluster_of(key)
    first = numbers.get_or_insert(joined.find(key), number)
    check(first == number, "a component is in one cluster")
  }

  check(numbers.size == records.cluster_count(), "a cluster has one component")
}

// Ignoring doesn't get slower with more records, or with more identifiers that are ignored.
fn ignored_pairs(pairs: Size, ignored: Size) -> Duration {
  var records = Records.new(2)
  for key in 0..2 * pairs { _ = records.insert(key, [key / 2]) }
  timed("pairs: ignore {ignored} and stop", () => {
    for i in 0..ignored {
      parts: List<Group<Int>> = [Group { cluster: pairs + 1 + i, records: [2 * i + 1] }]
      check(records.ignore(i).splits == [Split { cluster: i + 1, parts }], "the younger splits off")
    }

    for i in 0..ignored {
      absorbed: List<Group<Int>> = [Group { cluster: pairs + 1 + i, records: [2 * i + 1] }]
      check(records.stop_ignoring(i).merges == [Merge { cluster: i + 1, absorbed }], "it returns")
    }
  })
}

// Neither ignoring a placeholder nor editing a carrier of what's ignored reads all the carriers.
fn ignored_hub(size: Size) {
  var records = Records.new(size - 1)
  for key in 0..size { _ = records.insert(key, [-1, key, key + 1]) }
  timed("ignored hub: stop and ignore a placeholder", () => {
    for _ in 0..size {
      check(records.stop_ignoring(-1).merges.is_empty(), "no merge")
      check(records.ignore(-1).splits.is_empty(), "no split")
    }
  })

  timed("ignored hub: return to the limit and pass it", () => {
    for key in 0..size {
      check(records.update(key, [key, key + 1]).merges.is_empty(), "no merge")
      check(records.update(key, [-1, key, key + 1]).splits.is_empty(), "no split")
    }
  })
}

// Times restoring a snapshot, and then saving the result.
fn restore<K: Key + Copy + Owned, I: Key + Copy + Owned>(
  name: Str,
  snapshot: Snapshot<K, I>,
) -> Restored<K, I> {
  start = Clock.monotonic()
  restored = Collection.restore(snapshot)
  Console.print("{name}: restore: {(Clock.monotonic() - start).ms()} ms")
  timed("{name}: save", () => {
    check(restored.collection.save().records.size == snapshot.records.size, "all are saved")
  })

  restored
}

// A ring that's whole, and then one that a lower limit breaks at every link.
fn saved_ring(size: Size) {
  records = List.filled_by(size, key => Record<Int, Int> {
    key,
    identifiers: [key, (key + 1) % size],
    cluster: 1,
  })

  var snapshot = Snapshot { limit: 2, highest: 1, records }
  whole = restore("whole ring", snapshot)
  check(whole.splits.is_empty() and whole.merges.is_empty() and whole.retired.is_empty(), "nothing")
  check(whole.collection.save() == snapshot, "the same snapshot")

  snapshot.limit = 1
  broken = restore("broken ring", snapshot)
  check(broken.splits.size == 1 and broken.splits[0].parts.size == size - 1, "one split")
  check(broken.merges.is_empty() and broken.collection.members(1) == [0], "the oldest stays")
  for at, part in broken.splits[0].parts {
    check(part.cluster == at + 2 and part.records == [at + 1], "record i splits off as i + 1")
  }
}

// Sparse numbers, which tie as they all merge into the oldest record's.
fn saved_hub(size: Size) {
  records = List.filled_by(size, key => Record<Int, Int> {
    key,
    identifiers: [0],
    cluster: (size - key) << 29,
  })

  merged = restore("sparse hub", Snapshot { limit: size, highest: size << 29, records })
  check(merged.collection.cluster_numbers() == [size << 29], "the oldest survives")
  check(merged.retired.size == size - 1, "the others are retired")
}

// Numbers that have nothing to do with the links, so that nearly every record splits off and then
// merges. One in ten has no number.
fn saved_tangle(size: Size) {
  var rng = random.new(1)
  records = List.filled_by(size, key => Record<Int, Int> {
    key,
    identifiers: [-1, rng.below(2 * size), rng.below(2 * size)],
    cluster: if key % 10 == 0 { none } else { 1 + rng.below(size.ceil_div(4)) },
  })

  check_components(
    restore("misnumbered tangle", Snapshot { limit: 6, highest: size, records }).collection,
    size,
    2 * size,
    6,
  )
}

// The usual case, with Text for keys and identifiers.
fn saved_catalog(size: Size) {
  records = List.filled_by(size, at => Record<Text, Text> {
    key: "listing {at}",
    identifiers: ["ean {at / 4}", "part {at / 8} {at % 2}", "n/a"],
    cluster: 1 + at / 8,
  })

  restored = restore("catalog", Snapshot { limit: 50, highest: size, records })
  check(restored.splits.is_empty() and restored.merges.is_empty(), "nothing")
}

fn main() {
  size = match Env.args() {
    [count] => count.to_int() else panic("the argument is a number of records")
    else => 100_000
  }

  // Restoring is quick in every shape, so it always gets the full million.
  saved_catalog(1_000_000)
  saved_ring(1_000_000)
  saved_hub(1_000_000)
  saved_tangle(1_000_000)

  catalog(size)
  chain(size)
  ring(size)
  hubs(size)
  star(size)
  tangle(size, 6)

  check(ignored_pairs(500_000, 10_000) < 1s, "20,000 changes take under a second")
  _ = ignored_pairs(size / 2, size / 2)
  ignored_hub(size)
}
