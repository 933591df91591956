// Runs large collections in the shapes that are hardest on the package, checks the answers, and
// prints how long each took. A change that walked a whole cluster would make this take hours.

import clusters { Collection }
import graph { UnionFind }
import random

type Records = Collection<Int, Int>

fn check(is_true: Bool, what: Str) {
  if not is_true { panic("wrong: {what}") }
}

fn timed<E>(name: Str, work: fn() fails E) fails E {
  start = Clock.monotonic()
  work()
  Console.print("{name}: {(Clock.monotonic() - start).ms()} ms")
}

// A cluster as deep as it can be.
fn chain(size: Size) {
  var records = Records.new(2)
  timed("chain: insert", () => for key in 0..size { _ = records.insert(key, [key, key + 1]) })
  timed("chain: explain", () => check(records.explain(0, size - 1)?.size == size - 1, "chain"))
  timed("chain: cut in half", () => {
    part = records.remove(size / 2).splits[0].parts[0]
    check(part.records[0] == size / 2 + 1, "the older half keeps the number")
  })

  timed("chain: cut off pairs", () => {
    for key in 1..size / 2 - 2 by 2 { check(records.remove(key).splits.size == 1, "a split") }
  })
}

// The worst case: nothing splits, but only a walk all the way round can show that.
fn ring(size: Size) {
  var records = Records.new(2)
  for key in 0..size { _ = records.insert(key, [key, (key + 1) % size]) }
  timed("ring: cut once", () => check(records.remove(0).splits.is_empty(), "no split"))
}

// Two identifiers that are each on half of the records, and still link.
fn hubs(size: Size) {
  var records = Records.new(size)
  for key in 0..size { _ = records.insert(key, [key % 2, 2 + key % 2]) }
  timed("hubs: move records across", () => {
    for key in 0..size by 2 { check(records.update(key, [1, 3]).cluster == 2, "a move") }
  })

  timed("hubs: pass the limit and return", () => {
    check(records.insert(-1, [1, 3]).splits[0].parts.size == size - 1, "all come apart")
    check(records.remove(-1).merges[0].absorbed.size == size - 1, "all come together")
  })

  timed("hubs: remove", () => for key in 0..size { _ = records.remove(key) })
  check(records.cluster_count() == 0, "nothing is left")
}

// One record that shares an identifier with each of the others.
fn star(size: Size) {
  var records = Records.new(2)
  for key in 0..size { _ = records.insert(key, [key]) }
  timed("star: insert the center", () => {
    check(records.insert(-1, List.filled_by(size, key => key)).retired.size == size - 1, "merged")
  })

  // The worst case for an explanation: it's two links long, but the search reads the whole cluster.
  timed("star: explain once", () => check(records.explain(0, size - 1)?.size == 2, "by the center"))
  timed("star: remove the center", () => {
    check(records.remove(-1).splits[0].parts.size == size - 1, "split")
  })
}

// The usual case: many small clusters, with Text for keys and identifiers.
fn catalog(size: Size) {
  var listings = Collection<Text, Text>.new(50)
  timed("catalog: insert", () => {
    for at in 0..size {
      _ = listings.insert("listing {at}", ["ean {at / 4}", "part {at / 8} {at % 2}", "n/a"])
    }
  })

  check(listings.cluster_count() == size.ceil_div(8), "eight listings to a product")
  timed("catalog: update", () => {
    for at in 0..size { _ = listings.update("listing {at}", ["ean {at / 4}"]) }
  })

  check(listings.cluster_count() == size.ceil_div(4), "four listings to a product")
  timed("catalog: remove", () => for at in 0..size { _ = listings.remove("listing {at}") })
}

// Each record has a placeholder and two random identifiers, which makes one giant cluster.
fn tangle(size: Size, limit: Size) {
  var records = Records.new(limit), rng = random.new(1)
  timed("tangle: insert", () => {
    for key in 0..size {
      _ = records.insert(key, [-1, rng.below(size), rng.below(size)])
    }
  })

  timed("tangle: update one in 100", () => {
    for key in 0..size by 100 { _ = records.update(key, [rng.below(size), rng.below(size)]) }
  })

  timed("tangle: explain one in 100", () => {
    for key in 0..size by 100 { _ = records.explain(key, rng.below(size)) }
  })

  // Each cluster has to be exactly one of the groups that are found from scratch.
  var groups = UnionFind.new(), numbers = Map<Size, Int?>()
  for identifier in 0..size {
    carriers = records.carriers(identifier)
    if carriers.size > limit { continue }
    for key in carriers { _ = groups.union(carriers[0], key) }
  }

  for key in 0..size {
    number = records.cluster_of(key)
    check(numbers.get_or_insert(groups.find(key), number) == number, "a group is in one cluster")
  }

  check(numbers.size == records.cluster_count(), "a cluster has one group")
}

fn main() {
  size = match Env.args() {
    [count] => count.to_int() else panic("the argument is a number of records")
    else => 100_000
  }

  catalog(size)
  chain(size)
  ring(size)
  hubs(size)
  star(size)
  tangle(size, 6)
}
