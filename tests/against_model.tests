// Takes the same steps in the package and in the model, and compares all that a user can see.

import clusters { Changes, Collection, Limit }
import random
import ./model { Model }

type Pair {
  real: Collection<Int, Int>,
  model: Model,
  // Each record's cluster, as known to a user who only reads the changes that are returned.
  followed: Map<Int, Int> = Map(),
  retired: Set<Int> = Set(),
}

fn Pair.new(limit: Limit) -> Pair { Pair { real: Collection.new(limit), model: Model { limit } } }

// Inserts the record, or updates it if it's there.
fn Pair.put(edit self, key: Int, identifiers: [Int]) -> Changes<Int> {
  if @model.find(key) is not none {
    expect @real.insert(key, identifiers) fails :duplicate_record
    changes = @real.update(key, identifiers)
    expect changes == @model.update(key, identifiers)
    @follow(changes)
    return changes
  }

  expect @real.update(key, identifiers) fails :unknown_record
  changes = @real.insert(key, identifiers)
  expect changes == @model.insert(key, identifiers)
  @follow(changes)
  @followed[key] = changes.cluster
  changes
}

fn Pair.remove(edit self, key: Int) {
  if @model.find(key) is none {
    expect @real.remove(key) fails :unknown_record
    return
  }

  changes = @real.remove(key)
  expect changes == @model.remove(key)
  expect not @real.has(key) and @real.cluster_of(key) is none and @real.identifiers_of(key) is none
  expect @followed.swap_remove(key) == changes.cluster
  @follow(changes)
}

fn Pair.follow(edit self, changes: Changes<Int>) {
  for split in changes.splits {
    for part in split.parts {
      for key in part.records { expect @followed.put(key, part.cluster) == split.cluster }
    }
  }

  for merge in changes.merges {
    for group in merge.absorbed {
      for key in group.records { expect @followed.put(key, merge.cluster) == group.cluster }
    }
  }

  for number in changes.retired { expect @retired.add(number) }
}

fn Pair.compare(self, identifier_count: Size) {
  expect @real.record_count() == @model.records.size and @followed.size == @model.records.size
  for record in @model.records {
    expect @real.has(record.key) and @real.cluster_of(record.key) == record.cluster
    expect @followed.get(record.key) == record.cluster
    expect @real.identifiers_of(record.key) == Set.of(record.identifiers).keys()
  }

  numbers = @model.numbers()
  expect @real.cluster_numbers() == numbers and @real.cluster_count() == numbers.size
  for number in numbers {
    members = @model.members(number)
    expect @real.members(number) == members and @real.size_of(number) == members.size
    expect not @retired.has(number)
  }

  for number in 0..=@model.last_number + 1 {
    expect @real.is_retired(number) == @retired.has(number)
    if numbers.has(number) { continue }
    expect @real.members(number) is none and @real.size_of(number) is none
  }

  var placeholders = List<Int>()
  for identifier in 0..identifier_count {
    carriers = @model.carriers(identifier)
    expect @real.carriers(identifier) == carriers
    expect @real.is_placeholder(identifier) == (carriers.size > @model.limit)
    if carriers.size > @model.limit { placeholders.push(identifier) }
  }

  expect @real.placeholders().sorted() == placeholders
  expect @real.save() == @model.save()
}

// Checks the explanation from one record to each of the others.
fn Pair.compare_chains(self, start: Int) {
  if @model.find(start) is none { return }
  distances = @model.distances(start)
  for record in @model.records {
    explained = @real.explain(start, record.key)
    expect explained?.size == distances.get(record.key)
    chain = explained else continue

    var at = start
    for link in chain {
      carriers = @model.carriers(link.identifier)
      expect link.from == at and carriers.has(link.from) and carriers.has(link.to)
      expect carriers.size <= @model.limit
      at = link.to
    }

    expect at == record.key
  }
}

type Small = Int where 0 <= it < 6
type Step = put(Small, List<Small>) | remove(Small)

test "generated steps agree with the model" (limit: Small, steps: List<Step>) {
  var pair = Pair.new(limit)
  for step in steps {
    match step {
      :put(key, identifiers) => _ = pair.put(key, identifiers.map(identifier => Int(identifier)))
      :remove(key) => pair.remove(key)
    }

    pair.compare(6)
    for key in 0..6 { pair.compare_chains(key) }
  }
}

fn subset(bits: Int) -> List<Int> { [0, 1, 2].filter(bit => (bits >> bit) & 1 == 1) }

test "every change to every four records of three identifiers agrees with the model" {
  set_time_limit(300s)
  limit = each(2, 3)
  for world in 0..1 << 12 {
    var start = Pair.new(limit)
    for key in 0..4 { _ = start.put(key, subset(world >> (3 * key))) }

    // Record 4 is a new one, and the choice after the last subset is a removal.
    for key in 0..=4 {
      for choice in 0..=8 {
        var pair = copy start
        if choice == 8 { pair.remove(key) } else { _ = pair.put(key, subset(choice)) }
        pair.compare(3)
      }
    }
  }
}

// These have long chains, rings, and many searches at once, which the small cases can't.
fn random_run(seed: u64, limit: Limit, identifier_count: Size) -> List<Changes<Int>> {
  var rng = random.new(seed), pair = Pair.new(limit), history = List<Changes<Int>>()
  for _ in 0..300 {
    key = rng.below(40)
    if rng.below(5) == 0 {
      pair.remove(key)
    } else {
      identifiers = List.filled_by(rng.below(5), _ => Int(rng.below(identifier_count)))
      history.push(pair.put(key, identifiers))
    }

    pair.compare(identifier_count)
    pair.compare_chains(key)
  }

  history
}

test "long runs on 40 records agree with the model" (seed: u64, limit: Small, spread: Small) {
  set_time_limit(120s)
  expect not random_run(seed, limit + 2, 10 + 10 * spread).is_empty()
}

test "a long run has changes that split several clusters, merge several, and do both" {
  history = random_run(1, 3, 20)
  expect history.any(changes => changes.splits.size > 1)
  expect history.any(changes => changes.merges.size > 1)
  expect history.any(changes => changes.splits.any(split => split.parts.size > 2))
  expect history.any(changes => not changes.splits.is_empty() and not changes.merges.is_empty())
}
