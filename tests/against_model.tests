// Takes the same steps in the package and in the model, and compares all that a user can see.

import clusters { Changes, Collection, Limit, Record, Restored, Snapshot }
import random
import ./helpers { no_cluster }
import ./model { Model }

type Pair {
  real: Collection<Int, Int>,
  model: Model,
  // Each record's cluster, as known to a user who only reads the changes that are returned.
  followed: Map<Int, Int> = Map(),
  retired: Set<Int> = Set(),
}

fn Pair.new(limit: Limit) -> Pair { Pair { real: Collection.new(limit), model: Model { limit } } }

fn changes_of(restored: Restored<Int, Int>) -> Changes<Int> {
  Changes {
    cluster: no_cluster,
    splits: restored.splits,
    merges: restored.merges,
    retired: restored.retired,
  }
}

fn Pair.restore(snapshot: Snapshot<Int, Int>) -> Pair {
  restored = Collection.restore(snapshot)
  (expected, changes) = Model.restore(snapshot)
  expect changes_of(restored) == changes

  var pair = Pair { real: restored.collection, model: expected }
  for number in 1..=snapshot.highest {
    if snapshot.records.all(record => record.cluster != number) { pair.retired.add(number) }
  }

  for record in snapshot.records {
    pair.followed[record.key] =
      record.cluster else pair.real.cluster_of(record.key) else panic("lost")
  }

  pair.follow(changes)
  pair
}

// Saves and restores the real collection. The model isn't told, so it stands for the original.
fn Pair.restart(edit self) {
  restored = Collection.restore(@real.save())
  expect changes_of(restored) == Changes<Int> { cluster: no_cluster }
  @real = restored.collection
}

// Inserts the record, or updates it if it's there.
fn Pair.put(edit self, key: Int, identifiers: [Int]) -> Changes<Int> {
  if @model.find(key) is not none {
    expect @real.insert(key, identifiers) fails :duplicate_record
    changes = @real.update(key, identifiers)
    expect changes == @model.update(key, identifiers)
    @follow(changes)
    return changes
  }

  expect @real.update(key, identifiers) fails :unknown_record
  changes = @real.insert(key, identifiers)
  expect changes == @model.insert(key, identifiers)
  @follow(changes)
  @followed[key] = changes.cluster
  changes
}

fn Pair.remove(edit self, key: Int) {
  if @model.find(key) is none {
    expect @real.remove(key) fails :unknown_record
    return
  }

  changes = @real.remove(key)
  expect changes == @model.remove(key)
  expect not @real.has(key) and @real.cluster_of(key) is none and @real.identifiers_of(key) is none
  expect @followed.swap_remove(key) == changes.cluster
  @follow(changes)
}

fn Pair.ignore(edit self, identifier: Int) -> Changes<Int> {
  changes = @real.ignore(identifier)
  expect changes == @model.ignore(identifier)
  @follow(changes)
  changes
}

fn Pair.stop_ignoring(edit self, identifier: Int) -> Changes<Int> {
  changes = @real.stop_ignoring(identifier)
  expect changes == @model.stop_ignoring(identifier)
  @follow(changes)
  changes
}

fn Pair.follow(edit self, changes: Changes<Int>) {
  for split in changes.splits {
    for part in split.parts {
      for key in part.records { expect @followed.put(key, part.cluster) == split.cluster }
    }
  }

  for merge in changes.merges {
    for group in merge.absorbed {
      for key in group.records { expect @followed.put(key, merge.cluster) == group.cluster }
    }
  }

  for number in changes.retired { expect @retired.add(number) }
}

fn Pair.compare(self, identifier_count: Size) {
  expect @real.record_count() == @model.records.size and @followed.size == @model.records.size
  for record in @model.records {
    expect @real.has(record.key) and @real.cluster_of(record.key) == record.cluster
    expect @followed.get(record.key) == record.cluster
    expect @real.identifiers_of(record.key) == Set.of(record.identifiers).keys()
  }

  numbers = @model.numbers()
  expect @real.cluster_numbers() == numbers and @real.cluster_count() == numbers.size
  for number in numbers {
    members = @model.members(number)
    expect @real.members(number) == members and @real.size_of(number) == members.size
    expect not @retired.has(number)
  }

  for number in 0..=@model.highest + 1 {
    expect @real.is_retired(number) == @retired.has(number)
    if numbers.has(number) { continue }
    expect @real.members(number) is none and @real.size_of(number) is none
  }

  var placeholders = List<Int>()
  for identifier in 0..identifier_count {
    carriers = @model.carriers(identifier)
    expect @real.carriers(identifier) == carriers
    expect @real.is_placeholder(identifier) == (carriers.size > @model.limit)
    expect @real.is_ignored(identifier) == @model.ignored.has(identifier)
    if carriers.size > @model.limit { placeholders.push(identifier) }
  }

  expect @real.placeholders().sorted() == placeholders
  expect @real.ignored() == @model.ignored
  expect @real.save() == @model.save()
}

// Checks the explanation from one record to each of the others.
fn Pair.compare_chains(self, start: Int) {
  if @model.find(start) is none { return }
  distances = @model.distances(start)
  for record in @model.records {
    explained = @real.explain(start, record.key)
    expect explained?.size == distances.get(record.key)
    chain = explained else continue

    var at = start
    for link in chain {
      carriers = @model.carriers(link.identifier)
      expect link.from == at and carriers.has(link.from) and carriers.has(link.to)
      expect carriers.size <= @model.limit and not @model.ignored.has(link.identifier)
      at = link.to
    }

    expect at == record.key
  }
}

type Small = Int where 0 <= it < 6
type Step = put(Small, List<Small>) | remove(Small) | ignore(Small) | stop_ignoring(Small)

fn Pair.run(edit self, steps: [Step]) {
  for step in steps {
    match step {
      :put(key, identifiers) => _ = @put(key, identifiers.map(identifier => Int(identifier)))
      :remove(key) => @remove(key)
      :ignore(identifier) => _ = @ignore(identifier)
      :stop_ignoring(identifier) => _ = @stop_ignoring(identifier)
    }

    @compare(6)
    for key in 0..6 { @compare_chains(key) }
  }
}

test "generated steps agree with the model" (limit: Small, steps: List<Step>) {
  var pair = Pair.new(limit)
  pair.run(steps)
}

test "saving and restoring makes no difference" (
  limit: Small,
  before: List<Step>,
  after: List<Step>,
) {
  var pair = Pair.new(limit)
  pair.run(before)
  pair.restart()
  pair.compare(6)
  pair.run(after)
}

fn subset(bits: Int) -> List<Int> { [0, 1, 2].filter(bit => (bits >> bit) & 1 == 1) }

// A world is four records of three identifiers. Its number has three bits for each record.
const world_count = 1 << 12

fn identifiers_in(world: Int, key: Int) -> List<Int> { subset(world >> (3 * key)) }

fn Pair.of_world(limit: Limit, world: Int) -> Pair {
  var pair = Pair.new(limit)
  for key in 0..4 { _ = pair.put(key, identifiers_in(world, key)) }
  pair
}

// Record 4 is a new one, and the choice after the last subset is a removal.
fn Pair.try_every_change(self) {
  for key in 0..=4 {
    for choice in 0..=8 {
      var pair = copy self
      if choice == 8 { pair.remove(key) } else { _ = pair.put(key, subset(choice)) }
      pair.compare(3)
    }
  }
}

test "every change to every four records of three identifiers agrees with the model" {
  set_time_limit(300s)
  limit = each(2, 3)
  for world in 0..world_count { Pair.of_world(limit, world).try_every_change() }
}

// The worlds have the identifiers in every arrangement, so it's enough to ignore the first.
test "ignoring an identifier of every four records, and every next change, agree with the model" {
  set_time_limit(300s)
  limit = each(2, 3)
  for world in 0..world_count {
    var start = Pair.of_world(limit, world)
    start.run([:ignore(0)])
    start.try_every_change()
    for step in [Step.ignore(0), :ignore(1), :stop_ignoring(0), :stop_ignoring(1)] {
      var pair = copy start
      pair.run([step])
    }
  }
}

test "every snapshot of four records, three identifiers and two numbers agrees with the model" {
  set_time_limit(300s)
  limit = each(2, 3)
  numbers: [Int?; 3] = [none, 1, 3]
  for world in 0..world_count {
    for numbering in 0..3.pow(4) {
      records = List.filled_by(4, key => Record {
        key: Int(key),
        identifiers: identifiers_in(world, key),
        cluster: numbers[numbering / 3.pow(key) % 3],
      })

      Pair.restore(Snapshot { limit, highest: 3, records }).compare(3)
    }
  }
}

// A run of random changes to 40 records. It has long chains, rings, and many searches at once,
// which the small cases can't.
type Run { pair: Pair, rng: random.Rng, identifier_count: Size }

// With a larger spread there are more identifiers, and so fewer links.
fn Run.new(seed: u64, limit: Limit, spread: Small) -> Run {
  Run { pair: Pair.new(limit), rng: random.new(seed), identifier_count: 10 + 10 * spread }
}

fn Run.draw_identifiers(edit self) -> List<Int> {
  List.filled_by(@rng.below(5), _ => Int(@rng.below(@identifier_count)))
}

// Inserts, edits and removes records, and returns what the insertions and edits caused.
fn Run.change_records(edit self, steps: Size) -> List<Changes<Int>> {
  var history = List<Changes<Int>>()
  for _ in 0..steps {
    key = @rng.below(40)
    if @rng.below(5) == 0 {
      @pair.remove(key)
    } else {
      identifiers = @draw_identifiers()
      history.push(@pair.put(key, identifiers))
    }

    @pair.compare(@identifier_count)
    @pair.compare_chains(key)
  }

  history
}

// After each change to a record, it ignores an identifier or stops, and now and then saves and
// restores. Returns what ignoring and stopping caused.
fn Run.change_records_and_ignore(edit self, steps: Size) -> List<Changes<Int>> {
  var history = List<Changes<Int>>()
  for _ in 0..steps {
    _ = @change_records(1)
    identifier = @rng.below(@identifier_count)
    history.push(
      if @rng.below(3) == 0 { @pair.ignore(identifier) } else { @pair.stop_ignoring(identifier) }
    )
    if @rng.below(20) == 0 { @pair.restart() }
    @pair.compare(@identifier_count)
  }

  history
}

test "long runs on 40 records agree with the model" (seed: u64, limit: Small, spread: Small) {
  set_time_limit(120s)
  var run = Run.new(seed, limit + 2, spread)
  expect not run.change_records(300).is_empty()
}

test "a long run has changes that split several clusters, merge several, and do both" {
  var run = Run.new(seed: 1, limit: 3, spread: 1)
  history = run.change_records(300)
  expect history.any(changes => changes.splits.size > 1)
  expect history.any(changes => changes.merges.size > 1)
  expect history.any(changes => changes.splits.any(split => split.parts.size > 2))
  expect history.any(changes => not changes.splits.is_empty() and not changes.merges.is_empty())
}

test "long runs that ignore identifiers agree with the model" (
  seed: u64,
  limit: Small,
  spread: Small,
) {
  set_time_limit(120s)
  var run = Run.new(seed, limit + 2, spread)
  _ = run.change_records_and_ignore(100)
}

test "in a long run, ignoring splits off several parts, and ceasing to merges several" {
  var run = Run.new(seed: 1, limit: 5, spread: 1)
  history = run.change_records_and_ignore(100)
  expect history.any(changes => changes.splits.any(split => split.parts.size > 1))
  expect history.any(changes => changes.retired.size > 1)
}

// Changes the limit, the highest, the ages and what's ignored, and drops, corrects or renumbers
// some records.
fn Run.altered(edit self, take snapshot: Snapshot<Int, Int>) -> Snapshot<Int, Int> {
  snapshot.limit = @rng.below(7)
  snapshot.highest += 1 + @rng.below(3)
  snapshot.ignored = @draw_identifiers()
  @rng.shuffle(edit snapshot.records)
  snapshot.records.retain(_ => @rng.below(10) > 0)
  for edit record in snapshot.records {
    match @rng.below(8) {
      0 => record.identifiers = @draw_identifiers()
      1 => record.cluster = snapshot.highest - @rng.below(min(snapshot.highest, 4))
      2 | 3 => record.cluster = none
      else => {}
    }
  }

  snapshot
}

test "altered snapshots of 40 records agree with the model" (seed: u64, spread: Small) {
  set_time_limit(120s)
  var run = Run.new(seed, 3, spread)
  for _ in 0..6 {
    _ = run.change_records(20)
    run.pair.restart()
    _ = run.change_records(10)

    run.pair = Pair.restore(run.altered(run.pair.real.save()))
    run.pair.compare(run.identifier_count)
  }
}

fn is_refused_or_restored_like_the_model(snapshot: Snapshot<Int, Int>) -> Bool {
  restored = Collection.restore(snapshot) catch refusal {
    return model.refusal(snapshot) == refusal
  }

  (expected, changes) = Model.restore(snapshot)
  model.refusal(snapshot) is none
    and changes_of(restored) == changes
    and restored.collection.save() == expected.save()
}

test "any snapshot at all is refused or restored" (snapshot: Snapshot<Int, Int>) {
  expect is_refused_or_restored_like_the_model(snapshot)
}

test "numbers at the edges of their range are refused or restored" {
  edges = [Int.min_value(), -1, 0, 1, 2, 10.pow(15), 10.pow(18), 10.pow(18) + 1, Int.max_value()]
  numbers = edges.map(number => some(number)) + [none]
  records: List<Record<Int, Int>> = [
    Record { key: 0, identifiers: [0], cluster: each(numbers) },
    Record { key: each(0, 1), identifiers: [0], cluster: each(numbers) },
  ]

  expect is_refused_or_restored_like_the_model(Snapshot {
    limit: each(0, 2),
    highest: each(edges),
    records,
  })
}
