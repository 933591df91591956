// A collection that clusters the records that share any identifier, and splits the clusters again
// when records change. An identifier that's too common to mean anything links nothing, and nor does
// one that's ignored by hand.

pub module

part core/proofs/clusters

import ./core/chains
import ./core/changes { no_cluster }
import ./core/clustering { Clustering }
import ./core/grouping { Path }
import ./core/links { Links }
import ./core/reports { is_restored, is_true_report, retires_real_clusters }
import ./core/slots { Slot, Slots }
import ./core/snapshots

// The most records that an identifier can be on and still link them.
pub type Limit = links.Limit

// The most that a snapshot's highest can be, if it's to be restored.
pub const max_highest = snapshots.max_highest

// Users are told that a change to no one record has 0 for its `cluster`.
claim no_cluster == 0

pub type Changes<K> = changes.Changes<K>
pub type Split<K> = changes.Split<K>
pub type Merge<K> = changes.Merge<K>
pub type Group<K> = changes.Group<K>
pub type Link<K, I> = chains.Link<K, I>
pub type Snapshot<K, I> = snapshots.Snapshot<K, I>
pub type Record<K, I> = snapshots.Record<K, I>
pub type Refusal = snapshots.Refusal

pub type Problem = duplicate_record | unknown_record

Problem is Shown {
  fn text(self) -> Text {
    match self {
      :duplicate_record => "the collection already has a record with that key"
      :unknown_record => "the collection has no record with that key"
    }
  }
}

// K is the type of the key that you know a record by, and I is the type of an identifier.
// Identifiers are compared with ==, so make I a variant if a barcode mustn't match a part number.
pub type Collection<K: Key + Copy + Owned, I: Key + Copy + Owned> {
  keys: Slots<K>,
  identifiers: Slots<I>,
  clustering: Clustering,
}
  // Only a record that's there counts toward a limit, and an identifier is kept while it's carried.
  claim every record: Slot {
    every identifier: Slot {
      if @clustering.links.carries(record, identifier) {
        @keys.is_used(record) and @identifiers.is_used(identifier)
      }
    }
  }
  // An identifier is also kept while it's ignored, so another can't inherit that with its slot.
  claim every identifier: Slot {
    if @clustering.links.ignored.has(identifier) { @identifiers.is_used(identifier) }
  }
  // Each record is in a cluster, and nothing else is.
  claim every record: Slot { @keys.is_used(record) == @clustering.partition.has(record) }
  // No change makes a record older or younger than another.
  claim every pub method { @keeps_ages(old self) }
  claim every pub method { @limit() == (old self).limit() }
  claim every pub method except [ignore, stop_ignoring] { @keeps_ignored(old self) }
  // A number that falls out of use is retired, and stays retired.
  claim every pub method {
    every number: Int {
      if (old self).is_retired(number) { @is_retired(number) }
    }
  }
  claim every pub method {
    every number: Int {
      if (old self).size_of(number) is not none and @size_of(number) is none { @is_retired(number) }
    }
  }

// A restored collection, and what regrouping did to the snapshot's numbers. The lists are like
// those of `Changes`, and leave out the records that had no number.
pub data Restored<K: Key + Copy + Owned, I: Key + Copy + Owned> {
  collection: Collection<K, I>,
  splits: List<Split<K>>,
  merges: List<Merge<K>>,
  retired: List<Int>,
}

// The clusters are always the ones that regrouping the current records from scratch would find.
pub proof fn Collection.is_regrouped(self, a: K, b: K) {
  require @has(a), @has(b)
  claim (@number(a) == @number(b)) == any chain: Chain<K, I> { @is_chain(chain.links, a, b) }
  claim every identifier: I {
    if @links(a, identifier, b) { @number(a) == @number(b) }
  }

  @links_stay_in_clusters()
  prove every chain: Chain<K, I> {
    if @is_chain(chain.links, a, b) { @number(a) == @number(b) }
  } by {
    prove every at in 0..chain.links.size { @number(chain.links[at].to) == @number(a) }
  }

  @clusters_have_chains(a, b)
}

// No record changes its number without being listed, and none is listed unless it does.
pub proof fn Collection.can_be_followed(self, made: Changes<K>, before: Collection<K, I>, key: K) {
  require @reports(made, before)
  claim made.can_be_followed(key, before.number(key), @number(key))

  @follows_by_slot(made, before, key)
}

// Restoring lists just the numbered records whose numbers it changes.
pub proof fn Restored.can_be_followed(self, snapshot: Snapshot<K, I>, at: Size) {
  require @reports(snapshot), at < snapshot.records.size

  spec record = snapshot.records[at]
  claim @changes().can_be_followed(record.key, record.cluster, @collection.number(record.key))

  @follows_by_slot(snapshot, at)
}

// Restoring an unaltered snapshot causes nothing, and gives a collection with the same limit,
// ignored identifiers, highest number, records, identifiers, ages and cluster numbers.
pub proof fn Collection.is_restored_alike(
  self,
  snapshot: Snapshot<K, I>,
  restored: Restored<K, I>,
) {
  require @is_saved_as(snapshot), restored.collection.holds(snapshot), restored.reports(snapshot)
  claim restored.changes().is_empty() and restored.collection.is_saved_as(snapshot)

  @regroups_alike(restored.collection, snapshot)
  restored.keeps_fitting_numbers(snapshot)
}

// An identifier on more than `limit` records is a placeholder, and links nothing.
pub fn Collection.new(limit: Limit) -> Collection<K, I> {
  claim result.limit() == limit
  claim every key: K { not result.has(key) }
  claim every identifier: I { not result.is_ignored(identifier) }
  claim every number: Int { not result.is_retired(number) }

  Collection { keys: Slots.new(), identifiers: Slots.new(), clustering: Clustering.new(limit) }
}

// Makes a collection from a snapshot. If the snapshot's numbers don't fit its records, they're
// regrouped as one change.
pub fn Collection.restore(snapshot: Snapshot<K, I>) -> Restored<K, I> fails Refusal {
  claim succeeds == snapshot.is_valid()
  claim if fails refusal { snapshot.has_fault(refusal) }
  claim if succeeds {
    result.collection.holds(snapshot) and result.reports(snapshot)
  }

  // What was retired stays retired, and only the numbers that restoring retires are listed.
  claim if succeeds {
    every number: Int {
      if snapshot.has_retired(number) {
        result.collection.is_retired(number) and not result.retired.has(number)
      } else {
        result.collection.is_retired(number) == result.retired.has(number)
      }
    }
  }

  keys = snapshots.checked_keys(snapshot)
  var identifiers = Slots<I>.new(), carried = Links.new(snapshot.limit)
  for at, record in snapshot.records {
    invariant carried.limit == snapshot.limit and carried.carried.size == at
    invariant every slot: Slot { not carried.ignored.has(slot) }
    invariant every done: Slot {
      every slot: Slot {
        if carried.carries(done, slot) { identifiers.is_used(slot) }
      }
    }

    invariant every done in 0..at {
      every identifier: I {
        snapshot.records[done].identifiers.has(identifier)
          == (identifiers.find(identifier) is some(slot) and carried.carries(done, slot))
      }
    }

    _ = carried.set(at, slots_for(edit identifiers, record.identifiers))
  }

  ignore_all(edit carried, slots_for(edit identifiers, snapshot.ignored))
  numbers = snapshot.records.map(record => record.cluster)
  (clustering, by_slot) = Clustering.restore(carried, numbers, snapshot.highest)
  collection = Collection { keys, identifiers, clustering }
  prove every key: K {
    if collection.keys.find(key) is some(at) {
      at < snapshot.records.size and snapshot.records[at].key == key
    }
  }

  by_key = collection.with_keys(by_slot)
  restored = Restored {
    collection,
    splits: by_key.splits,
    merges: by_key.merges,
    retired: by_key.retired,
  }

  proof restored.is_reported(by_slot, snapshot)
  restored
}

// Adds a record. That can split clusters too, if it takes an identifier over the limit.
pub fn Collection.insert(edit self, key: K, identifiers: [I]) -> Changes<K> fails Problem {
  claim fails == (old self).has(key)
  claim if fails { identical(self, old self) }
  claim if succeeds { @stores(key, identifiers) and @keeps_others(old self, key) }
  claim if succeeds {
    every other: K {
      if (old self).has(other) { @is_older(other, key) }
    }
  }

  claim if succeeds { @number(key) == result.cluster }
  claim if succeeds { @reports(result, old self) }

  if @has(key) { fail :duplicate_record }

  record = @keys.find_or_add(key)
  carried = slots_for(edit @identifiers, identifiers)
  by_slot = @clustering.insert(record, carried)
  @with_keys(by_slot)
}

// Replaces all of a record's identifiers, as one change. The record keeps its age.
pub fn Collection.update(edit self, key: K, identifiers: [I]) -> Changes<K> fails Problem {
  claim succeeds == (old self).has(key)
  claim if fails { identical(self, old self) }
  claim if succeeds { @stores(key, identifiers) and @keeps_others(old self, key) }
  claim if succeeds { @number(key) == result.cluster }
  claim if succeeds { @reports(result, old self) }

  record = @keys.find(key) else fail :unknown_record

  before = @clustering.links.carried[record].keys()
  carried = slots_for(edit @identifiers, identifiers)
  by_slot = @clustering.update(record, carried)
  forget_unused(edit @identifiers, @clustering.links, before)
  by_key = @with_keys(by_slot)
  proof @is_reported(by_key, by_slot, old self)
  by_key
}

// Removes a record. That can merge clusters too, if it brings an identifier back to the limit.
pub fn Collection.remove(edit self, key: K) -> Changes<K> fails Problem {
  claim succeeds == (old self).has(key)
  claim if fails { identical(self, old self) }
  claim if succeeds { not @has(key) and @keeps_others(old self, key) }
  claim if succeeds { (old self).number(key) == result.cluster }
  claim if succeeds { @reports(result, old self) }

  record = @keys.find(key) else fail :unknown_record

  before = @clustering.links.carried[record].keys()
  by_slot = @clustering.remove(record)
  forget_unused(edit @identifiers, @clustering.links, before)
  @keys.release(record)
  by_key = @with_keys(by_slot)
  proof @is_reported(by_key, by_slot, old self)
  by_key
}

// Makes an identifier link nothing, however few records carry it. They keep it, and none has to
// carry it yet. If it's already ignored, nothing changes.
pub fn Collection.ignore(edit self, identifier: I) -> Changes<K> {
  claim @is_ignored(identifier) and @keeps_all_but_ignoring(old self, identifier)
  claim result.cluster == no_cluster and @reports(result, old self)
  claim if (old self).is_ignored(identifier) { result.is_empty() and identical(self, old self) }

  if @is_ignored(identifier) { return @no_changes() }

  slot = @identifiers.find_or_add(identifier)
  by_slot = @clustering.set_ignored(slot, true)
  @with_keys(by_slot)
}

// Lets an identifier link again, if it's within the limit. If it isn't ignored, nothing changes.
pub fn Collection.stop_ignoring(edit self, identifier: I) -> Changes<K> {
  claim not @is_ignored(identifier) and @keeps_all_but_ignoring(old self, identifier)
  claim result.cluster == no_cluster and @reports(result, old self)
  claim if not (old self).is_ignored(identifier) { result.is_empty() and identical(self, old self) }

  if not @is_ignored(identifier) { return @no_changes() }

  slot = @identifiers.find(identifier) else never
  by_slot = @clustering.set_ignored(slot, false)
  forget_unused(edit @identifiers, @clustering.links, [slot])
  @with_keys(by_slot)
}

// Returns a shortest chain of links from one record to another, or none if they're in different
// clusters. The chain from a record to itself is empty.
pub fn Collection.explain(self, from: K, to: K) -> List<Link<K, I>>? fails Problem {
  claim succeeds == (@has(from) and @has(to))
  claim if succeeds { (result is none) == (@number(from) != @number(to)) }
  claim if succeeds and result is some(found) { @is_chain(found, from, to) }
  claim if succeeds and result is some(found) {
    every link in found { not @is_ignored(link.identifier) }
  }

  start = @keys.find(from) else fail :unknown_record
  end = @keys.find(to) else fail :unknown_record
  if @cluster_of(from) != @cluster_of(to) { return none }

  // A cluster's records are proved to be connected, so the search always finds a chain.
  chain = try chains.shortest(@clustering.links, start, end)
  chain.map(link => Link {
    from: copy @keys.value(link.from),
    identifier: copy @identifiers.value(link.identifier),
    to: copy @keys.value(link.to),
  })
}

// Returns all that's needed to restore the collection, with its numbers.
pub fn Collection.save(self) -> Snapshot<K, I> {
  claim @is_saved_as(result)
  claim result.is_valid() == (result.highest <= snapshots.max_highest)
  claim every number: Int { result.has_retired(number) == @is_retired(number) }

  by_age = @clustering.partition.oldest_first(@keys.used())
  records = by_age.map(record => @saved(record))
  prove every slot: Slot { by_age.has(slot) == @keys.is_used(slot) }
  prove every at, record in records { @keys.find(record.key) == by_age[at] }
  prove every key: K {
    @has(key) == any record in records { record.key == key }
  }

  prove every number, roster in @clustering.partition.members {
    any record in records { record.cluster == number }
  } by {
    prove by_age.has(roster.records.key_at(0))
  }

  Snapshot {
    limit: @clustering.links.limit,
    highest: @clustering.partition.highest,
    records,
    ignored: @ignored(),
  }
}

pub fn Collection.record_count(self) -> Size { @keys.size() }

pub fn Collection.has(self, key: K) -> Bool { @keys.find(key) is not none }

// Returns the number of a record's cluster. A record that's linked to no other is a cluster too.
pub fn Collection.cluster_of(self, key: K) -> Int? {
  claim result == @number(key) and (result is not none) == @has(key)
  claim if result is some(number) { @size_of(number) is not none and not @is_retired(number) }

  @clustering.partition.cluster_of(try @keys.find(key))
}

// Returns a record's identifiers in the order that they were given, without repeats.
pub fn Collection.identifiers_of(self, key: K) -> List<I>? {
  claim (result is not none) == @has(key)
  claim if result is some(listed) { @stores(key, listed) and listed.all_distinct(each => each) }

  carried = @clustering.links.carried[try @keys.find(key)]
  carried.map(identifier => copy @identifiers.value(identifier))
}

pub fn Collection.cluster_count(self) -> Size { @clustering.partition.members.size }

// Returns the number of every cluster, in order.
pub fn Collection.cluster_numbers(self) -> List<Int> {
  claim every number: Int { result.has(number) == (@size_of(number) is not none) }
  claim result.size == @cluster_count()
  claim every j in 0..result.size {
    every i in 0..j { result[i] < result[j] }
  }

  @clustering.partition.members.keys().sorted()
}

// Returns a cluster's records, oldest first, or none if no cluster has that number now.
pub fn Collection.members(self, cluster: Int) -> List<K>? {
  claim result?.size == @size_of(cluster)
  claim if result is some(records) {
    @lists(cluster, records)
  } else {
    every key: K { @number(key) != cluster }
  }

  roster = try @clustering.partition.members.get(cluster)
  @oldest_first(roster.records)
}

// Counts a cluster's records without listing them.
pub fn Collection.size_of(self, cluster: Int) -> Size? {
  @clustering.partition.members.get(cluster)?.records.size
}

// Whether a cluster once had this number, and no longer does.
pub fn Collection.is_retired(self, cluster: Int) -> Bool {
  claim if result { @size_of(cluster) is none }

  @clustering.partition.is_retired(cluster)
}

// Returns the records that carry an identifier, oldest first, even if it's a placeholder or
// ignored.
pub fn Collection.carriers(self, identifier: I) -> List<K> {
  claim every key: K { result.has(key) == @carries(key, identifier) }
  claim @is_oldest_first(result) and result.size == @carrier_count(identifier)

  slot = @identifiers.find(identifier) else return []
  @oldest_first(@clustering.links.carriers[slot].records)
}

// Whether more records carry an identifier than the limit, be it ignored or not.
pub fn Collection.is_placeholder(self, identifier: I) -> Bool {
  claim result == (@carrier_count(identifier) > @limit())

  @identifiers.find(identifier) is some(slot) and @clustering.links.is_placeholder(slot)
}

// Returns every placeholder, in no particular order. It looks at each identifier.
pub fn Collection.placeholders(self) -> List<I> {
  claim every identifier: I {
    result.has(identifier) == (@carrier_count(identifier) > @limit())
  }

  var found = List<I>()
  for slot in 0..@clustering.links.carriers.size {
    invariant every identifier: I {
      found.has(identifier)
        == (@identifiers.find(identifier) is some(done)
          and done < slot
          and @carrier_count(identifier) > @limit())
    }

    if @clustering.links.is_placeholder(slot) { found.push(@identifiers.value(slot)) }
  }

  found
}

pub fn Collection.is_ignored(self, identifier: I) -> Bool {
  @identifiers.find(identifier) is some(slot) and @clustering.links.ignored.has(slot)
}

// Returns the ignored identifiers, in the order that they were ignored.
pub fn Collection.ignored(self) -> List<I> {
  claim @ignores_just(result)

  @clustering.links.ignored.in_order().map(slot => copy @identifiers.value(slot))
}

// The spec functions below are the terms that the claims are written in. None of them runs.

pub spec fn Collection.limit(self) -> Limit { @clustering.links.limit }

pub spec fn Collection.carries(self, key: K, identifier: I) -> Bool {
  @keys.find(key) is some(record)
    and @identifiers.find(identifier) is some(slot)
    and @clustering.links.carries(record, slot)
}

pub spec fn Collection.carrier_count(self, identifier: I) -> Int {
  if @identifiers.find(identifier) is some(slot) {
    @clustering.links.carrier_count(slot)
  } else {
    0
  }
}

// What `cluster_of` returns.
pub spec fn Collection.number(self, key: K) -> Int? {
  @clustering.partition.number(try @keys.find(key))
}

pub spec fn Collection.is_older(self, a: K, b: K) -> Bool {
  @keys.find(a) is some(first)
    and @keys.find(b) is some(second)
    and @clustering.partition.is_older(first, second)
}

pub spec fn Collection.keeps_ages(self, before: Collection<K, I>) -> Bool {
  every a: K {
    every b: K {
      if before.is_older(a, b) and @has(a) and @has(b) { @is_older(a, b) }
    }
  }
}

pub spec fn Collection.keeps_ignored(self, before: Collection<K, I>) -> Bool {
  every identifier: I { @is_ignored(identifier) == before.is_ignored(identifier) }
}

pub spec fn Collection.is_oldest_first(self, records: [K]) -> Bool {
  every j in 0..records.size {
    every i in 0..j { @is_older(records[i], records[j]) }
  }
}

// These are all of a cluster's records, oldest first.
pub spec fn Collection.lists(self, cluster: Int, records: [K]) -> Bool {
  records.size > 0
    and (every key: K { records.has(key) == (@number(key) == cluster) })
    and @is_oldest_first(records)
}

// The record is there, with these identifiers and no others.
pub spec fn Collection.stores(self, key: K, identifiers: [I]) -> Bool {
  @has(key) and every identifier: I { @carries(key, identifier) == identifiers.has(identifier) }
}

pub spec fn Collection.ignores_just(self, identifiers: [I]) -> Bool {
  every identifier: I { @is_ignored(identifier) == identifiers.has(identifier) }
}

// It has the snapshot's limit and ignored identifiers, and just its records, with their
// identifiers, in its order of age.
pub spec fn Collection.holds(self, snapshot: Snapshot<K, I>) -> Bool {
  @limit() == snapshot.limit
    and @ignores_just(snapshot.ignored)
    and (every key: K {
      @has(key) == any record in snapshot.records { record.key == key }
    })
    and (every record in snapshot.records { @stores(record.key, record.identifiers) })
    and every j in 0..snapshot.records.size {
      every i in 0..j { @is_older(snapshot.records[i].key, snapshot.records[j].key) }
    }
}

// It has the snapshot's numbers too.
pub spec fn Collection.is_saved_as(self, snapshot: Snapshot<K, I>) -> Bool {
  @holds(snapshot)
    and @clustering.partition.highest == snapshot.highest
    and every record in snapshot.records { @number(record.key) == record.cluster }
}

// No record but this one has come, gone, or had its identifiers changed.
pub spec fn Collection.keeps_others(self, before: Collection<K, I>, key: K) -> Bool {
  every other: K {
    if other != key {
      @has(other) == before.has(other) and every identifier: I {
        @carries(other, identifier) == before.carries(other, identifier)
      }
    }
  }
}

// No record has come, gone, or had its identifiers changed, and no identifier but this one has
// begun or ceased to be ignored.
pub spec fn Collection.keeps_all_but_ignoring(
  self,
  before: Collection<K, I>,
  identifier: I,
) -> Bool {
  (every key: K {
    @has(key) == before.has(key)
      and every other: I { @carries(key, other) == before.carries(key, other) }
  })
    and every other: I {
      other == identifier or @is_ignored(other) == before.is_ignored(other)
    }
}

// The changes say just what has happened since `before`. core/reports.stet says what that means, in
// terms of the records' slots.
pub spec fn Collection.reports(self, made: Changes<K>, before: Collection<K, I>) -> Bool {
  (every number: Int {
    made.retired.has(number) == (@is_retired(number) and not before.is_retired(number))
  })
    and @keeps_slots(before)
    and any by_slot: Changes<Slot> {
      @has_keys(made, by_slot)
        and is_true_report(by_slot, before.clustering.partition, @clustering.partition)
        and retires_real_clusters(by_slot, before.clustering.partition)
    }
}

// The lists say just what has happened to the snapshot's numbers, as those of any change do.
pub spec fn Restored.reports(self, snapshot: Snapshot<K, I>) -> Bool {
  any by_slot: Changes<Slot> { @reports_by_slot(by_slot, snapshot) }
}

spec fn Restored.reports_by_slot(self, by_slot: Changes<Slot>, snapshot: Snapshot<K, I>) -> Bool {
  (every at, record in snapshot.records { @collection.keys.find(record.key) == at })
    and @collection.has_keys(@changes(), by_slot)
    and is_restored(
      by_slot,
      snapshot.records.map(record => record.cluster),
      snapshot.highest,
      @collection.clustering.partition,
    )
}

pub spec fn Restored.changes(self) -> Changes<K> {
  Changes { cluster: no_cluster, splits: @splits, merges: @merges, retired: @retired }
}

// A slot that's used both before and after is the same record's.
spec fn Collection.keeps_slots(self, before: Collection<K, I>) -> Bool {
  @keys.extends(before.keys) or before.keys.extends(@keys)
}

spec fn Collection.has_keys(self, by_key: Changes<K>, by_slot: Changes<Slot>) -> Bool {
  changes.are_alike(by_slot, by_key, (record, key) => @keys.find(key) == record)
}

// Both records carry the identifier, and it's neither a placeholder nor ignored.
pub spec fn Collection.links(self, a: K, identifier: I, b: K) -> Bool {
  @carries(a, identifier)
    and @carries(b, identifier)
    and @carrier_count(identifier) <= @limit()
    and not @is_ignored(identifier)
}

// A chain of any length.
pub spec data Chain<K, I> { links: List<Link<K, I>> }

// Each link starts where the one before it ended, and is an identifier that both of its records
// carry and that's neither a placeholder nor ignored.
pub spec fn Collection.is_chain(self, chain: [Link<K, I>], from: K, to: K) -> Bool {
  (if chain.size == 0 {
    from == to
  } else {
    chain[0].from == from and chain[chain.size - 1].to == to
  })
    and (every at in 1..chain.size { chain[at - 1].to == chain[at].from })
    and every link in chain { @links(link.from, link.identifier, link.to) }
}

fn Collection.saved(self, record: Slot) -> Record<K, I> {
  claim @keys.find(result.key) == record and @number(result.key) == result.cluster
  claim @stores(result.key, result.identifiers)

  Record {
    key: copy @keys.value(record),
    identifiers: @clustering.links.carried[record].map(slot => copy @identifiers.value(slot)),
    cluster: @clustering.partition.cluster_of(record),
  }
}

fn Collection.oldest_first(self, records: Set<Slot>) -> List<K> {
  claim every key: K {
    result.has(key) == (@keys.find(key) is some(record) and records.has(record))
  }

  claim @is_oldest_first(result) and result.size == records.size

  @clustering.partition.oldest_first(records.keys()).map(record => copy @keys.value(record))
}

fn slots_for<I: Key + Copy + Owned>(edit known: Slots<I>, identifiers: [I]) -> Set<Slot> {
  claim every identifier: I {
    identifiers.has(identifier) == (known.find(identifier) is some(slot) and result.has(slot))
  }

  claim every slot in result { known.is_used(slot) }
  claim known.extends(old known)

  var slots = Set<Slot>()
  for at, identifier in identifiers {
    invariant every other: I {
      identifiers[..at].has(other) == (known.find(other) is some(slot) and slots.has(slot))
    }

    slots.add(known.find_or_add(identifier))
  }

  slots
}

fn ignore_all(edit links: Links, identifiers: Set<Slot>) {
  proved require every slot: Slot { not links.ignored.has(slot) }
  claim links.limit == old links.limit and identical(links.carried, old links.carried)
  claim every slot: Slot { links.ignored.has(slot) == identifiers.has(slot) }

  for identifier in identifiers { _ = links.set_ignored(identifier, true) }
}

fn forget_unused<I: Key + Copy + Owned>(edit known: Slots<I>, links: Links, identifiers: [Slot]) {
  claim (old known).extends(known)
  claim every slot: Slot {
    if (old known).is_used(slot) and (links.carrier_count(slot) > 0 or links.ignored.has(slot)) {
      known.is_used(slot)
    }
  }

  for identifier in identifiers {
    if links.carriers[identifier].records.is_empty() and not links.ignored.has(identifier) {
      known.release(identifier)
    }
  }
}

fn Collection.no_changes(self) -> Changes<K> {
  claim result.cluster == no_cluster and result.is_empty() and @reports(result, self)

  by_key = Changes<K> { cluster: no_cluster }
  spec by_slot = Changes<Slot> { cluster: no_cluster }
  proof reports.is_reported(
    by_slot, @clustering.partition, @clustering.partition, @clustering.partition,
  )
  proof @is_reported(by_key, by_slot, self)
  by_key
}

fn Collection.with_keys(self, by_slot: Changes<Slot>) -> Changes<K> {
  claim @has_keys(result, by_slot)

  changes.with_keys(by_slot, record => copy @keys.value(record))
}
