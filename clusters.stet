// A collection that clusters the records that share any identifier, and splits the clusters again
// when records change. An identifier that's too common to mean anything links nothing.

pub module

import ./core/chains
import ./core/changes
import ./core/clustering { Clustering }
import ./core/links
import ./core/slots { Slot, Slots }

// The most records that an identifier can be on and still link them.
pub type Limit = links.Limit

pub type Changes<K> = changes.Changes<K>
pub type Split<K> = changes.Split<K>
pub type Merge<K> = changes.Merge<K>
pub type Group<K> = changes.Group<K>
pub type Link<K, I> = chains.Link<K, I>

pub type Problem = duplicate_record | unknown_record

Problem is Shown {
  fn text(self) -> Text {
    match self {
      :duplicate_record => "the collection already has a record with that key"
      :unknown_record => "the collection has no record with that key"
    }
  }
}

// K is the type of the key that you know a record by, and I is the type of an identifier.
// Identifiers are compared with ==, so make I a variant if a barcode mustn't match a part number.
pub type Collection<K: Key + Copy + Owned, I: Key + Copy + Owned> {
  keys: Slots<K>,
  identifiers: Slots<I>,
  clustering: Clustering,
}
  // A number that falls out of use is retired, and stays retired.
  claim every pub method {
    every number: Int {
      if (old self).is_retired(number) { @is_retired(number) }
    }
  }
  claim every pub method {
    every number: Int {
      if (old self).size_of(number) is not none and @size_of(number) is none { @is_retired(number) }
    }
  }

// An identifier on more than `limit` records is a placeholder, and links nothing.
pub fn Collection.new(limit: Limit) -> Collection<K, I> {
  Collection { keys: Slots.new(), identifiers: Slots.new(), clustering: Clustering.new(limit) }
}

// Adds a record. That can split clusters too, if it takes an identifier over the limit.
pub fn Collection.insert(edit self, key: K, identifiers: [I]) -> Changes<K> fails Problem {
  claim fails == (old self).has(key)
  claim if fails { identical(self, old self) }

  if @has(key) { fail :duplicate_record }

  record = @keys.find_or_add(key)
  carried = @slots_for(identifiers)
  changed = @clustering.insert(record, carried)
  @with_keys(changed)
}

// Replaces all of a record's identifiers, as one change. The record keeps its age.
pub fn Collection.update(edit self, key: K, identifiers: [I]) -> Changes<K> fails Problem {
  claim succeeds == (old self).has(key)
  claim if fails { identical(self, old self) }

  record = @keys.find(key) else fail :unknown_record

  before = @clustering.links.carried[record].keys()
  carried = @slots_for(identifiers)
  changed = @clustering.update(record, carried)
  @forget_unused(before)
  @with_keys(changed)
}

// Removes a record. That can merge clusters too, if it brings an identifier back to the limit.
pub fn Collection.remove(edit self, key: K) -> Changes<K> fails Problem {
  claim succeeds == (old self).has(key)
  claim if fails { identical(self, old self) }

  record = @keys.find(key) else fail :unknown_record

  before = @clustering.links.carried[record].keys()
  changed = @clustering.remove(record)
  @forget_unused(before)
  @keys.release(record)
  @with_keys(changed)
}

// Returns a shortest chain of links from one record to another, or none if they're in different
// clusters. The chain from a record to itself is empty.
pub fn Collection.explain(self, from: K, to: K) -> List<Link<K, I>>? fails Problem {
  claim succeeds == (@has(from) and @has(to))
  claim if succeeds { (result is none) == (@cluster_of(from) != @cluster_of(to)) }
  claim if succeeds and result is some(found) { @is_chain(found, from, to) }

  start = @keys.find(from) else fail :unknown_record
  end = @keys.find(to) else fail :unknown_record
  if @cluster_of(from) != @cluster_of(to) { return none }

  chain = chains.shortest(@clustering.links, start, end) else panic("a cluster is connected")
  chain.map(link => Link {
    from: copy @keys.value(link.from),
    identifier: copy @identifiers.value(link.identifier),
    to: copy @keys.value(link.to),
  })
}

pub fn Collection.record_count(self) -> Size { @keys.size() }

pub fn Collection.has(self, key: K) -> Bool { @keys.find(key) is not none }

// Returns the number of a record's cluster. A record that's linked to no other is a cluster too.
pub fn Collection.cluster_of(self, key: K) -> Int? {
  claim if result is some(number) { @size_of(number) is not none and not @is_retired(number) }

  @clustering.partition.cluster_of(try @keys.find(key))
}

// Returns a record's identifiers in the order that they were given, without repeats.
pub fn Collection.identifiers_of(self, key: K) -> List<I>? {
  carried = @clustering.links.carried[try @keys.find(key)]
  carried.map(identifier => copy @identifiers.value(identifier))
}

pub fn Collection.cluster_count(self) -> Size { @clustering.partition.members.size }

// Returns the number of every cluster, in order.
pub fn Collection.cluster_numbers(self) -> List<Int> {
  @clustering.partition.members.keys().sorted()
}

// Returns a cluster's records, oldest first, or none if no cluster has that number now.
pub fn Collection.members(self, cluster: Int) -> List<K>? {
  @oldest_first(try @clustering.partition.members.get(cluster))
}

// Counts a cluster's records without listing them.
pub fn Collection.size_of(self, cluster: Int) -> Size? {
  @clustering.partition.members.get(cluster)?.size
}

// Whether a cluster once had this number, and no longer does.
pub fn Collection.is_retired(self, cluster: Int) -> Bool {
  claim if result { @size_of(cluster) is none }

  @clustering.partition.is_retired(cluster)
}

// Returns the records that carry an identifier, oldest first, even if it's a placeholder.
pub fn Collection.carriers(self, identifier: I) -> List<K> {
  slot = @identifiers.find(identifier) else return []
  @oldest_first(@clustering.links.carriers[slot])
}

// Whether more records carry an identifier than the limit.
pub fn Collection.is_placeholder(self, identifier: I) -> Bool {
  @identifiers.find(identifier) is some(slot) and @clustering.links.is_placeholder(slot)
}

// Returns every placeholder, in no particular order. It looks at each identifier.
pub fn Collection.placeholders(self) -> List<I> {
  var found = List<I>()
  for slot in 0..@clustering.links.carriers.size {
    if @clustering.links.is_placeholder(slot) { found.push(@identifiers.value(slot)) }
  }

  found
}

// Each link starts where the one before it ended, and is an identifier that both of its records
// carry and that isn't a placeholder.
pub spec fn Collection.is_chain(self, chain: [Link<K, I>], from: K, to: K) -> Bool {
  (if chain.size == 0 {
    from == to
  } else {
    chain[0].from == from and chain[chain.size - 1].to == to
  })
    and (every at in 1..chain.size { chain[at - 1].to == chain[at].from })
    and every link in chain {
      @keys.find(link.from) is some(a)
        and @keys.find(link.to) is some(b)
        and @identifiers.find(link.identifier) is some(shared)
        and @clustering.links.connects(a, shared, b)
    }
}

fn Collection.oldest_first(self, records: Set<Slot>) -> List<K> {
  @clustering.partition.oldest_first(records.keys()).map(record => copy @keys.value(record))
}

fn Collection.slots_for(edit self, identifiers: [I]) -> Set<Slot> {
  var slots = Set<Slot>()
  for identifier in identifiers { slots.add(@identifiers.find_or_add(identifier)) }
  slots
}

fn Collection.forget_unused(edit self, identifiers: [Slot]) {
  for identifier in identifiers {
    if @clustering.links.carriers[identifier].is_empty() { @identifiers.release(identifier) }
  }
}

fn Collection.with_keys(self, changed: Changes<Slot>) -> Changes<K> {
  changes.with_keys(changed, record => copy @keys.value(record))
}
