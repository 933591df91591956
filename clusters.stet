// A collection that clusters the records that share any identifier, and splits the clusters again
// when records change. An identifier that's too common to mean anything links nothing.

pub module

import ./core/changes
import ./core/clustering { Clustering }
import ./core/links
import ./core/slots { Slot, Slots }

// The most records that an identifier can be on and still link them.
pub type Limit = links.Limit

pub type Changes<K> = changes.Changes<K>
pub type Split<K> = changes.Split<K>
pub type Merge<K> = changes.Merge<K>
pub type Group<K> = changes.Group<K>

pub type Problem = duplicate_record | unknown_record

Problem is Shown {
  fn text(self) -> Text {
    match self {
      :duplicate_record => "the collection already has a record with that key"
      :unknown_record => "the collection has no record with that key"
    }
  }
}

// K is the type of the key that you know a record by, and I is the type of an identifier.
// Identifiers are compared with ==, so make I a variant if a barcode mustn't match a part number.
pub type Collection<K: Key + Copy + Owned, I: Key + Copy + Owned> {
  keys: Slots<K>,
  identifiers: Slots<I>,
  clustering: Clustering,
}

// An identifier on more than `limit` records is a placeholder, and links nothing.
pub fn Collection.new(limit: Limit) -> Collection<K, I> {
  Collection { keys: Slots.new(), identifiers: Slots.new(), clustering: Clustering.new(limit) }
}

// Adds a record. That can split clusters too, if it takes an identifier over the limit.
pub fn Collection.insert(edit self, key: read K, identifiers: [I]) -> Changes<K> fails Problem {
  if @has(key) { fail :duplicate_record }

  record = @keys.find_or_add(key)
  carried = @slots_for(identifiers)
  changed = @clustering.insert(record, carried)
  @with_keys(changed)
}

// Replaces all of a record's identifiers, as one change. The record keeps its age.
pub fn Collection.update(edit self, key: read K, identifiers: [I]) -> Changes<K> fails Problem {
  record = @keys.find(key) else fail :unknown_record

  before = @clustering.links.carried[record].keys()
  carried = @slots_for(identifiers)
  changed = @clustering.update(record, carried)
  @forget_unused(before)
  @with_keys(changed)
}

// Removes a record. That can merge clusters too, if it brings an identifier back to the limit.
pub fn Collection.remove(edit self, key: read K) -> Changes<K> fails Problem {
  record = @keys.find(key) else fail :unknown_record

  before = @clustering.links.carried[record].keys()
  changed = @clustering.remove(record)
  @forget_unused(before)
  @keys.release(record)
  @with_keys(changed)
}

pub fn Collection.has(self, key: read K) -> Bool { @keys.find(key) is not none }

// Returns the number of a record's cluster. A record that's linked to no other is a cluster too.
pub fn Collection.cluster_of(self, key: read K) -> Int? {
  @clustering.partition.cluster_of(try @keys.find(key))
}

fn Collection.slots_for(edit self, identifiers: [I]) -> Set<Slot> {
  var slots = Set<Slot>()
  for identifier in identifiers { slots.add(@identifiers.find_or_add(identifier)) }
  slots
}

fn Collection.forget_unused(edit self, identifiers: [Slot]) {
  for identifier in identifiers {
    if @clustering.links.carriers[identifier].is_empty() { @identifiers.release(identifier) }
  }
}

fn Collection.with_keys(self, changed: Changes<Slot>) -> Changes<K> {
  changes.with_keys(changed, record => copy @keys.value(record))
}
