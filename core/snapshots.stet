// A collection as plain data, which its user can read, alter, build and store.

import ./links { Limit }
import ./slots { Slots }

// A record with no cluster number joins the cluster that it's linked to, or gets a new one.
pub data Record<K, I> { key: K, identifiers: List<I>, cluster: Int? = none }

pub data Snapshot<K, I> {
  limit: Limit,
  // The highest cluster number that has ever been given out, or 0.
  highest: Int,
  // Oldest first.
  records: List<Record<K, I>>,
  // In the order that they were ignored. The default lets a snapshot that was stored without this
  // field be read.
  ignored: List<I> = [],
}

// The most that a snapshot's highest can be. An Int has over eight times as many numbers above it.
pub const max_highest = 1_000_000_000_000_000_000

// Why a snapshot can't be restored. `at` is the position in `records` of the first one at fault.
pub type Refusal =
  | negative_highest
  | too_few_numbers_left
  | duplicate_key(at: Size)
  | number_below_one(at: Size)
  | number_above_highest(at: Size)

pub Refusal is Shown {
  fn text(self) -> Text {
    match self {
      :negative_highest => "the snapshot's highest number is negative"
      :too_few_numbers_left => "the snapshot's highest number is above {max_highest.with_commas()}"
      :duplicate_key(at) => "the snapshot's records[{at}] has the key of an earlier record"
      :number_below_one(at) => "the snapshot's records[{at}] has a number below 1"
      :number_above_highest(at) => "the snapshot's records[{at}] has a number above the highest"
    }
  }
}

// The number had been given out, and no record has it.
pub spec fn Snapshot.has_retired(self, number: Int) -> Bool {
  1 <= number <= @highest and every record in @records { record.cluster != number }
}

pub spec fn Snapshot.is_valid<K: Equal, I>(self) -> Bool {
  0 <= @highest <= max_highest and @is_valid_before(@records.size)
}

// None of the records before this position is at fault.
pub spec fn Snapshot.is_valid_before<K: Equal, I>(self, end: Int) -> Bool {
  every at, record in @records {
    if at < end {
      not @repeats_key(at)
        and if record.cluster is some(number) { 1 <= number <= @highest } else { true }
    }
  }
}

pub spec fn Snapshot.repeats_key<K: Equal, I>(self, at: Int) -> Bool {
  0 <= at < @records.size and any earlier in 0..at { @records[earlier].key == @records[at].key }
}

// The snapshot has this fault, and if it's in a record, no earlier record has one.
pub spec fn Snapshot.has_fault<K: Equal, I>(self, refusal: Refusal) -> Bool {
  match refusal {
    :negative_highest => @highest < 0
    :too_few_numbers_left => @highest > max_highest
    :duplicate_key(at) => @is_valid_before(at) and @repeats_key(at)
    :number_below_one(at) => @is_valid_before(at)
      and at < @records.size
      and @records[at].cluster is some(number)
      and number < 1
    :number_above_highest(at) => @is_valid_before(at)
      and at < @records.size
      and @records[at].cluster is some(number)
      and number > @highest
  }
}

// Checks a snapshot, and returns its keys. Each one's slot is its record's position.
pub fn checked_keys<K: Key + Copy + Owned, I>(snapshot: Snapshot<K, I>) -> Slots<K> fails Refusal {
  claim succeeds == snapshot.is_valid()
  claim if fails refusal { snapshot.has_fault(refusal) }
  claim if succeeds {
    result.is_packed(snapshot.records.size)
      and every at, record in snapshot.records { result.find(record.key) == at }
  }

  if snapshot.highest < 0 { fail :negative_highest }
  if snapshot.highest > max_highest { fail :too_few_numbers_left }

  var keys = Slots<K>.new()
  for at, record in snapshot.records {
    invariant snapshot.is_valid_before(at) and keys.is_packed(at)
    invariant every done in 0..at { keys.find(snapshot.records[done].key) == done }

    prove if keys.find(record.key) is some(slot) {
      slot < at and snapshot.records[slot].key == record.key
    }

    if keys.find_or_add(record.key) != at { fail :duplicate_key(at) }
    number = record.cluster else continue
    if number < 1 { fail :number_below_one(at) }
    if number > snapshot.highest { fail :number_above_highest(at) }
  }

  keys
}
