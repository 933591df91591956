// Which cluster each record is in. This is the only module that gives out cluster numbers or
// retires them. It knows nothing of identifiers.

import ./slots { Slot }

// A record with a lower serial is older.
pub data Place { cluster: Int, serial: Int }

pub type Partition {
  pub readonly places: List<Place?> = [],
  pub readonly members: Map<Int, Set<Slot>> = Map(),
  pub readonly last_number: Int = 0,
  last_serial: Int = 0,
}
  // A number that's in use has been given out, so it's retired as soon as it falls out of use.
  claim @last_number >= 0
  claim every cluster, _ in @members { 1 <= cluster <= @last_number }
  // A record is always in a cluster that's in use, and that lists it.
  claim every record, place in @places {
    if place is some(at) {
      @members.has(at.cluster) and @members[at.cluster].has(record)
    }
  }
  claim every method { retires_for_good(old self, self) }

// Each number that had been retired still is.
pub spec fn retires_for_good(before: Partition, after: Partition) -> Bool {
  before.last_number <= after.last_number and every cluster, _ in after.members {
    before.members.has(cluster) or cluster > before.last_number
  }
}

pub fn Partition.new() -> Partition { Partition {} }

pub fn Partition.has(self, record: Slot) -> Bool { @places.get(record) is some(some(_)) }

pub fn Partition.is_in(self, record: Slot, cluster: Int) -> Bool {
  @places.get(record) is some(some(place)) and place.cluster == cluster
}

fn Partition.place(self, record: Slot) -> Place {
  @places[record] else panic("the record is in no cluster")
}

pub fn Partition.cluster_of(self, record: Slot) -> Int { @place(record).cluster }

pub fn Partition.serial_of(self, record: Slot) -> Int { @place(record).serial }

pub fn Partition.is_retired(self, cluster: Int) -> Bool {
  1 <= cluster <= @last_number and not @members.has(cluster)
}

pub fn Partition.oldest_first(self, take records: List<Slot>) -> List<Slot> {
  claim is_permutation(result, old records)
  claim every j in 0..result.size {
    every i in 0..j { @serial_of(result[i]) <= @serial_of(result[j]) }
  }

  records.sort_by_int(record => @serial_of(record))
  records
}

// Adds a new record to a cluster, or else to one of its own, and returns that cluster's number.
pub fn Partition.add(edit self, record: Slot, cluster: Int?) -> Int {
  require not @has(record)

  number = cluster else @open()
  @members[number].add(record)
  @last_serial += 1
  @places.grow_to(record + 1, none)
  @places[record] = Place { cluster: number, serial: @last_serial }
  number
}

// Removes a record, and retires its cluster if that leaves it empty.
pub fn Partition.remove(edit self, record: Slot) {
  cluster = @cluster_of(record)
  @places[record] = none
  @members[cluster].swap_remove(record)
  if @members[cluster].is_empty() { @members.swap_remove(cluster) }
}

// Moves some of a cluster's records to a new cluster, and returns its number.
pub fn Partition.split_off(edit self, records: [Slot]) -> Int {
  number = @open()
  for record in records { @move(record, number) }
  number
}

// Moves all of a cluster's records to another, and retires it. Returns them, oldest first.
pub fn Partition.absorb(edit self, cluster: Int, into: Int) -> List<Slot> {
  require cluster != into

  records = @oldest_first(@members[cluster].keys())
  for record in records { @move(record, into) }
  records
}

fn Partition.move(edit self, record: Slot, cluster: Int) {
  serial = @serial_of(record)
  @remove(record)
  @members[cluster].add(record)
  @places[record] = Place { cluster, serial }
}

fn Partition.open(edit self) -> Int {
  @last_number += 1
  @members[@last_number] = Set()
  @last_number
}
