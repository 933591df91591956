// Which cluster each record is in. This is the only module that gives out cluster numbers or
// retires them. It knows nothing of identifiers.

import ./roster { Roster }
import ./slots { Slot }

// A record with a lower serial is older.
pub data Place { cluster: Int, serial: Int }

pub type Partition {
  pub readonly places: List<Place?> = [],
  pub readonly members: Map<Int, Roster> = Map(),
  // The highest cluster number that has ever been given out.
  pub readonly highest: Int = 0,
  pub readonly last_serial: Int = 0,
}
  // A number that's in use has been given out, so it's retired as soon as it falls out of use.
  claim @highest >= 0
  claim every cluster, _ in @members { 1 <= cluster <= @highest }
  // A record is always in a cluster that's in use, and that lists it.
  claim every record, place in @places {
    if place is some(at) {
      @members.has(at.cluster) and @members[at.cluster].records.has(record)
    }
  }
  // A cluster is never empty, and only lists its own records.
  claim every cluster, roster in @members {
    roster.records.size > 0
      and every record in roster.records { number_in(@places, record) == cluster }
  }
  // No two records are the same age.
  claim every record: Slot {
    if serial_in(@places, record) is some(serial) { serial <= @last_serial }
  }
  claim every a: Slot {
    every b: Slot {
      if a != b and serial_in(@places, a) is not none {
        serial_in(@places, a) != serial_in(@places, b)
      }
    }
  }
  claim every method { retires_for_good(old self, self) }

spec fn number_in(places: [Place?], record: Slot) -> Int? {
  if places.get(record) is some(some(place)) { place.cluster } else { none }
}

spec fn serial_in(places: [Place?], record: Slot) -> Int? {
  if places.get(record) is some(some(place)) { place.serial } else { none }
}

// A record's cluster, or none if it isn't here.
pub spec fn Partition.number(self, record: Slot) -> Int? { number_in(@places, record) }

pub spec fn Partition.serial(self, record: Slot) -> Int? { serial_in(@places, record) }

pub spec fn Partition.size(self, cluster: Int) -> Int {
  if @members.get(cluster) is some(roster) { roster.records.size } else { 0 }
}

pub spec fn Partition.is_older(self, a: Slot, b: Slot) -> Bool {
  @serial(a) is some(first) and @serial(b) is some(second) and first < second
}

// The serial of a cluster's oldest record.
pub spec fn Partition.first_serial(self, cluster: Int) -> Int {
  opaque

  claim every record: Slot {
    if @number(record) == cluster and @serial(record) is some(serial) { result <= serial }
  }

  claim if @members.has(cluster) {
    any record: Slot { @number(record) == cluster and @serial(record) == result }
  }

  roster = @members.get(cluster) else return 0
  roster.records.keys().map(record => @serial(record) else 0).min() else 0
}

// Cluster a has the better right to keep its number: it's larger, or it ties and has the oldest
// record.
pub spec fn Partition.outranks(self, a: Int, b: Int) -> Bool {
  @size(a) > @size(b) or (@size(a) == @size(b) and @first_serial(a) < @first_serial(b))
}

// The cluster has the same records as before, and they're the same age.
pub spec fn Partition.keeps_cluster(self, before: Partition, cluster: Int) -> Bool {
  every record: Slot {
    (@number(record) == cluster) == (before.number(record) == cluster)
      and (@number(record) != cluster or @serial(record) == before.serial(record))
  }
}

pub proof fn Partition.same_rank(self, before: Partition, cluster: Int) {
  claim if @keeps_cluster(before, cluster) and before.members.has(cluster) {
    @members.has(cluster)
      and @size(cluster) == before.size(cluster)
      and @first_serial(cluster) == before.first_serial(cluster)
  }

  if @keeps_cluster(before, cluster) and before.members.has(cluster) {
    @list_size(cluster, before.members[cluster].records.keys())
  }
}

pub proof fn Partition.list_size(self, cluster: Int, records: [Slot]) {
  require records.size > 0, records.all_distinct(record => record)
  require every record: Slot { records.has(record) == (@number(record) == cluster) }
  claim @members.has(cluster) and @size(cluster) == records.size

  pigeonhole(records, record => record, @members[cluster].records.keys())
  pigeonhole(@members[cluster].records.keys(), record => record, records)
}

// The same records are here, and are the same age.
pub spec fn Partition.keeps_records(self, before: Partition) -> Bool {
  every record: Slot {
    @has(record) == before.has(record) and @serial(record) == before.serial(record)
  }
}

// No record but this one has come, gone, or changed its age.
pub spec fn Partition.keeps_records_except(self, before: Partition, record: Slot) -> Bool {
  every other: Slot { other == record or @serial(other) == before.serial(other) }
}

// Each record that was here is where it was, and is the same age.
pub spec fn Partition.extends(self, before: Partition) -> Bool {
  every record: Slot {
    if before.has(record) {
      @number(record) == before.number(record) and @serial(record) == before.serial(record)
    }
  }
}

pub spec fn Partition.is_youngest(self, record: Slot) -> Bool {
  every other: Slot {
    if other != record and @has(other) { @is_older(other, record) }
  }
}

// Every record but this one is where it was, and is the same age.
pub spec fn Partition.keeps_others(self, before: Partition, record: Slot) -> Bool {
  every other: Slot {
    if other != record {
      @number(other) == before.number(other) and @serial(other) == before.serial(other)
    }
  }
}

// The record is now in cluster `number`, which is the one that was asked for, or else a new one.
pub spec fn Partition.has_put(
  self,
  before: Partition,
  record: Slot,
  asked: Int?,
  number: Int,
) -> Bool {
  @number(record) == number
    and @keeps_others(before, record)
    and if asked is some(cluster) {
      number == cluster and before.members.has(number) and @highest == before.highest
    } else {
      number == before.highest + 1 and @highest == number
    }
}

// These are all of a cluster's records, oldest first.
pub spec fn Partition.lists(self, cluster: Int, records: [Slot]) -> Bool {
  records.size > 0
    and (every record: Slot { records.has(record) == (@number(record) == cluster) })
    and @is_oldest_first(records)
}

pub spec fn Partition.is_oldest_first(self, records: [Slot]) -> Bool {
  every j in 0..records.size {
    every i in 0..j { @is_older(records[i], records[j]) }
  }
}

// It has just the records that have numbers, and a record's position is its slot and its serial.
pub spec fn Partition.is_numbered(self, numbers: [Int?], highest: Int) -> Bool {
  @highest == highest and every record: Slot {
    @number(record) == (if record < numbers.size { numbers[record] } else { none })
      and (not @has(record) or @serial(record) == record)
  }
}

// Each number that had been retired still is.
pub spec fn retires_for_good(before: Partition, after: Partition) -> Bool {
  before.highest <= after.highest and every cluster, _ in after.members {
    before.members.has(cluster) or cluster > before.highest
  }
}

pub fn Partition.new() -> Partition {
  claim result.highest == 0
  claim every record: Slot { not result.has(record) }

  Partition {}
}

// Puts each record in the cluster with its number, and leaves out those that have none. A record's
// position is both its slot and its serial.
internal fn Partition.restore(numbers: [Int?], highest: Int) -> Partition {
  proved require highest >= 0 and every number in numbers {
    if number is some(cluster) { 1 <= cluster <= highest }
  }

  claim result.is_numbered(numbers, highest) and result.last_serial == numbers.size

  var places = List<Place?>(), members = Map<Int, Roster>()
  for record, number in numbers {
    invariant places.size == record and every done in 0..record {
      if numbers[done] is some(cluster) {
        places[done] == Place { cluster, serial: done }
          and members.has(cluster)
          and members[cluster].records.has(done)
      } else {
        places[done] is none
      }
    }

    invariant every cluster, roster in members {
      1 <= cluster <= highest
        and roster.records.size > 0
        and every done in roster.records { done < record and numbers[done] == cluster }
    }

    places.push(number.map(cluster => Place { cluster, serial: record }))
    if number is some(cluster) { members.get_or_insert(cluster, Roster.new()).add(record) }
  }

  Partition { places, members, highest, last_serial: numbers.size }
}

pub fn Partition.has(self, record: Slot) -> Bool { @places.get(record) is some(some(_)) }

pub fn Partition.is_in(self, record: Slot, cluster: Int) -> Bool {
  @places.get(record) is some(some(place)) and place.cluster == cluster
}

fn Partition.place(self, record: Slot) -> Place {
  @places[record] else panic("the record is in no cluster")
}

pub fn Partition.cluster_of(self, record: Slot) -> Int {
  claim @number(record) == result

  @place(record).cluster
}

pub fn Partition.serial_of(self, record: Slot) -> Int {
  claim @serial(record) == result

  @place(record).serial
}

pub fn Partition.is_retired(self, cluster: Int) -> Bool {
  1 <= cluster <= @highest and not @members.has(cluster)
}

pub fn Partition.oldest_first(self, take records: List<Slot>) -> List<Slot> {
  claim is_permutation(result, old records)
  claim every j in 0..result.size {
    every i in 0..j { not @is_older(result[j], result[i]) }
  }

  claim if (old records).all_distinct(record => record)
      and every record in old records { @has(record) } {
    @is_oldest_first(result)
  }

  records.sort_by_int(record => @serial_of(record))
  records
}

// Adds a new record to a cluster, or else to one of its own, and returns that cluster's number.
pub fn Partition.add(edit self, record: Slot, cluster: Int?) -> Int {
  require not @has(record)
  claim @has_put(old self, record, cluster, result)
  claim @is_youngest(record)

  @last_serial += 1
  @put(record, cluster, @last_serial)
}

// Removes a record, and retires its cluster if that leaves it empty.
pub fn Partition.remove(edit self, record: Slot) {
  claim not @has(record) and @keeps_others(old self, record) and @highest == old @highest
  claim every cluster: Int {
    @size(cluster)
      == (old self).size(cluster) - if (old self).number(record) == cluster { 1 } else { 0 }
  }

  cluster = @cluster_of(record)
  @places[record] = none
  @members[cluster].remove(record)
  if @members[cluster].records.is_empty() { @members.swap_remove(cluster) }
}

// Moves some of a cluster's records to a new cluster, and returns its number.
pub fn Partition.split_off(edit self, records: [Slot]) -> Int {
  claim result == old @highest + 1 and @highest == result
  claim @keeps_records(old self)
  claim every record: Slot {
    @number(record) == if records.has(record) { result } else { (old self).number(record) }
  }

  claim every cluster: Int {
    if records.all_distinct(record => record)
        and every record in records { (old self).number(record) == cluster } {
      @size(cluster) == (old self).size(cluster) - records.size
    }
  }

  number = @move(records[0], none)
  for at in 1..records.size {
    invariant every record: Slot {
      @number(record) == if records[..at].has(record) { number } else { (old self).number(record) }
    }

    _ = @move(records[at], number)
  }

  number
}

// Moves all of a cluster's records to another, and retires it. Returns them, oldest first.
pub fn Partition.absorb(edit self, cluster: Int, into: Int) -> List<Slot> {
  require cluster != into
  claim (old self).lists(cluster, result)
  claim @keeps_records(old self) and @highest == old @highest
  claim every record: Slot {
    @number(record)
      == if (old self).number(record) == cluster { into } else { (old self).number(record) }
  }

  records = @oldest_first(@members[cluster].records.keys())
  for at, record in records {
    invariant @keeps_records(old self) and @highest == old @highest
    invariant every other: Slot {
      @number(other) == if records[..at].has(other) { into } else { (old self).number(other) }
    }

    _ = @move(record, into)
  }

  records
}

fn Partition.move(edit self, record: Slot, cluster: Int?) -> Int {
  claim @has_put(old self, record, cluster, result) and @keeps_records(old self)
  claim every other: Int {
    if other != result {
      @size(other)
        == (old self).size(other) - if (old self).number(record) == other { 1 } else { 0 }
    }
  }

  serial = @serial_of(record)
  @remove(record)
  @put(record, cluster, serial)
}

// Puts a record in a cluster, or else in a new one, and returns that cluster's number.
internal fn Partition.put(edit self, record: Slot, cluster: Int?, serial: Int) -> Int {
  proved require not @has(record) and serial <= @last_serial
  proved require every other: Slot { @serial(other) != serial }
  claim @has_put(old self, record, cluster, result) and @serial(record) == serial
  claim @last_serial == old @last_serial
  claim every other: Int {
    if other != result { @size(other) == (old self).size(other) }
  }

  number = cluster else @highest + 1
  if cluster is none {
    @highest = number
    @members[number] = Roster.new()
  }

  @members[number].add(record)
  @places.grow_to(record + 1, none)
  @places[record] = Place { cluster: number, serial }
  number
}
