// Carries what's proved about slots over to the user's keys and identifiers. Only proofs use this.

part of clusters

proof fn Collection.links_stay_in_clusters(self) {
  claim every a: K {
    every identifier: I {
      every b: K {
        if @links(a, identifier, b) { @number(a) == @number(b) }
      }
    }
  }

  grouping.linked_records_share_a_component(@clustering.links)
}

proof fn Collection.clusters_have_chains(self, a: K, b: K) {
  require @has(a), @has(b)

  spec goal = any chain: Chain<K, I> { @is_chain(chain.links, a, b) }
  claim if @number(a) == @number(b) { goal }

  if @keys.find(a) is some(from) and @keys.find(b) is some(to) and @number(a) == @number(b) {
    grouping.same_component_is_connected(@clustering.links, from, to)
    unfold grouping.are_connected(@clustering.links, from, to)
    prove every path: Path {
      if path.leads(@clustering.links, from, to) { goal }
    } by {
      chain = Chain {
        links: range_list(0, path.identifiers.size).map(at => Link {
          from: @keys.held(path.records[at]),
          identifier: @identifiers.held(path.identifiers[at]),
          to: @keys.held(path.records[at + 1]),
        }),
      }

      prove @is_chain(chain.links, a, b)
    }
  }
}

proof fn Collection.is_reported(
  self,
  by_key: Changes<K>,
  by_slot: Changes<Slot>,
  before: Collection<K, I>,
) {
  require @has_keys(by_key, by_slot), @keeps_slots(before)
  require reports.is_one_change(by_slot, before.clustering.partition, @clustering.partition)
  claim @reports(by_key, before)
}

proof fn Collection.follows_by_slot(self, by_key: Changes<K>, before: Collection<K, I>, key: K) {
  require @reports(by_key, before)

  spec goal = by_key.can_be_followed(key, before.number(key), @number(key))
  claim goal

  prove every by_slot: Changes<Slot> {
    if @has_keys(by_key, by_slot)
        and is_true_report(by_slot, before.clustering.partition, @clustering.partition) {
      goal
    }
  } by {
    if @keys.find(key) is some(record) {
      reports.true_reports_can_be_followed(
        by_slot, before.clustering.partition, @clustering.partition, record,
      )
      @follows_by_key(by_key, by_slot, key, record, before.number(key), @number(key))
    }
  }
}

proof fn Collection.follows_by_key(
  self,
  by_key: Changes<K>,
  by_slot: Changes<Slot>,
  key: K,
  record: Slot,
  before: Int?,
  after: Int?,
) {
  require @has_keys(by_key, by_slot), @keys.find(key) == record
  require by_slot.can_be_followed(record, before, after)
  claim by_key.can_be_followed(key, before, after)

  prove every at, split in by_key.splits {
    every i, part in split.parts {
      part.records.has(key) == by_slot.splits[at].parts[i].records.has(record)
    }
  }

  prove every at, merge in by_key.merges {
    every i, part in merge.absorbed {
      part.records.has(key) == by_slot.merges[at].absorbed[i].records.has(record)
    }
  }

  prove by_key.splits_off(key) == by_slot.splits_off(record)
  prove by_key.absorbs(key) == by_slot.absorbs(record)
}

proof fn Restored.is_reported(self, by_slot: Changes<Slot>, snapshot: Snapshot<K, I>) {
  require @reports_by_slot(by_slot, snapshot)
  claim @reports(snapshot)
  claim every number: Int {
    if snapshot.has_retired(number) {
      @collection.is_retired(number) and not @retired.has(number)
    } else {
      @collection.is_retired(number) == @retired.has(number)
    }
  }

  numbers = snapshot.records.map(record => record.cluster)

  reports.keeps_numbers_retired(
    by_slot, numbers, snapshot.highest, @collection.clustering.partition,
  )
}

proof fn Restored.follows_by_slot(self, snapshot: Snapshot<K, I>, at: Size) {
  require @reports(snapshot), at < snapshot.records.size

  spec record = snapshot.records[at]
  spec goal = @changes().can_be_followed(record.key, record.cluster, @collection.number(record.key))
  claim goal

  prove every by_slot: Changes<Slot> {
    if @reports_by_slot(by_slot, snapshot) { goal }
  } by {
    numbers = snapshot.records.map(each => each.cluster)
    reports.restoring_can_be_followed(
      by_slot, numbers, snapshot.highest, @collection.clustering.partition, at,
    )
    @collection.follows_by_key(
      @changes(),
      by_slot,
      record.key,
      at,
      record.cluster,
      @collection.number(record.key),
    )
  }
}

proof fn Restored.keeps_fitting_numbers(self, snapshot: Snapshot<K, I>) {
  require @collection.holds(snapshot), @reports(snapshot)
  require every a in snapshot.records {
    a.cluster is not none and every b in snapshot.records {
      (a.cluster == b.cluster) == (@collection.number(a.key) == @collection.number(b.key))
    }
  }

  spec goal = @changes().is_empty() and @collection.is_saved_as(snapshot)
  claim goal

  prove every by_slot: Changes<Slot> {
    if @reports_by_slot(by_slot, snapshot) { goal }
  } by {
    numbers = snapshot.records.map(record => record.cluster)
    partition = @collection.clustering.partition
    prove every at, record in snapshot.records {
      numbers[at] == record.cluster
        and partition.number(at) == @collection.number(record.key)
        and partition.has(at)
    }

    prove every record: Slot {
      if partition.has(record) { record < numbers.size }
    } by {
      prove @collection.has(@collection.keys.held(record))
    }

    reports.fitting_numbers_stay(by_slot, numbers, snapshot.highest, partition)
  }
}

// Two collections with the same records, limit and ignored identifiers have the same links, and so
// the same clusters.
proof fn Collection.regroups_alike(self, other: Collection<K, I>, snapshot: Snapshot<K, I>) {
  require @holds(snapshot), other.holds(snapshot)
  claim every a in snapshot.records {
    every b in snapshot.records {
      (@number(a.key) == @number(b.key)) == (other.number(a.key) == other.number(b.key))
    }
  }

  prove every key: K {
    every identifier: I { @carries(key, identifier) == other.carries(key, identifier) }
  }

  prove every identifier: I {
    @carrier_count(identifier) == other.carrier_count(identifier)
  } by {
    @counts_no_more(other, identifier)
    other.counts_no_more(self, identifier)
  }

  prove every a in snapshot.records {
    every b in snapshot.records {
      (@number(a.key) == @number(b.key)) == (other.number(a.key) == other.number(b.key))
    }
  } by {
    @is_regrouped(a.key, b.key)
    other.is_regrouped(a.key, b.key)
    prove every chain: Chain<K, I> {
      @is_chain(chain.links, a.key, b.key) == other.is_chain(chain.links, a.key, b.key)
    }
  }
}

proof fn Collection.counts_no_more(self, other: Collection<K, I>, identifier: I) {
  require every key: K {
    if @carries(key, identifier) { other.carries(key, identifier) }
  }

  claim @carrier_count(identifier) <= other.carrier_count(identifier)

  if @identifiers.find(identifier) is some(slot) and @carrier_count(identifier) > 0 {
    mine = @clustering.links.carriers[slot].records.keys()
    prove every record in mine {
      @keys.is_used(record) and @carries(@keys.held(record), identifier)
    }

    prove other.carries(@keys.held(mine[0]), identifier)
    if other.identifiers.find(identifier) is some(its_slot) {
      theirs = other.clustering.links.carriers[its_slot].records.keys()
      moved = mine.map(record => @slot_in(other, record))
      prove every at, record in mine { other.keys.find(@keys.held(record)) == moved[at] }
      prove every record in moved { other.clustering.links.carries(record, its_slot) }
      prove every record in moved { theirs.has(record) }
      prove every j in 0..mine.size {
        every i in 0..j {
          @keys.held(mine[i]) != @keys.held(mine[j]) and moved[i] != moved[j]
        }
      }

      pigeonhole(moved, record => record, theirs)
    }
  }
}

// The slot that this record's key has in the other collection.
spec fn Collection.slot_in(self, other: Collection<K, I>, record: Slot) -> Slot {
  if @keys.is_used(record) { other.keys.find(@keys.held(record)) else 0 } else { 0 }
}
