// Why it's enough to look at the loose ends and the new links, and not regroup everything. None of
// this runs.

import ./fragments { are_whole, is_followed, is_listed }
import ./grouping { are_real, component, is_grouped }
import ./links { Disturbance, Links, records_at }
import ./partition { Partition }
import ./slots { Slot }

// A change to the links. `record` is the one whose identifiers were replaced, if any.
pub spec data Cause { before: Links, record: Slot?, disturbance: Disturbance }

// The record that the new neighbors are paired with. One that's being inserted is in no cluster
// yet, so its first neighbor takes its place.
pub spec fn Cause.hub(self, partition: Partition) -> Slot? {
  record = try @record
  if partition.has(record) { record } else { @disturbance.new_neighbors.first() }
}

// The partition was right before the change. It has every record that carries an identifier, but
// for one that's being inserted or removed.
pub spec fn Cause.upsets(self, links: Links, partition: Partition) -> Bool {
  is_grouped(@before, partition)
    and @disturbance.describes(@before, links, @record)
    and (every pair in @disturbance.revived { partition.has(pair.0) and partition.has(pair.1) })
    and (every other: Slot {
      every identifier: Slot {
        other == @record
          or (links.carries(other, identifier) == @before.carries(other, identifier)
            and (partition.has(other) or not links.carries(other, identifier)))
      }
    })
    and if @record is some(record) and not partition.has(record) {
      (every identifier: Slot { not links.carries(record, identifier) })
        or every identifier: Slot { not @before.carries(record, identifier) }
    } else {
      true
    }
}

pub spec fn Cause.gives(
  self,
  partition: Partition,
  loose_ends: [Slot],
  new_links: [(Slot, Slot)],
) -> Bool {
  (every end in @disturbance.loose_ends { loose_ends.has(end) or not partition.has(end) })
    and every pair: (Slot, Slot) {
      new_links.has(pair)
        == (@disturbance.revived.has(pair)
          or (pair.0 == @hub(partition) and @disturbance.new_neighbors.has(pair.1)))
    }
}

// The partition was right until the last change, and these are what that change left.
pub spec fn is_repairable(
  links: Links,
  partition: Partition,
  loose_ends: [Slot],
  new_links: [(Slot, Slot)],
) -> Bool {
  opaque
  any cause: Cause {
    cause.upsets(links, partition) and cause.gives(partition, loose_ends, new_links)
  }
}

pub proof fn Cause.leaves_it_repairable(
  self,
  links: Links,
  partition: Partition,
  loose_ends: [Slot],
  new_links: [(Slot, Slot)],
) {
  require @upsets(links, partition), @gives(partition, loose_ends, new_links)
  claim is_repairable(links, partition, loose_ends, new_links)
}

// A link that a search would follow.
pub spec fn is_inner(
  links: Links,
  partition: Partition,
  a: Slot,
  identifier: Slot,
  b: Slot,
) -> Bool {
  links.connects(a, identifier, b)
    and partition.number(a) is some(cluster)
    and partition.number(b) == cluster
    and is_followed(links, partition, cluster, identifier)
}

// The two records of each link that a search would follow, and of each new one, have the same
// label.
pub spec fn is_tied<T: Exact>(
  links: Links,
  partition: Partition,
  new_links: [(Slot, Slot)],
  label: fn(Slot) -> T,
) -> Bool {
  (every a: Slot {
    every identifier: Slot {
      every b: Slot {
        if is_inner(links, partition, a, identifier, b) { label(a) == label(b) }
      }
    }
  }) and every pair in new_links { label(pair.0) == label(pair.1) }
}

pub proof fn new_links_are_real(
  links: Links,
  partition: Partition,
  loose_ends: [Slot],
  new_links: [(Slot, Slot)],
) {
  require is_repairable(links, partition, loose_ends, new_links)

  spec goal = are_real(links, new_links)
    and every pair in new_links { partition.has(pair.0) and partition.has(pair.1) }
  claim goal

  prove every cause: Cause {
    if cause.upsets(links, partition) and cause.gives(partition, loose_ends, new_links) { goal }
  } by {
    cause.links_its_neighbors(links, partition)
  }
}

// No other link can connect two records, so such labels are the same throughout each component.
pub proof fn ties_span_components<T: Exact>(
  links: Links,
  partition: Partition,
  loose_ends: [Slot],
  new_links: [(Slot, Slot)],
  label: fn(Slot) -> T,
) {
  require is_repairable(links, partition, loose_ends, new_links),
    is_tied(links, partition, new_links, label)

  spec goal = every a: Slot {
    every b: Slot {
      if partition.has(a) and partition.has(b) and component(links, a) == component(links, b) {
        label(a) == label(b)
      }
    }
  }

  claim goal

  prove every cause: Cause {
    if cause.upsets(links, partition) and cause.gives(partition, loose_ends, new_links) { goal }
  } by {
    prove every a: Slot {
      every identifier: Slot {
        every b: Slot {
          if links.connects(a, identifier, b) {
            label(cause.stand_in(partition, a)) == label(cause.stand_in(partition, b))
          }
        }
      }
    } by {
      cause.ties_a_link(links, partition, loose_ends, new_links, label, a, identifier, b)
    }

    prove every a: Slot {
      every b: Slot {
        if partition.has(a) and partition.has(b) and component(links, a) == component(links, b) {
          label(a) == label(b)
        }
      }
    } by {
      grouping.spreads(links, a, b, record => label(cause.stand_in(partition, record)) == label(a))
    }
  }
}

// The records of the cluster that aren't in a fragment are all connected.
pub spec fn has_one_rest(
  links: Links,
  partition: Partition,
  cluster: Int,
  found: [List<Slot>],
) -> Bool {
  every a: Slot {
    every b: Slot {
      if is_in_rest(partition, cluster, found, a) and is_in_rest(partition, cluster, found, b) {
        component(links, a) == component(links, b)
      }
    }
  }
}

pub spec fn is_in_rest(
  partition: Partition,
  cluster: Int,
  found: [List<Slot>],
  record: Slot,
) -> Bool {
  partition.number(record) == cluster and not is_listed(found, record)
}

pub spec fn rest_ends_meet(
  links: Links,
  partition: Partition,
  loose_ends: [Slot],
  cluster: Int,
  found: [List<Slot>],
) -> Bool {
  every a in loose_ends {
    every b in loose_ends {
      if is_in_rest(partition, cluster, found, a) and is_in_rest(partition, cluster, found, b) {
        component(links, a) == component(links, b)
      }
    }
  }
}

// The searches never walk the rest of a cluster. But each of its records was connected to the
// others, and wherever that chain is broken, there's a loose end.
pub proof fn rest_is_connected(
  links: Links,
  partition: Partition,
  loose_ends: [Slot],
  new_links: [(Slot, Slot)],
  cluster: Int,
  found: [List<Slot>],
) {
  require is_repairable(links, partition, loose_ends, new_links)
  require are_whole(links, partition, cluster, found),
    rest_ends_meet(links, partition, loose_ends, cluster, found)
  claim has_one_rest(links, partition, cluster, found)

  prove every cause: Cause {
    if cause.upsets(links, partition) and cause.gives(partition, loose_ends, new_links) {
      has_one_rest(links, partition, cluster, found)
    }
  } by {
    prove every a: Slot {
      every b: Slot {
        if is_in_rest(partition, cluster, found, a) and is_in_rest(partition, cluster, found, b) {
          component(links, a) == component(links, b)
        }
      }
    } by {
      start = loose_ends.first_where(end => is_in_rest(partition, cluster, found, end)) else a
      cause.rest_reaches(links, partition, loose_ends, new_links, cluster, found, start, a)
      cause.rest_reaches(links, partition, loose_ends, new_links, cluster, found, start, b)
    }
  }
}

// A record that's being inserted isn't in the partition yet, so its hub stands in for it.
spec fn Cause.stand_in(self, partition: Partition, record: Slot) -> Slot {
  if partition.has(record) { record } else { @hub(partition) else record }
}

pub proof fn Cause.links_its_neighbors(self, links: Links, partition: Partition) {
  require @upsets(links, partition)
  claim every other in @disturbance.new_neighbors {
    @record is some(record)
      and @hub(partition) is some(hub)
      and partition.has(other)
      and partition.has(hub)
      and component(links, other) == component(links, record)
      and component(links, hub) == component(links, record)
  }

  claim every pair in @disturbance.revived {
    partition.has(pair.0)
      and partition.has(pair.1)
      and component(links, pair.0) == component(links, pair.1)
  }

  grouping.linked_records_share_a_component(links)
}

// A new record is in its first neighbor's component, or else it's alone.
pub proof fn Cause.places_a_new_record(self, links: Links, partition: Partition, record: Slot) {
  require @upsets(links, partition), @record == record, not partition.has(record)
  require every identifier: Slot { not @before.carries(record, identifier) }
  claim if @disturbance.new_neighbors.first() is some(neighbor) {
    component(links, neighbor) == component(links, record)
  } else {
    every other: Slot {
      other == record or component(links, other) != component(links, record)
    }
  }

  @links_its_neighbors(links, partition)
  if @disturbance.new_neighbors.size == 0 {
    prove every identifier: Slot {
      every other: Slot {
        if links.connects(record, identifier, other) { other == record }
      }
    } by {
      (before, after) =
        (records_at(@before.carriers, identifier), records_at(links.carriers, identifier))
      prove after.has(record) and after.has(other) and not before.has(record)

      // Any other carrier was there before, and so would have given the record a new neighbor.
      prove other == record or before.has(other)
    }

    prove every other: Slot {
      other == record or component(links, other) != component(links, record)
    } by {
      grouping.spreads(links, record, other, each => each == record)
    }
  }
}

// A link that the change left alone is inside a cluster, and a search follows it.
proof fn Cause.keeps_inner(
  self,
  links: Links,
  partition: Partition,
  a: Slot,
  identifier: Slot,
  b: Slot,
) {
  require @upsets(links, partition)
  claim if a != b and @before.connects(a, identifier, b) and links.connects(a, identifier, b) {
    is_inner(links, partition, a, identifier, b)
  }

  grouping.linked_records_share_a_component(@before)
  if a != b and @before.connects(a, identifier, b) and links.connects(a, identifier, b) {
    carriers = links.carriers[identifier].records
    prove carriers.has(a) and carriers.has(b) and carriers.size >= 2
    other = carriers.key_at(if carriers.key_at(0) == @record { 1 } else { 0 })
    prove other != @record and links.carries(other, identifier)
  }
}

proof fn Cause.ties_a_link<T: Exact>(
  self,
  links: Links,
  partition: Partition,
  loose_ends: [Slot],
  new_links: [(Slot, Slot)],
  label: fn(Slot) -> T,
  a: Slot,
  identifier: Slot,
  b: Slot,
) {
  require @upsets(links, partition),
    @gives(partition, loose_ends, new_links),
    is_tied(links, partition, new_links, label)
  require links.connects(a, identifier, b)
  claim label(@stand_in(partition, a)) == label(@stand_in(partition, b))

  (before, after) =
    (records_at(@before.carriers, identifier), records_at(links.carriers, identifier))
  prove @disturbance.covers(
    before,
    after,
    @before.would_link(identifier, before),
    links.would_link(identifier, after),
  )
  prove after.has(a) and after.has(b)
  @links_its_neighbors(links, partition)
  if not @before.would_link(identifier, before) {
    prove every other in after {
      other == after.key_at(0)
        or (new_links.has((after.key_at(0), other))
          and partition.has(other)
          and partition.has(after.key_at(0)))
    }
  } else if @before.connects(a, identifier, b) {
    @keeps_inner(links, partition, a, identifier, b)
  } else if a != b {
    (record, other) = if a == @record { (a, b) } else { (b, a) }
    prove record == @record and before.has(other) and not before.has(record)
    neighbor = before.key_at(0)
    prove @disturbance.new_neighbors.has(neighbor)
    prove new_links.has((@stand_in(partition, record), neighbor))
    prove @before.connects(neighbor, identifier, other)
      and links.connects(neighbor, identifier, other)
    @keeps_inner(links, partition, neighbor, identifier, other)
  }
}

// Each record that has lost a link is a loose end, or is still linked to one.
proof fn Cause.leaves_an_end(
  self,
  links: Links,
  partition: Partition,
  a: Slot,
  identifier: Slot,
  b: Slot,
) {
  require @upsets(links, partition),
    a != b,
    @before.connects(a, identifier, b),
    not links.connects(a, identifier, b)
  claim @disturbance.loose_ends.has(b)
    or any end in @disturbance.loose_ends { is_inner(links, partition, end, identifier, b) }

  (before, after) =
    (records_at(@before.carriers, identifier), records_at(links.carriers, identifier))
  prove @disturbance.covers(
    before,
    after,
    @before.would_link(identifier, before),
    links.would_link(identifier, after),
  )
  prove before.has(a) and before.has(b)
  if links.would_link(identifier, after) {
    end = after.key_at(0)
    @keeps_inner(links, partition, end, identifier, b)
  }
}

proof fn Cause.rest_reaches(
  self,
  links: Links,
  partition: Partition,
  loose_ends: [Slot],
  new_links: [(Slot, Slot)],
  cluster: Int,
  found: [List<Slot>],
  start: Slot,
  record: Slot,
) {
  require @upsets(links, partition),
    @gives(partition, loose_ends, new_links),
    are_whole(links, partition, cluster, found)
  require is_in_rest(partition, cluster, found, start),
    is_in_rest(partition, cluster, found, record)
  require every end in loose_ends {
    if is_in_rest(partition, cluster, found, end) {
      component(links, end) == component(links, start)
    }
  }

  claim component(links, record) == component(links, start)

  grouping.linked_records_share_a_component(links)
  prove every a: Slot {
    every identifier: Slot {
      every b: Slot {
        if is_inner(links, partition, a, identifier, b)
            and is_in_rest(partition, cluster, found, b) {
          is_in_rest(partition, cluster, found, a) and component(links, a) == component(links, b)
        }
      }
    }
  }

  prove every a: Slot {
    every identifier: Slot {
      every b: Slot {
        if a != b
            and @before.connects(a, identifier, b)
            and is_in_rest(partition, cluster, found, b) {
          component(links, b) == component(links, start)
            or (is_in_rest(partition, cluster, found, a)
              and component(links, a) == component(links, b))
        }
      }
    }
  } by {
    if links.connects(a, identifier, b) {
      @keeps_inner(links, partition, a, identifier, b)
    } else {
      @leaves_an_end(links, partition, a, identifier, b)
    }
  }

  grouping.spreads(
    @before,
    start,
    record,
    other => not is_in_rest(partition, cluster, found, other)
      or component(links, other) == component(links, start),
  )
}
