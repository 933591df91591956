// Which records carry which identifiers, and which of those identifiers link them. It knows nothing
// of clusters.

part proofs/links

import ./ordered_set { OrderedSet }
import ./roster { Roster }
import ./slots { Slot }

pub type Limit = Int where it >= 0

// The same pairs are kept both ways round, by the record's slot and by the identifier's.
pub type Links {
  pub readonly limit: Limit,
  pub readonly carried: List<Set<Slot>>,
  pub readonly carriers: List<Roster>,
  pub readonly ignored: OrderedSet,
}
  // An identifier's carriers are exactly the records that carry it, so its count is never stale.
  claim every record: Slot {
    every identifier: Slot {
      has(@carried, record, identifier) == lists(@carriers, identifier, record)
    }
  }

spec fn has(sets: [Set<Slot>], at: Slot, member: Slot) -> Bool {
  at < sets.size and sets[at].has(member)
}

spec fn lists(carriers: [Roster], identifier: Slot, record: Slot) -> Bool {
  identifier < carriers.size and carriers[identifier].records.has(record)
}

pub spec fn Links.identifiers_of(self, record: Slot) -> Set<Slot> {
  if record < @carried.size { @carried[record] } else { Set() }
}

pub spec fn Links.carries(self, record: Slot, identifier: Slot) -> Bool {
  has(@carried, record, identifier)
}

pub spec fn Links.carrier_count(self, identifier: Slot) -> Int {
  if identifier < @carriers.size { @carriers[identifier].records.size } else { 0 }
}

// The record has these identifiers, and all other records, the limit and what's ignored are as they
// were before.
pub spec fn Links.stores(self, before: Links, record: Slot, identifiers: Set<Slot>) -> Bool {
  @limit == before.limit and identical(@ignored, before.ignored) and every other: Slot {
    every identifier: Slot {
      @carries(other, identifier)
        == if other == record {
          identifiers.has(identifier)
        } else {
          before.carries(other, identifier)
        }
    }
  }
}

// The identifier is ignored or not, as given, and all else is as it was before.
pub spec fn Links.has_set_ignored(self, before: Links, identifier: Slot, is_ignored: Bool) -> Bool {
  @limit == before.limit and identical(@carried, before.carried) and every other: Slot {
    @ignored.has(other) == if other == identifier { is_ignored } else { before.ignored.has(other) }
  }
}

// Both records carry the identifier, no more records do than the limit, and it isn't ignored.
pub spec fn Links.connects(self, a: Slot, identifier: Slot, b: Slot) -> Bool {
  has(@carried, a, identifier)
    and has(@carried, b, identifier)
    and identifier < @carriers.size
    and @carriers[identifier].records.size <= @limit
    and not @ignored.has(identifier)
}

// Whether the identifier would link these records, if they were its carriers.
pub spec fn Links.would_link(self, identifier: Slot, carriers: Set<Slot>) -> Bool {
  carriers.size <= @limit and not @ignored.has(identifier)
}

// Whether this is true of every two records that are linked.
pub spec fn Links.all(self, holds: fn(Slot, Slot) -> Bool) -> Bool {
  every a: Slot {
    every identifier: Slot {
      every b: Slot {
        if @connects(a, identifier, b) { holds(a, b) }
      }
    }
  }
}

// Where a change may have broken or made connections.
pub data Disturbance {
  // If a cluster has come apart, each of its parts has one of these records.
  loose_ends: List<Slot> = [],
  // For each identifier that has begun to link the record, one of its other carriers.
  new_neighbors: List<Slot> = [],
  // Pairs that chain together the carriers of each identifier that has begun to link again.
  revived: List<(Slot, Slot)> = [],
}

// The disturbance covers all that a change did to the links, and each new link that it reports is
// real. `record` is the one whose identifiers were replaced, if any.
pub spec fn Disturbance.describes(self, before: Links, after: Links, record: Slot?) -> Bool {
  @is_real(after, record) and every identifier: Slot {
    (was, now) = (records_at(before.carriers, identifier), records_at(after.carriers, identifier))
    @covers(was, now, before.would_link(identifier, was), after.would_link(identifier, now))
  }
}

// It covers what happened to one identifier, whose carriers went from `before` to `after`.
pub spec fn Disturbance.covers(
  self,
  before: Set<Slot>,
  after: Set<Slot>,
  was_linking: Bool,
  is_linking: Bool,
) -> Bool {
  if not was_linking {
    not is_linking or every record in after {
      record == after.key_at(0) or @revived.has((after.key_at(0), record))
    }
  } else if not is_linking {
    every record in before { @loose_ends.has(record) }
  } else if before.size > 0 and after.size > 0 {
    (every record in before {
      after.has(record) or (@loose_ends.has(record) and @loose_ends.has(after.key_at(0)))
    }) and every record in after { before.has(record) or @new_neighbors.has(before.key_at(0)) }
  } else {
    true
  }
}

pub spec fn Disturbance.is_real(self, links: Links, record: Slot?) -> Bool {
  (every other in @new_neighbors {
    record is some(changed) and other != changed and share(links, changed, other)
  }) and every pair in @revived { share(links, pair.0, pair.1) }
}

spec fn share(links: Links, a: Slot, b: Slot) -> Bool {
  any identifier: Slot { links.connects(a, identifier, b) }
}

pub spec fn records_at(carriers: [Roster], identifier: Slot) -> Set<Slot> {
  if identifier < carriers.size { carriers[identifier].records } else { Set() }
}

pub fn Links.new(limit: Limit) -> Links {
  Links { limit, carried: [], carriers: [], ignored: OrderedSet.new() }
}

pub fn Links.is_placeholder(self, identifier: Slot) -> Bool {
  @carriers[identifier].records.size > @limit
}

// Whether an identifier links all of its carriers.
pub fn Links.is_linking(self, identifier: Slot) -> Bool {
  not @ignored.has(identifier) and not @is_placeholder(identifier)
}

// Ignores an identifier or stops ignoring it, which disturbs its carriers as crossing the limit
// does.
pub fn Links.set_ignored(edit self, identifier: Slot, is_ignored: Bool) -> Disturbance {
  claim @has_set_ignored(old self, identifier, is_ignored)
  claim result.describes(old self, self, none)

  @carriers.grow_to(identifier + 1, Roster.new())
  was_linking = @is_linking(identifier)
  if is_ignored { @ignored.add(identifier) } else { @ignored.remove(identifier) }

  var disturbance = Disturbance {}
  if @is_linking(identifier) != was_linking {
    carriers = @carriers[identifier].records
    if was_linking {
      disturbance.note_unlinked(carriers)
    } else {
      disturbance.note_revived(carriers)
    }
  }

  disturbance
}

// Replaces a record's identifiers. A record that's new had none, and one that's removed gets none.
// An ignored identifier links nothing before or after, so gaining or dropping it disturbs nothing.
pub fn Links.set(edit self, record: Slot, take identifiers: Set<Slot>) -> Disturbance {
  claim @stores(old self, record, old identifiers)
  claim result.describes(old self, self, record)
  claim every pair in result.revived { pair.0 != record and pair.1 != record }

  @carried.grow_to(record + 1, Set())
  had = replace(edit @carried[record], Set())
  var disturbance = Disturbance {}

  for identifier in had {
    invariant disturbance.describes_so_far(old self, @carriers, record, identifiers, each => {
      had.has(each) and not identifiers.has(each) and not _rest.has(each)
    })

    if identifiers.has(identifier) { continue }
    @carriers[identifier].remove(record)
    if not @ignored.has(identifier) {
      disturbance.note_dropped(record, @carriers[identifier].records, @limit)
    }
  }

  for identifier in identifiers {
    invariant disturbance.describes_so_far(old self, @carriers, record, identifiers, each => {
      had.has(each) != identifiers.has(each) and not _rest.has(each)
    })

    if had.has(identifier) { continue }
    @carriers.grow_to(identifier + 1, Roster.new())
    if not @ignored.has(identifier) {
      disturbance.note_gained(@carriers[identifier].records, @limit)
    }

    @carriers[identifier].add(record)
  }

  @carried[record] = identifiers
  disturbance
}

// The record has dropped an identifier, which the others still carry.
fn Disturbance.note_dropped(edit self, record: Slot, others: Set<Slot>, limit: Limit) {
  claim @includes(old self) and @new_neighbors == old @new_neighbors
  claim every pair in @revived {
    (old @revived).has(pair) or (others.has(pair.0) and others.has(pair.1) and others.size <= limit)
  }

  claim if others.size == limit {
    every other in others {
      other == others.key_at(0) or @revived.has((others.key_at(0), other))
    }
  }

  claim if 0 < others.size < limit {
    @loose_ends.has(record) and @loose_ends.has(others.key_at(0))
  }

  if others.size == limit {
    @note_revived(others)
  } else if 0 < others.size < limit {
    // The others are still linked to each other, so one of them can stand for all.
    @loose_ends.extend([record, others.key_at(0)])
  }
}

// The record has gained an identifier, which the others already carried.
fn Disturbance.note_gained(edit self, others: Set<Slot>, limit: Limit) {
  claim @includes(old self) and @revived == old @revived
  claim every other in @new_neighbors {
    (old @new_neighbors).has(other) or (others.has(other) and others.size < limit)
  }

  claim if others.size == limit {
    every other in others { @loose_ends.has(other) }
  }

  claim if 0 < others.size < limit { @new_neighbors.has(others.key_at(0)) }

  if others.size == limit {
    @note_unlinked(others)
  } else if 0 < others.size < limit {
    @new_neighbors.push(others.key_at(0))
  }
}

// An identifier has stopped linking these carriers.
fn Disturbance.note_unlinked(edit self, carriers: Set<Slot>) {
  claim @includes(old self) and every record in carriers { @loose_ends.has(record) }

  for record in carriers { @loose_ends.push(record) }
}

// An identifier has begun to link these carriers again.
fn Disturbance.note_revived(edit self, carriers: Set<Slot>) {
  claim @includes(old self)
  claim every pair in @revived {
    (old @revived).has(pair) or (carriers.has(pair.0) and carriers.has(pair.1))
  }

  claim every other in carriers {
    other == carriers.key_at(0) or @revived.has((carriers.key_at(0), other))
  }

  for at in 1..carriers.size { @revived.push((carriers.key_at(0), carriers.key_at(at))) }
}
