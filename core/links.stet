// Which records carry which identifiers, and which of those identifiers link them. It knows nothing
// of clusters.

import ./slots { Slot }

pub type Limit = Int where it >= 0

// The same pairs are kept both ways round, by the record's slot and by the identifier's.
pub type Links {
  pub readonly limit: Limit,
  pub readonly carried: List<Set<Slot>>,
  pub readonly carriers: List<Set<Slot>>,
}
  // An identifier's carriers are exactly the records that carry it, so its count is never stale.
  claim every record: Slot {
    every identifier: Slot {
      has(@carried, record, identifier) == has(@carriers, identifier, record)
    }
  }

spec fn has(sets: [Set<Slot>], at: Slot, member: Slot) -> Bool {
  at < sets.size and sets[at].has(member)
}

pub spec fn Links.carries(self, record: Slot, identifier: Slot) -> Bool {
  has(@carried, record, identifier)
}

pub spec fn Links.carrier_count(self, identifier: Slot) -> Int {
  if identifier < @carriers.size { @carriers[identifier].size } else { 0 }
}

// The record has these identifiers, and the limit and all other records are as they were before.
pub spec fn Links.stores(self, before: Links, record: Slot, identifiers: Set<Slot>) -> Bool {
  @limit == before.limit and every other: Slot {
    every identifier: Slot {
      @carries(other, identifier)
        == if other == record {
          identifiers.has(identifier)
        } else {
          before.carries(other, identifier)
        }
    }
  }
}

// Both records carry the identifier, and no more records do than the limit.
pub spec fn Links.connects(self, a: Slot, identifier: Slot, b: Slot) -> Bool {
  has(@carried, a, identifier)
    and has(@carried, b, identifier)
    and identifier < @carriers.size
    and @carriers[identifier].size <= @limit
}

// Whether this is true of every two records that are linked.
pub spec fn Links.all(self, holds: fn(Slot, Slot) -> Bool) -> Bool {
  every a: Slot {
    every identifier: Slot {
      every b: Slot {
        if @connects(a, identifier, b) { holds(a, b) }
      }
    }
  }
}

// Where a change to one record may have broken or made connections.
pub data Disturbance {
  // If a cluster has come apart, each of its parts has one of these records.
  loose_ends: List<Slot> = [],
  // For each identifier that has begun to link the record, one of its other carriers.
  new_neighbors: List<Slot> = [],
  // Pairs that chain together the carriers of each identifier that stopped being a placeholder.
  revived: List<(Slot, Slot)> = [],
}

pub fn Links.new(limit: Limit) -> Links { Links { limit, carried: [], carriers: [] } }

pub fn Links.is_placeholder(self, identifier: Slot) -> Bool { @carriers[identifier].size > @limit }

// Replaces a record's identifiers. A record that's new had none, and one that's removed gets none.
pub fn Links.set(edit self, record: Slot, take identifiers: Set<Slot>) -> Disturbance {
  claim @stores(old self, record, old identifiers)

  @carried.grow_to(record + 1, Set())
  var disturbance = Disturbance {}
  spec carriers_before = @carriers
  before = replace(edit @carried[record], Set())

  for identifier in before {
    invariant every other: Slot {
      every key: Slot {
        has(@carriers, key, other)
          == (has(carriers_before, key, other)
            and (other != record or identifiers.has(key) or _rest.has(key)))
      }
    }

    if identifiers.has(identifier) { continue }
    @carriers[identifier].swap_remove(record)
    disturbance.note_dropped(record, @carriers[identifier], @limit)
  }

  for identifier in identifiers {
    invariant every other: Slot {
      every key: Slot {
        has(@carriers, key, other)
          == if other == record {
            identifiers.has(key) and (before.has(key) or not _rest.has(key))
          } else {
            has(carriers_before, key, other)
          }
      }
    }

    if before.has(identifier) { continue }
    @carriers.grow_to(identifier + 1, Set())
    disturbance.note_gained(@carriers[identifier], @limit)
    @carriers[identifier].add(record)
  }

  @carried[record] = identifiers
  disturbance
}

// The record has dropped an identifier, which the others still carry.
fn Disturbance.note_dropped(edit self, record: Slot, others: Set<Slot>, limit: Limit) {
  if others.size == limit {
    for at in 1..others.size { @revived.push((others.key_at(0), others.key_at(at))) }
  } else if 0 < others.size < limit {
    // The others are still linked to each other, so one of them can stand for all.
    @loose_ends.extend([record, others.key_at(0)])
  }
}

// The record has gained an identifier, which the others already carried.
fn Disturbance.note_gained(edit self, others: Set<Slot>, limit: Limit) {
  if others.size == limit {
    for other in others { @loose_ends.push(other) }
  } else if 0 < others.size < limit {
    @new_neighbors.push(others.key_at(0))
  }
}
