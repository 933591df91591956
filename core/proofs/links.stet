// What's known while a record's identifiers are being replaced. Only proofs use this.

part of links

// The record is on its way from `before` to having `identifiers`. It has dropped or gained those
// that are done, and the disturbance describes that much. The others' carriers are untouched.
spec fn Disturbance.describes_so_far(
  self,
  before: Links,
  carriers: [Roster],
  record: Slot,
  identifiers: Set<Slot>,
  is_done: fn(Slot) -> Bool,
) -> Bool {
  (every other: Slot {
    every identifier: Slot {
      lists(carriers, identifier, other)
        == if other == record and is_done(identifier) {
          identifiers.has(identifier)
        } else {
          lists(before.carriers, identifier, other)
        }
    }
  })
    and (every identifier: Slot {
      (was, now) = (records_at(before.carriers, identifier), records_at(carriers, identifier))
      if is_done(identifier) {
        @covers(was, now, before.would_link(identifier, was), before.would_link(identifier, now))
      } else {
        identical(now, was)
      }
    })
    and (every pair in @revived {
      pair.0 != record and pair.1 != record and any identifier: Slot {
        is_done(identifier) and before.would_connect(carriers, pair.0, identifier, pair.1)
      }
    })
    and every other in @new_neighbors {
      other != record and any identifier: Slot {
        is_done(identifier) and before.would_connect(carriers, record, identifier, other)
      }
    }
}

// What `connects` would say, if these were each identifier's carriers.
spec fn Links.would_connect(self, carriers: [Roster], a: Slot, identifier: Slot, b: Slot) -> Bool {
  lists(carriers, identifier, a)
    and lists(carriers, identifier, b)
    and @would_link(identifier, carriers[identifier].records)
}

// It has all that it had before.
spec fn Disturbance.includes(self, before: Disturbance) -> Bool {
  (every end in before.loose_ends { @loose_ends.has(end) })
    and (every other in before.new_neighbors { @new_neighbors.has(other) })
    and every pair in before.revived { @revived.has(pair) }
}
