// A set of slots that can list them in the order that they were added. A plain Set can only keep
// that order by visiting all of its keys at each removal.

import ./slots { Slot }

// A slot with a lower serial was added earlier.
pub type OrderedSet { serials: Map<Slot, Int> = Map(), last_serial: Int = 0 }

pub fn OrderedSet.new() -> OrderedSet { OrderedSet {} }

// Searches ask this at every step, so an empty set skips the lookup.
pub fn OrderedSet.has(self, slot: Slot) -> Bool { not @serials.is_empty() and @serials.has(slot) }

// A slot that's already there keeps its place.
pub fn OrderedSet.add(edit self, slot: Slot) {
  if @has(slot) { return }
  @last_serial += 1
  @serials[slot] = @last_serial
}

pub fn OrderedSet.remove(edit self, slot: Slot) { @serials.swap_remove(slot) }

pub fn OrderedSet.in_order(self) -> List<Slot> { @serials.keys().sorted_by(slot => @serials[slot]) }
