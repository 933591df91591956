// Gives each of the user's keys or identifiers a small number, so that the rest of the package can
// index lists by it, and never hashes or copies the user's values.

// A slot is private to the package, and is reused once it's released. It isn't a cluster's number.
pub type Slot = Size

pub type Slots<T: Key + Copy + Owned> { slots: Map<T, Slot>, values: List<T?>, vacant: List<Slot> }
  // The two directions agree, so no two values share a slot.
  claim every value, slot in @slots { slot < @values.size and @values[slot] == value }
  claim every slot, held in @values {
    if held is some(value) { @slots.get(value) == slot }
  }
  claim every slot in @vacant { slot < @values.size and @values[slot] is none }
  claim every j in 0..@vacant.size {
    every i in 0..j { @vacant[i] != @vacant[j] }
  }

pub fn Slots.new() -> Slots<T> { Slots { slots: Map(), values: [], vacant: [] } }

pub fn Slots.size(self) -> Size { @slots.size }

pub fn Slots.find(self, value: read T) -> Slot? { try @slots.get(value) }

pub fn Slots.value(self, slot: Slot) -> read T {
  claim @find(result) == slot

  @values[slot] else panic("the slot is vacant")
}

pub fn Slots.find_or_add(edit self, value: read T) -> Slot {
  if @find(value) is some(slot) { return slot }

  slot = @vacant.pop() else @values.size
  if slot == @values.size { @values.push(value) } else { @values[slot] = value }
  @slots[value] = slot
  slot
}

pub fn Slots.release(edit self, slot: Slot) {
  value = @values[slot].take() else panic("the slot is vacant")
  @slots.swap_remove(value)
  @vacant.push(slot)
}
