// Gives each of the user's keys or identifiers a small number, so that the rest of the package can
// index lists by it, and never hashes or copies the user's values.

// A slot is private to the package, and is reused once it's released. It isn't a cluster's number.
pub type Slot = Size

pub type Slots<T: Key + Copy + Owned> { slots: Map<T, Slot>, values: List<T?>, vacant: List<Slot> }
  // The two directions agree, so no two values share a slot.
  claim every value, slot in @slots { slot < @values.size and @values[slot] == value }
  claim every slot, held in @values {
    if held is some(value) { @slots.get(value) == slot }
  }
  claim every slot in @vacant { slot < @values.size and @values[slot] is none }
  claim every j in 0..@vacant.size {
    every i in 0..j { @vacant[i] != @vacant[j] }
  }

pub fn Slots.new() -> Slots<T> { Slots { slots: Map(), values: [], vacant: [] } }

pub fn Slots.size(self) -> Size { @slots.size }

pub fn Slots.find(self, value: read T) -> Slot? { try @slots.get(value) }

// Returns the slots that values have, in no particular order.
pub fn Slots.used(self) -> List<Slot> {
  claim result.all_distinct(slot => slot)
  claim every slot: Slot { result.has(slot) == @is_used(slot) }

  @slots.values()
}

// Whether some value has this slot.
pub spec fn Slots.is_used(self, slot: Slot) -> Bool {
  slot < @values.size and @values[slot] is not none
}

// The first `count` slots are used, and no others ever have been.
pub spec fn Slots.is_packed(self, count: Int) -> Bool {
  @vacant.size == 0 and @values.size == count and every held in @values { held is not none }
}

pub spec fn Slots.held(self, slot: Slot) -> T {
  require @is_used(slot)
  claim @find(result) == slot

  @values[slot] else never
}

// Each value that had a slot before still has it, and each other value has a slot that was unused.
pub spec fn Slots.extends(self, before: Slots<T>) -> Bool {
  (every value: T {
    if before.find(value) is some(slot) {
      @find(value) == slot
    } else {
      not (@find(value) is some(slot) and before.is_used(slot))
    }
  })
    and every slot: Slot {
      if before.is_used(slot) { @is_used(slot) }
    }
}

pub fn Slots.value(self, slot: Slot) -> read T {
  claim @find(result) == slot

  @values[slot] else panic("the slot is vacant")
}

pub fn Slots.find_or_add(edit self, value: read T) -> Slot {
  claim @find(value) == result
  claim every other: T { other == value or @find(other) == (old self).find(other) }
  claim if (old self).find(value) is some(slot) {
    result == slot
  } else {
    not (old self).is_used(result)
  }

  claim every slot: Slot {
    @is_used(slot) == (slot == result or (old self).is_used(slot))
  }

  claim every count: Int {
    if (old self).is_packed(count) and (old self).find(value) is none {
      result == count and @is_packed(count + 1)
    }
  }

  if @find(value) is some(slot) { return slot }

  slot = @vacant.pop() else @values.size
  if slot == @values.size { @values.push(value) } else { @values[slot] = value }
  @slots[value] = slot
  slot
}

pub fn Slots.release(edit self, slot: Slot) {
  claim every value: T {
    @find(value) == if (old self).find(value) == slot { none } else { (old self).find(value) }
  }

  claim every other: Slot {
    @is_used(other) == (other != slot and (old self).is_used(other))
  }

  value = @values[slot].take() else panic("the slot is vacant")
  @slots.swap_remove(value)
  @vacant.push(slot)
}
