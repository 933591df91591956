// A set of records that gives its memory back as it shrinks. A plain Set keeps the room of the
// largest size that it ever had, which adds up when there's one for each cluster and identifier.

import ./slots { Slot }

// A set this small isn't worth moving.
const spare = 8

pub type Roster {
  pub readonly records: Set<Slot> = Set(),
  // The most records that it has had since it last gave memory back.
  room: Size = 0,
}
  claim @records.size <= @room <= 4 * @records.size + spare

pub fn Roster.new() -> Roster { Roster {} }

pub fn Roster.add(edit self, record: Slot) {
  @records.add(record)
  @room = max(@room, @records.size)
}

pub fn Roster.remove(edit self, record: Slot) {
  @records.swap_remove(record)

  // Three quarters of the records have to go first, which pays for moving the rest.
  if @room > 4 * @records.size + spare {
    @records.shrink_to_fit()
    @room = @records.size
  }
}
