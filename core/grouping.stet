// What regrouping the records from scratch would find. This is the standard that the clusters are
// proved against, so it's written from the links alone, and none of it runs.

import ./links { Links }
import ./partition { Partition }
import ./slots { Slot }

// Each record but the last is linked to the next, by the identifier at the same position.
pub spec data Path { records: List<Slot>, identifiers: List<Slot> }

pub spec fn Path.leads(self, links: Links, from: Slot, to: Slot) -> Bool {
  @records.size == @identifiers.size + 1
    and @records[0] == from
    and @records[@identifiers.size] == to
    and every at, identifier in @identifiers {
      links.connects(@records[at], identifier, @records[at + 1])
    }
}

pub spec fn are_connected(links: Links, a: Slot, b: Slot) -> Bool {
  opaque
  any path: Path { path.leads(links, a, b) }
}

// A component is a record and all those that are connected to it. Each is known by its lowest slot,
// so that being connected is just an equality.
pub spec fn component(links: Links, record: Slot) -> Int {
  opaque
  lowest_connected(links, record, record)
}

// Two records are in the same cluster exactly when they're connected.
pub spec fn is_grouped(links: Links, partition: Partition) -> Bool {
  every a: Slot {
    every b: Slot {
      if partition.has(a) and partition.has(b) {
        (partition.number(a) == partition.number(b)) == (component(links, a) == component(links, b))
      }
    }
  }
}

// The records of each cluster are connected.
pub spec fn is_connected(links: Links, partition: Partition) -> Bool {
  every a: Slot {
    every b: Slot {
      if partition.has(a) and partition.number(a) == partition.number(b) {
        component(links, a) == component(links, b)
      }
    }
  }
}

// The two records of each pair are connected.
pub spec fn are_real(links: Links, pairs: [(Slot, Slot)]) -> Bool {
  every pair in pairs { component(links, pair.0) == component(links, pair.1) }
}

// The lowest slot up to `top` that's connected to the record, or else -1.
spec fn lowest_connected(links: Links, record: Slot, top: Slot) -> Int {
  decreases top
  claim -1 <= result <= top
  claim result == -1 or are_connected(links, record, Slot(result))
  claim every other in 0..top + 1 {
    if are_connected(links, record, other) { 0 <= result <= other }
  }

  lower = if top == 0 { -1 } else { lowest_connected(links, record, top - 1) }
  if lower == -1 and are_connected(links, record, top) { top } else { lower }
}

pub proof fn same_component_is_connected(links: Links, a: Slot, b: Slot) {
  claim (component(links, a) == component(links, b)) == are_connected(links, a, b)

  // Being connected is reflexive, symmetric and transitive, so connected records have the same
  // lowest slot, and records with the same lowest slot are connected through it.
  connected_to_itself(links, a)
  first = Slot(lowest_connected(links, a, a))
  second = Slot(lowest_connected(links, b, b))
  connected_backward(links, b, second)
  connected_onward(links, b, a, first)
}

pub proof fn linked_records_share_a_component(links: Links) {
  claim links.all((a, b) => component(links, a) == component(links, b))

  prove every a: Slot {
    every identifier: Slot {
      every b: Slot {
        if links.connects(a, identifier, b) { component(links, a) == component(links, b) }
      }
    }
  } by {
    path_connects(links, Path { records: [a, b], identifiers: [identifier] }, a, b)
    same_component_is_connected(links, a, b)
  }
}

// Whatever passes along every link is true of a whole component, if it's true of one record.
pub proof fn spreads(links: Links, from: Slot, to: Slot, holds: fn(Slot) -> Bool) {
  require links.all((a, b) => holds(b) or not holds(a))
  claim if component(links, from) == component(links, to) and holds(from) { holds(to) }

  same_component_is_connected(links, from, to)
  unfold are_connected(links, from, to)
  prove every path: Path {
    if path.leads(links, from, to) and holds(from) { holds(to) }
  } by {
    prove every at in 0..path.records.size { holds(path.records[at]) }
  }
}

proof fn path_connects(links: Links, path: Path, a: Slot, b: Slot) {
  claim if path.leads(links, a, b) { are_connected(links, a, b) }
}

proof fn connected_to_itself(links: Links, a: Slot) {
  claim are_connected(links, a, a)

  path_connects(links, Path { records: [a], identifiers: [] }, a, a)
}

proof fn connected_backward(links: Links, a: Slot, b: Slot) {
  claim if are_connected(links, a, b) { are_connected(links, b, a) }

  prove every path: Path {
    if path.leads(links, a, b) { are_connected(links, b, a) }
  } by {
    back = Path { records: path.records.reversed(), identifiers: path.identifiers.reversed() }
    prove back.leads(links, b, a)
  }
}

proof fn connected_onward(links: Links, a: Slot, b: Slot, c: Slot) {
  claim if are_connected(links, a, b) and are_connected(links, b, c) { are_connected(links, a, c) }

  prove every first: Path {
    every second: Path {
      if first.leads(links, a, b) and second.leads(links, b, c) { are_connected(links, a, c) }
    }
  } by {
    whole = Path {
      records: first.records + second.records[1..],
      identifiers: first.identifiers + second.identifiers,
    }

    prove whole.leads(links, a, c)
  }
}
