// Finds a shortest chain of links between two records. It searches from both ends, since in a
// tangled cluster the two searches meet long before one would have crossed it.

import ./links { Links }
import ./slots { Slot }

// Two records, and an identifier that they both carry and that isn't a placeholder.
pub data Link<K, I> { from: K, identifier: I, to: K }

type Hop = Link<Slot, Slot>

// A breadth-first search.
type Side {
  start: Slot,
  // The link that led to each record that has been reached, apart from the start.
  arrivals: Map<Slot, Hop> = Map(),
  crossed: Set<Slot> = Set(),
  frontier: List<Slot>,
}

// Returns none if no chain connects the two.
pub fn shortest(links: Links, from: Slot, to: Slot) -> List<Hop>? {
  var near = Side { start: from, frontier: [from] }, far = Side { start: to, frontier: [to] }
  var meeting: Slot? = if from == to { from } else { none }
  while meeting is none and not near.frontier.is_empty() and not far.frontier.is_empty() {
    meeting = if near.frontier.size <= far.frontier.size {
      near.widen(links, far)
    } else {
      far.widen(links, near)
    }
  }

  middle = try meeting
  backward(near.way_back(middle)) + far.way_back(middle)
}

fn Side.has_reached(self, record: Slot) -> Bool { record == @start or @arrivals.has(record) }

// Reaches the records that are one link further out, and stops at any that the other side has.
fn Side.widen(edit self, links: Links, other: Side) -> Slot? {
  for from in replace(edit @frontier, []) {
    for identifier in links.carried[from] {
      if links.is_placeholder(identifier) or not @crossed.add(identifier) { continue }
      for to in links.carriers[identifier] {
        if @has_reached(to) { continue }
        @arrivals[to] = Link { from, identifier, to }
        if other.has_reached(to) { return to }
        @frontier.push(to)
      }
    }
  }

  none
}

// Returns the chain from a record that has been reached to the start.
fn Side.way_back(self, record: Slot) -> List<Hop> {
  var chain = List<Hop>(), at = record
  while at != @start {
    hop = @arrivals[at]
    chain.push(flipped(hop))
    at = hop.from
  }

  chain
}

fn backward(chain: [Hop]) -> List<Hop> { chain.reversed().map(flipped) }

fn flipped(hop: Hop) -> Hop {
  Link { from: hop.to, identifier: hop.identifier, to: hop.from }
}
