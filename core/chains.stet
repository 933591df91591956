// Finds a shortest chain of links between two records. It searches from both ends, since in a
// tangled cluster the two searches meet long before one would have crossed it.

import ./links { Links }
import ./slots { Slot }

// Two records, and an identifier that they both carry and that isn't a placeholder.
pub data Link<K, I> { from: K, identifier: I, to: K }

pub type Hop = Link<Slot, Slot>

// A breadth-first search.
type Side {
  start: Slot,
  // The link that led to each record that has been reached, apart from the start.
  arrivals: Map<Slot, Hop> = Map(),
  crossed: Set<Slot> = Set(),
  frontier: List<Slot>,
}

// Each link is real, and starts where the one before it ended.
pub spec fn is_chain(links: Links, chain: [Hop], from: Slot, to: Slot) -> Bool {
  (if chain.size == 0 {
    from == to
  } else {
    chain[0].from == from and chain[chain.size - 1].to == to
  })
    and (every at in 1..chain.size { chain[at - 1].to == chain[at].from })
    and every hop in chain { links.connects(hop.from, hop.identifier, hop.to) }
}

spec fn Side.is_sound(self, links: Links) -> Bool {
  every record, hop in @arrivals {
    hop.to == record and links.connects(hop.from, hop.identifier, hop.to)
  }
}

// Returns none if no chain connects the two.
pub fn shortest(links: Links, from: Slot, to: Slot) -> List<Hop>? {
  claim if result is some(chain) { is_chain(links, chain, from, to) }

  var near = Side { start: from, frontier: [from] }, far = Side { start: to, frontier: [to] }
  var meeting: Slot? = if from == to { from } else { none }
  while meeting is none and not near.frontier.is_empty() and not far.frontier.is_empty() {
    invariant near.start == from
      and far.start == to
      and near.is_sound(links)
      and far.is_sound(links)

    meeting = if near.frontier.size <= far.frontier.size {
      near.widen(links, far)
    } else {
      far.widen(links, near)
    }
  }

  middle = try meeting
  backward(near.way_back(middle)) + far.way_back(middle)
}

fn Side.has_reached(self, record: Slot) -> Bool { record == @start or @arrivals.has(record) }

// Reaches the records that are one link further out, and stops at any that the other side has.
fn Side.widen(edit self, links: Links, other: Side) -> Slot? {
  proved require @is_sound(links)
  claim @is_sound(links) and @start == old @start

  for from in replace(edit @frontier, []) {
    invariant @is_sound(links)

    for identifier in links.carried[from] {
      invariant @is_sound(links)

      if links.is_placeholder(identifier) or not @crossed.add(identifier) { continue }
      for to in links.carriers[identifier] {
        invariant @is_sound(links)

        if @has_reached(to) { continue }
        prove links.connects(from, identifier, to)
        @arrivals[to] = Link { from, identifier, to }
        if other.has_reached(to) { return to }
        @frontier.push(to)
      }
    }
  }

  none
}

// Returns the chain from a record that has been reached to the start.
fn Side.way_back(self, record: Slot) -> List<Hop> {
  claim every links: Links {
    if @is_sound(links) { is_chain(links, result, record, @start) }
  }

  var chain = List<Hop>(), at = record
  while at != @start {
    invariant every links: Links {
      if @is_sound(links) { is_chain(links, chain, record, at) }
    }

    hop = @arrivals[at]
    chain.push(flipped(hop))
    at = hop.from
  }

  chain
}

fn backward(chain: [Hop]) -> List<Hop> { chain.reversed().map(flipped) }

fn flipped(hop: Hop) -> Hop {
  Link { from: hop.to, identifier: hop.identifier, to: hop.from }
}
