// Finds a shortest chain of links between two records. It searches from both ends, since in a
// tangled cluster the two searches meet long before one would have crossed it.

import ./grouping { component }
import ./links { Links }
import ./slots { Slot }

// Two records, and an identifier that they both carry and that's neither a placeholder nor ignored.
pub data Link<K, I> { from: K, identifier: I, to: K }

pub type Hop = Link<Slot, Slot>

// A breadth-first search.
type Side {
  start: Slot,
  // The link that led to each record that has been reached, apart from the start.
  arrivals: Map<Slot, Hop> = Map(),
  crossed: Set<Slot> = Set(),
  frontier: List<Slot>,
}

// Each link is real, and starts where the one before it ended.
pub spec fn is_chain(links: Links, chain: [Hop], from: Slot, to: Slot) -> Bool {
  (if chain.size == 0 {
    from == to
  } else {
    chain[0].from == from and chain[chain.size - 1].to == to
  })
    and (every at in 1..chain.size { chain[at - 1].to == chain[at].from })
    and every hop in chain { links.connects(hop.from, hop.identifier, hop.to) }
}

spec fn Side.is_sound(self, links: Links) -> Bool {
  every record, hop in @arrivals {
    hop.to == record and links.connects(hop.from, hop.identifier, hop.to)
  }
}

// All the carriers of this identifier have been reached.
spec fn Side.has_crossed(self, links: Links, identifier: Slot) -> Bool {
  every record: Slot {
    if links.carries(record, identifier) { @has_reached(record) }
  }
}

// The search has followed every link of the records that it has reached, but for those that wait.
spec fn Side.is_complete(self, links: Links, waiting: [Slot]) -> Bool {
  every record: Slot {
    every identifier: Slot {
      if @has_reached(record) and links.connects(record, identifier, record) {
        waiting.has(record) or @frontier.has(record) or @crossed.has(identifier)
      }
    }
  }
}

spec fn Side.has_crossed_all(self, links: Links) -> Bool {
  every identifier in @crossed { @has_crossed(links, identifier) }
}

// Returns none if no chain connects the two.
pub fn shortest(links: Links, from: Slot, to: Slot) -> List<Hop>? {
  claim if result is some(chain) { is_chain(links, chain, from, to) }
  claim if component(links, from) == component(links, to) { result is not none }

  var near = Side { start: from, frontier: [from] }, far = Side { start: to, frontier: [to] }
  var meeting: Slot? = if from == to { from } else { none }
  while meeting is none and not near.frontier.is_empty() and not far.frontier.is_empty() {
    invariant near.start == from
      and far.start == to
      and near.is_sound(links)
      and far.is_sound(links)
    invariant meeting is not none
      or (near.is_complete(links, []) and near.has_crossed_all(links) and not near.has_reached(to))
    invariant meeting is not none
      or (far.is_complete(links, []) and far.has_crossed_all(links) and not far.has_reached(from))

    meeting = if near.frontier.size <= far.frontier.size {
      near.widen(links, far)
    } else {
      far.widen(links, near)
    }
  }

  // A side that has run out has reached the whole of its component.
  proof if meeting is none {
    if near.frontier.is_empty() {
      grouping.spreads(links, from, to, record => near.has_reached(record))
    } else {
      grouping.spreads(links, to, from, record => far.has_reached(record))
    }
  }

  middle = try meeting
  backward(near.way_back(middle)) + far.way_back(middle)
}

fn Side.has_reached(self, record: Slot) -> Bool { record == @start or @arrivals.has(record) }

// Reaches the records that are one link further out, and stops at any that the other side has.
fn Side.widen(edit self, links: Links, other: Side) -> Slot? {
  proved require @is_sound(links)
  proved require @is_complete(links, [])
    and @has_crossed_all(links)
    and not @has_reached(other.start)
  claim @is_sound(links) and @start == old @start
  claim result is not none
    or (@is_complete(links, []) and @has_crossed_all(links) and not @has_reached(other.start))

  waiting = replace(edit @frontier, [])
  for at, from in waiting {
    invariant @is_sound(links) and not @has_reached(other.start)
    invariant @is_complete(links, waiting[at..]) and @has_crossed_all(links)

    carried = links.carried[from]
    for identifier in carried {
      invariant @is_sound(links) and not @has_reached(other.start)
      invariant @is_complete(links, waiting[at..]) and @has_crossed_all(links)
      invariant every done: Slot {
        if links.connects(from, done, from) { _rest.has(done) or @crossed.has(done) }
      }

      if not links.is_linking(identifier) or not @crossed.add(identifier) { continue }
      carriers = links.carriers[identifier].records
      for to in carriers {
        invariant @is_sound(links) and not @has_reached(other.start)
        invariant @is_complete(links, waiting[at..])
        invariant every done in @crossed { done == identifier or @has_crossed(links, done) }
        invariant every record in carriers { _rest.has(record) or @has_reached(record) }

        if @has_reached(to) { continue }
        prove links.connects(from, identifier, to)
        @arrivals[to] = Link { from, identifier, to }
        if other.has_reached(to) { return to }
        @frontier.push(to)
      }
    }
  }

  none
}

// Returns the chain from a record that has been reached to the start.
fn Side.way_back(self, record: Slot) -> List<Hop> {
  claim every links: Links {
    if @is_sound(links) { is_chain(links, result, record, @start) }
  }

  var chain = List<Hop>(), at = record
  while at != @start {
    invariant every links: Links {
      if @is_sound(links) { is_chain(links, chain, record, at) }
    }

    hop = @arrivals[at]
    chain.push(flipped(hop))
    at = hop.from
  }

  chain
}

fn backward(chain: [Hop]) -> List<Hop> { chain.reversed().map(flipped) }

fn flipped(hop: Hop) -> Hop {
  Link { from: hop.to, identifier: hop.identifier, to: hop.from }
}
