// What the searches know as they go. Only proofs use this.

part of fragments

// The position of `to` among the edges of `from`, or none if they aren't neighbors.
spec fn edge_between(links: Links, from: Node, to: Node) -> Int? {
  match (from, to) {
    (:record(record), :identifier(identifier)) => links.identifiers_of(record).position(identifier)
    (:identifier(identifier), :record(record)) =>
      records_at(links.carriers, identifier).position(record)
    else => none
  }
}

spec fn is_inside(links: Links, partition: Partition, cluster: Int, node: Node) -> Bool {
  match node {
    :record(record) => partition.number(record) == cluster
    :identifier(identifier) => is_followed(links, partition, cluster, identifier)
  }
}

// An identifier that links is in the component of its carriers.
spec fn component_of(links: Links, node: Node) -> Int {
  match node {
    :record(record) => component(links, record)
    :identifier(identifier) => if links.carrier_count(identifier) > 0 {
      component(links, links.carriers[identifier].records.key_at(0))
    } else {
      -1
    }
  }
}

proof fn neighbors_share_a_component(
  links: Links,
  partition: Partition,
  cluster: Int,
  from: Node,
  to: Node,
) {
  claim if edge_between(links, from, to) is not none
      and is_inside(links, partition, cluster, from)
      and is_inside(links, partition, cluster, to) {
    component_of(links, from) == component_of(links, to)
      and edge_between(links, to, from) is not none
  }

  grouping.linked_records_share_a_component(links)
}

spec fn Searches.root(self, search: Size) -> Int { @met.smallest_in_set(search) }

// The search that a node belongs to now, after all the meetings so far.
spec fn Searches.owner(self, node: Node) -> Int? { @root(try @finder.get(node)) }

spec fn Searches.is_running(self, search: Int) -> Bool { @live.has(search) }

// The node belongs to a search that has run out.
spec fn Searches.is_finished(self, node: Node) -> Bool {
  @owner(node) is some(search) and not @is_running(search)
}

spec fn Search.awaits(self, node: Node, edge: Int) -> Bool {
  any cursor in @cursors.items() { cursor.node == node and cursor.edge <= edge }
}

// A running search has yet to follow this edge.
spec fn Searches.awaits(self, node: Node, edge: Int) -> Bool {
  @owner(node) is some(search)
    and @is_running(search)
    and 0 <= search < @searches.size
    and @searches[search].awaits(node, edge)
}

// Each running search holds just the records and cursors that belong to it.
spec fn Searches.is_tidy(self) -> Bool {
  @running == @live.size()
    and (every search: Size {
      if search < @searches.size {
        0 <= @root(search) < @searches.size
      } else {
        @root(search) == search
      }
    })
    and (every _, search in @finder { search < @searches.size })
    and every search: Size {
      if @is_running(search) {
        search < @searches.size
          and @root(search) == search
          and @holds_its_own(search, @searches[search])
      }
    }
}

spec fn Searches.holds_its_own(self, index: Size, search: Search) -> Bool {
  search.records.size > 0
    and search.records.all_distinct(record => record)
    and (every record: Slot {
      search.records.has(record) == (@owner(:record(record)) == index)
    })
    and every cursor in search.cursors.items() { @owner(cursor.node) == index }
}

// A search only has nodes that are in the cluster, and are connected to each other.
spec fn Searches.is_sound(self, links: Links, partition: Partition, cluster: Int) -> Bool {
  (every node: Node {
    if @owner(node) is not none { is_inside(links, partition, cluster, node) }
  })
    and every a: Node {
      every b: Node {
        if @owner(a) is not none and @owner(a) == @owner(b) {
          component_of(links, a) == component_of(links, b)
        }
      }
    }
}

// Each edge in the cluster that leads out of a search is still to be followed.
spec fn Searches.is_complete(self, links: Links, partition: Partition, cluster: Int) -> Bool {
  every from: Node {
    every to: Node {
      if @owner(from) is not none
          and edge_between(links, from, to) is some(edge)
          and is_inside(links, partition, cluster, to) {
        @owner(to) == @owner(from) or @awaits(from, edge)
      }
    }
  }
}

spec fn Searches.keeps_owners(self, before: Searches) -> Bool {
  @searches.size == before.searches.size
    and (every search: Size { @root(search) == before.root(search) })
    and every node: Node { @owner(node) == before.owner(node) }
}

spec fn Searches.keeps_edges(self, before: Searches) -> Bool {
  every node: Node {
    every edge: Int {
      if before.awaits(node, edge) { @awaits(node, edge) }
    }
  }
}

// Searches a and b, which may be the same, have become one, and it has the node, if there is one.
spec fn Searches.has_joined(self, before: Searches, a: Int, b: Int, added: Node?) -> Bool {
  root = min(a, b)
  @searches.size == before.searches.size
    and (every search: Size {
      @root(search)
        == if before.root(search) == a or before.root(search) == b {
          root
        } else {
          before.root(search)
        }
    })
    and (every node: Node {
      @owner(node)
        == if node == added or before.owner(node) == a or before.owner(node) == b {
          root
        } else {
          before.owner(node)
        }
    })
    and (every search: Size {
      @is_running(search)
        == (before.is_running(search) and (search == root or (search != a and search != b)))
    })
    and @keeps_edges(before)
}

// No node has been lost, no search has run out, and none has started again.
spec fn Searches.keeps_progress(self, before: Searches) -> Bool {
  (every node: Node {
    (before.owner(node) is none or @owner(node) is not none)
      and @is_finished(node) == before.is_finished(node)
  })
    and (every a: Node {
      every b: Node {
        if before.is_finished(a) {
          (@owner(a) == @owner(b)) == (before.owner(a) == before.owner(b))
        }
      }
    })
    and every search: Size {
      if @root(search) == search {
        before.root(search) == search and @is_running(search) == before.is_running(search)
      }
    }
}

// No search has two turns, and none that has run out has one.
spec fn Searches.allows(self, turns: [Size]) -> Bool {
  turns.all_distinct(search => search)
    and every search in turns { @root(search) != search or @is_running(search) }
}

// The fragments are the records of the searches that have run out.
spec fn Searches.has_found(self, fragments: [List<Slot>]) -> Bool {
  are_disjoint(fragments)
    and (every record: Slot {
      is_listed(fragments, record) == @is_finished(:record(record))
    })
    and every fragment in fragments {
      every record: Slot {
        fragment.has(record) == (@owner(:record(record)) == @owner(:record(fragment[0])))
      }
    }
}

proof fn finished_searches_are_whole(
  all: Searches,
  links: Links,
  partition: Partition,
  cluster: Int,
  fragments: [List<Slot>],
) {
  require all.has_found(fragments), all.is_complete(links, partition, cluster)
  claim are_whole(links, partition, cluster, fragments)

  prove every fragment in fragments {
    every a in fragment {
      every identifier: Slot {
        every b: Slot {
          if links.connects(a, identifier, b)
              and is_followed(links, partition, cluster, identifier)
              and partition.number(b) == cluster {
            fragment.has(b)
          }
        }
      }
    }
  } by {
    prove all.is_finished(:record(a))
    prove edge_between(links, :identifier(identifier), :record(b)) is not none
    prove all.owner(:identifier(identifier)) == all.owner(:record(b))
  }
}

proof fn one_search_is_left(all: Searches) {
  require all.live.size() <= 1
  claim every a: Node {
    every b: Node {
      if all.owner(a) is some(first)
          and all.owner(b) is some(second)
          and all.is_running(first)
          and all.is_running(second) {
        first == second
      }
    }
  }
}
