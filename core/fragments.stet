// Finds the fragments of a cluster that has lost some links, without walking all of it.
//
// A search starts from each loose end, and they take turns to follow one edge. Two that meet become
// one, and one that runs out has found a whole fragment. As soon as a single search is left, all
// that hasn't been found is known to be one fragment. So cutting a few records off a huge cluster
// only takes a few steps.

part proofs/fragments

import graph { UnionFind }
import ./grouping { component }
import ./links { Links, records_at }
import ./partition { Partition }
import ./slots { Slot }

type Node = record(Slot) | identifier(Slot)

// A node, and the next of its edges to follow.
type Cursor { node: Node, edge: Size = 0 }

type Search { cursors: Deque<Cursor> = Deque(), records: List<Slot> = [] }

// A search is known by its index. Of those that have met, only their root in `met` carries on.
type Searches {
  searches: List<Search>,
  finder: Map<Node, Size>,
  met: UnionFind,
  running: Size,
  // The searches that `running` counts.
  live: ProofOnly<SpecSet<Size>> = proof_only(SpecSet<Size>()),
}

pub spec fn is_listed(lists: [List<Slot>], record: Slot) -> Bool {
  any list in lists { list.has(record) }
}

// None of the lists is empty, and no record is there twice.
pub spec fn are_disjoint(lists: [List<Slot>]) -> Bool {
  (every list in lists { list.size > 0 and list.all_distinct(record => record) })
    and every j in 0..lists.size {
      every i in 0..j {
        every record in lists[i] { not lists[j].has(record) }
      }
    }
}

// Whether a search of this cluster goes through an identifier. `leads_into` says why.
pub spec fn is_followed(
  links: Links,
  partition: Partition,
  cluster: Int,
  identifier: Slot,
) -> Bool {
  2 <= links.carrier_count(identifier) <= links.limit
    and not links.ignored.has(identifier)
    and (partition.number(links.carriers[identifier].records.key_at(0)) == cluster
      or partition.number(links.carriers[identifier].records.key_at(1)) == cluster)
}

// Each fragment is some connected records of the cluster.
pub spec fn are_fragments(
  links: Links,
  partition: Partition,
  cluster: Int,
  found: [List<Slot>],
) -> Bool {
  are_disjoint(found) and every fragment in found {
    every record in fragment {
      partition.number(record) == cluster
        and component(links, record) == component(links, fragment[0])
    }
  }
}

// No link that a search would follow leads out of a fragment.
pub spec fn are_whole(
  links: Links,
  partition: Partition,
  cluster: Int,
  found: [List<Slot>],
) -> Bool {
  every fragment in found {
    every a in fragment {
      every identifier: Slot {
        every b: Slot {
          if links.connects(a, identifier, b)
              and is_followed(links, partition, cluster, identifier)
              and partition.number(b) == cluster {
            fragment.has(b)
          }
        }
      }
    }
  }
}

// Returns the records of every fragment but one, which is the rest of the cluster. Only links
// between the cluster's own records count. Each fragment must have one of the loose ends.
internal fn detached(
  links: Links,
  partition: Partition,
  cluster: Int,
  loose_ends: [Slot],
) -> List<List<Slot>> {
  proved require every end in loose_ends { partition.number(end) == cluster }
  claim are_fragments(links, partition, cluster, result)
  claim are_whole(links, partition, cluster, result)
  claim every a in loose_ends {
    every b in loose_ends {
      is_listed(result, a) or is_listed(result, b) or component(links, a) == component(links, b)
    }
  }

  var all = Searches { searches: [], finder: Map(), met: UnionFind.new(), running: 0 }
  for at, record in loose_ends {
    invariant all.is_tidy() and all.running == all.searches.size
    invariant every end in loose_ends[..at] { all.owner(:record(end)) is not none }

    all.start(record)
  }

  var turns = Deque.of(List.filled_by(all.running, search => Size(search)))
  var fragments = List<List<Slot>>()
  while all.running > 1 {
    invariant all.is_tidy()
    invariant all.allows(turns.items())
    invariant all.has_found(fragments)
    invariant all.is_sound(links, partition, cluster)
    invariant all.is_complete(links, partition, cluster)
    invariant every end in loose_ends { all.owner(:record(end)) is not none }

    search = turns.pop_front() else panic("each running search has a turn")
    if not all.is_root(search) { continue }

    if all.advance(search, links, partition, cluster) {
      turns.push_back(search)
    } else {
      fragments.push(all.finish(search))
    }
  }

  proof finished_searches_are_whole(all, links, partition, cluster, fragments)
  proof one_search_is_left(all)
  fragments
}

fn leads_into(cluster: Int, node: Node, links: Links, partition: Partition) -> Bool {
  claim result == is_inside(links, partition, cluster, node)

  match node {
    :record(record) => partition.is_in(record, cluster)

    // If an identifier linked before the change, its carriers are all in one cluster, apart from
    // the changed record. So two of them show whether the rest are worth a look. If it didn't, the
    // cluster never depended on it.
    :identifier(identifier) => {
      carriers = links.carriers[identifier].records
      if carriers.size < 2 or not links.is_linking(identifier) { return false }
      partition.is_in(carriers.key_at(0), cluster) or partition.is_in(carriers.key_at(1), cluster)
    }
  }
}

fn Searches.start(edit self, record: Slot) {
  proved require @is_tidy()
  claim @is_tidy() and @keeps_edges(old self)
  claim if (old self).owner(:record(record)) is none {
    @searches.size == old @searches.size + 1
      and @running == old @running + 1
      and (every node: Node {
        @owner(node)
          == if node == :record(record) { old @searches.size } else { (old self).owner(node) }
      })
      and (every node: Node { (old self).owner(node) != old @searches.size })
      and (every search: Size {
        @is_running(search) == ((old self).is_running(search) or search == old @searches.size)
      })
      and every edge: Size { @awaits(:record(record), edge) }
  } else {
    identical(self, old self)
  }

  if @finder.has(:record(record)) { return }
  search = @searches.size
  @searches.push(Search {})
  @running += 1
  @live = proof_only(@live.with_key(search))
  @finder[:record(record)] = search
  @searches[search].add(:record(record))
}

// Whether the search has carried on from all of its meetings.
fn Searches.is_root(edit self, search: Size) -> Bool {
  claim result == (@root(search) == search)
  claim @keeps_owners(old self) and identical(self, Searches { ..old self, met: @met })

  @met.find(search) == search
}

// Takes one step, or returns false if the search has run out.
fn Searches.advance(
  edit self,
  search: Size,
  links: Links,
  partition: Partition,
  cluster: Int,
) -> Bool {
  proved require @is_tidy() and @is_running(search)
  proved require @is_sound(links, partition, cluster) and @is_complete(links, partition, cluster)
  claim @is_tidy()
  claim @is_sound(links, partition, cluster)
  claim @is_complete(links, partition, cluster)
  claim @keeps_progress(old self)
  claim result or (@is_running(search) and @searches[search].cursors.is_empty())

  spec before = self
  node = @next_neighbor(search, links) else return false
  if leads_into(cluster, node, links, partition) {
    prove every from: Node {
      if @owner(from) == search and edge_between(links, from, node) is not none {
        component_of(links, from) == component_of(links, node) and not before.is_finished(node)
      }
    } by {
      neighbors_share_a_component(links, partition, cluster, from, node)
    }

    prove not @is_finished(node)
    prove every from: Node {
      if @owner(from) == search { component_of(links, from) == component_of(links, node) }
    }

    @reach(search, node)
  }

  true
}

// Ends a search that has run out, and returns its records.
fn Searches.finish(edit self, search: Size) -> List<Slot> {
  proved require @is_tidy() and @is_running(search) and @searches[search].cursors.is_empty()
  claim @is_tidy() and @keeps_owners(old self) and @keeps_edges(old self)
  claim every other: Size {
    @is_running(other) == (other != search and (old self).is_running(other))
  }

  claim result.size > 0 and result.all_distinct(record => record)
  claim every record: Slot { result.has(record) == (@owner(:record(record)) == search) }

  @running -= 1
  @live = proof_only(@live.without(search))
  replace(edit @searches[search].records, [])
}

// Follows one edge, or returns none if the search has run out. The node goes to the back of the
// queue, so that an identifier with many carriers doesn't hold up the others.
fn Searches.next_neighbor(edit self, search: Size, links: Links) -> Node? {
  proved require @is_tidy() and @is_running(search)
  claim @is_tidy() and @keeps_owners(old self) and identical(@live, old @live)
  claim every from: Node {
    every to: Node {
      if edge_between(links, from, to) is some(edge) and (old self).awaits(from, edge) {
        @awaits(from, edge) or (@owner(from) == search and result == to)
      }
    }
  }

  claim if result is some(to) {
    any from: Node {
      @owner(from) == search and edge_between(links, from, to) is not none
    }
  } else {
    @searches[search].cursors.is_empty()
  }

  @searches[search].next_neighbor(links)
}

fn Search.next_neighbor(edit self, links: Links) -> Node? {
  claim @records == old @records
  claim every cursor in @cursors.items() {
    any earlier in (old @cursors).items() { earlier.node == cursor.node }
  }

  claim every from: Node {
    every to: Node {
      if edge_between(links, from, to) is some(edge) and (old self).awaits(from, edge) {
        @awaits(from, edge) or result == to
      }
    }
  }

  claim if result is some(to) {
    any cursor in (old @cursors).items() { edge_between(links, cursor.node, to) is not none }
  } else {
    @cursors.is_empty()
  }

  while @cursors.pop_front() is some(cursor) {
    neighbor = neighbor_at(cursor, links) else continue
    @cursors.push_back(Cursor { ..cursor, edge: cursor.edge + 1 })
    return neighbor
  }

  none
}

fn neighbor_at(cursor: Cursor, links: Links) -> Node? {
  claim every to: Node {
    (result == to) == (edge_between(links, cursor.node, to) == cursor.edge)
  }

  claim every to: Node {
    if result is none and edge_between(links, cursor.node, to) is some(edge) { edge < cursor.edge }
  }

  match cursor.node {
    :record(record) => :identifier(try key_at(links.carried[record], cursor.edge))
    :identifier(identifier) => :record(try key_at(links.carriers[identifier].records, cursor.edge))
  }
}

fn key_at(slots: Set<Slot>, at: Size) -> Slot? {
  if at < slots.size { slots.key_at(at) } else { none }
}

fn Searches.reach(edit self, search: Size, node: Node) {
  proved require @is_tidy() and @is_running(search) and not @is_finished(node)
  claim @is_tidy()
  claim @has_joined(old self, search, (old self).owner(node) else search, node)
  claim if (old self).owner(node) is none {
    every edge: Size { @awaits(node, edge) }
  }

  if @finder.get(node) is some(finder) {
    other = @met.find(finder)
    if other != search { @join(search, other) }
    return
  }

  @finder[node] = search
  @searches[search].add(node)
}

fn Searches.join(edit self, a: Size, b: Size) {
  proved require @is_tidy() and @is_running(a) and @is_running(b) and a != b
  claim @is_tidy()
  claim @has_joined(old self, a, b, none)

  _ = @met.union(a, b)
  @running -= 1

  root = @met.find(a)
  loser = if root == a { b } else { a }
  @live = proof_only(@live.without(loser))
  other = replace(edit @searches[loser], Search {})
  @searches[root].absorb(other)

  prove every node: Node {
    @owner(node) == if (old self).owner(node) == loser { root } else { (old self).owner(node) }
  }

  prove every record in (old @searches)[a].records { not (old @searches)[b].records.has(record) }
  prove @holds_its_own(root, @searches[root])
}

fn Search.add(edit self, node: Node) {
  claim @cursors.items() == (old @cursors).items() + [Cursor { node }]
  claim @records == if node is :record(record) { old @records + [record] } else { old @records }

  @cursors.push_back(Cursor { node })
  if node is :record(record) { @records.push(record) }
}

fn Search.absorb(edit self, take other: Search) {
  claim @records == old @records + old other.records or @records == old other.records + old @records
  claim @cursors.items() == (old @cursors).items() + (old other.cursors).items()
    or @cursors.items() == (old other.cursors).items() + (old @cursors).items()

  // The smaller is copied into the larger, so nothing is copied more than log n times.
  if @size() < other.size() { swap(edit self, edit other) }
  @records.extend(other.records)
  spec kept = @cursors.items()
  for at, cursor in other.cursors {
    invariant @cursors.items() == kept + other.cursors.items()[..at]

    @cursors.push_back(cursor)
  }
}

fn Search.size(self) -> Int { @cursors.size + @records.size }
