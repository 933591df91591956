// Finds the fragments of a cluster that has lost some links, without walking all of it.
//
// A search starts from each loose end, and they take turns to follow one edge. Two that meet become
// one, and one that runs out has found a whole fragment. As soon as a single search is left, all
// that hasn't been found is known to be one fragment. So cutting a few records off a huge cluster
// only takes a few steps.

import graph { UnionFind }
import ./links { Links }
import ./partition { Partition }
import ./slots { Slot }

type Node = record(Slot) | identifier(Slot)

// A node, and the next of its edges to follow.
type Cursor { node: Node, edge: Size = 0 }

type Search { cursors: Deque<Cursor> = Deque(), records: List<Slot> = [] }

// A search is known by its index. Of those that have met, only their root in `met` carries on.
type Searches { searches: List<Search>, finder: Map<Node, Size>, met: UnionFind, running: Size }

// Returns the records of every fragment but one, which is the rest of the cluster. Only links
// between the cluster's own records count. Each fragment must have one of the loose ends.
pub fn detached(
  links: Links,
  partition: Partition,
  cluster: Int,
  loose_ends: [Slot],
) -> List<List<Slot>> {
  var all = Searches { searches: [], finder: Map(), met: UnionFind.new(), running: 0 }
  for record in loose_ends { all.start(record) }

  var turns = Deque.of(List.filled_by(all.running, search => Size(search)))
  var fragments = List<List<Slot>>()
  while all.running > 1 {
    search = turns.pop_front() else panic("each running search has a turn")
    if all.met.find(search) != search { continue }

    if all.next_neighbor(search, links) is some(node) {
      if leads_into(cluster, node, links, partition) { all.reach(search, node) }
      turns.push_back(search)
    } else {
      fragments.push(replace(edit all.searches[search].records, []))
      all.running -= 1
    }
  }

  fragments
}

fn leads_into(cluster: Int, node: Node, links: Links, partition: Partition) -> Bool {
  match node {
    :record(record) => partition.is_in(record, cluster)

    // If an identifier linked before the change, its carriers are all in one cluster, apart from
    // the changed record. So two of them show whether the rest are worth a look. If it didn't, the
    // cluster never depended on it.
    :identifier(identifier) => {
      carriers = links.carriers[identifier]
      if carriers.size < 2 or links.is_placeholder(identifier) { return false }
      partition.is_in(carriers.key_at(0), cluster) or partition.is_in(carriers.key_at(1), cluster)
    }
  }
}

fn Searches.start(edit self, record: Slot) {
  if @finder.has(:record(record)) { return }
  @searches.push(Search {})
  @running += 1
  @reach(@searches.size - 1, :record(record))
}

// Follows one edge, or returns none if the search has run out. The node goes to the back of the
// queue, so that an identifier with many carriers doesn't hold up the others.
fn Searches.next_neighbor(edit self, search: Size, links: Links) -> Node? {
  edit cursors = @searches[search].cursors
  while cursors.pop_front() is some(cursor) {
    neighbor = neighbor_at(cursor, links) else continue
    cursors.push_back(Cursor { ..cursor, edge: cursor.edge + 1 })
    return neighbor
  }

  none
}

fn neighbor_at(cursor: Cursor, links: Links) -> Node? {
  match cursor.node {
    :record(record) => :identifier(try key_at(links.carried[record], cursor.edge))
    :identifier(identifier) => :record(try key_at(links.carriers[identifier], cursor.edge))
  }
}

fn key_at(slots: Set<Slot>, at: Size) -> Slot? {
  if at < slots.size { slots.key_at(at) } else { none }
}

fn Searches.reach(edit self, search: Size, node: Node) {
  if @finder.get(node) is some(finder) {
    other = @met.find(finder)
    if other != search { @join(search, other) }
    return
  }

  @finder[node] = search
  @searches[search].cursors.push_back(Cursor { node })
  if node is :record(record) { @searches[search].records.push(record) }
}

fn Searches.join(edit self, a: Size, b: Size) {
  _ = @met.union(a, b)
  @running -= 1

  root = @met.find(a)
  var other = replace(edit @searches[if root == a { b } else { a }], Search {})

  // The smaller is copied into the larger, so nothing is copied more than log n times.
  edit kept = @searches[root]
  if kept.size() < other.size() { swap(edit kept, edit other) }
  kept.records.extend(other.records)
  for cursor in other.cursors { kept.cursors.push_back(cursor) }
}

fn Search.size(self) -> Int { @cursors.size + @records.size }
