import ./helpers { clusters_of, links_of }

// Puts records that carry these identifiers in one cluster, and lists what has come off it.
fn fragments_of(records: [List<Slot>], loose_ends: [Slot]) -> List<List<Slot>> {
  found = detached(links_of(3, records), clusters_of([records.size]), 1, loose_ends)
  found.map(fragment => fragment.sorted()).sorted()
}

test "nothing comes off while the loose ends are still connected" {
  expect fragments_of([[0], [0, 1], [1, 2], [2]], [0, 3, 0]).is_empty()
}

test "the short end of a broken chain is found, and the long end is left as the rest" {
  chain: List<List<Slot>> = [[0], [0], [1], [1, 2], [2, 3], [3, 4], [4]]
  expect fragments_of(chain, [1, 2]) == [[0, 1]]
  expect fragments_of(chain, [2, 1]) == [[0, 1]]
}

test "a placeholder holds nothing together" {
  expect fragments_of([[9], [9], [9, 1], [9, 1]], [0, 1, 2, 3]) == [[0], [1]]
}
