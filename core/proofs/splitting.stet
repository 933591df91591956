// Why the splits are the right ones. Only proofs use this.

part of splitting

spec fn are_parts(parts: [List<Slot>], partition: Partition, cluster: Int) -> Bool {
  are_disjoint(parts) and every part in parts {
    every record in part { partition.number(record) == cluster }
  }
}

// The two are in the same part, or are both in the rest.
spec fn are_together(parts: [List<Slot>], a: Slot, b: Slot) -> Bool {
  every part in parts { part.has(a) == part.has(b) }
}

spec fn divide_alike(
  parts: [List<Slot>],
  others: [List<Slot>],
  partition: Partition,
  cluster: Int,
) -> Bool {
  every a: Slot {
    every b: Slot {
      if partition.number(a) == cluster and partition.number(b) == cluster {
        are_together(parts, a, b) == are_together(others, a, b)
      }
    }
  }
}

spec fn has_same_parts(parts: [List<Slot>], others: [List<Slot>]) -> Bool {
  parts.size == others.size
    and parts.sum(part => part.size) == others.sum(part => part.size)
    and (every part in parts {
      any other in others { other.size == part.size }
    })
    and (every record: Slot { is_listed(parts, record) == is_listed(others, record) })
    and every a: Slot {
      every b: Slot { are_together(parts, a, b) == are_together(others, a, b) }
    }
}

spec fn is_ranked(parts: [List<Slot>], partition: Partition) -> Bool {
  every part in parts {
    part.size > 0
      and parts[0].size > 0
      and partition.is_oldest_first(part)
      and (part.size < parts[0].size
        or (part.size == parts[0].size and not partition.is_older(part[0], parts[0][0])))
  }
}

// What's left of the cluster without these parts has a better right to the number than any of them.
spec fn are_losers(parts: [List<Slot>], partition: Partition, cluster: Int) -> Bool {
  rest_size = partition.size(cluster) - parts.sum(part => part.size)
  parts.size > 0 and are_parts(parts, partition, cluster) and every part in parts {
    partition.is_oldest_first(part)
      and (part.size < rest_size
        or (part.size == rest_size and any record: Slot {
          partition.number(record) == cluster
            and not is_listed(parts, record)
            and partition.is_older(record, part[0])
        }))
  }
}

// Only the split's parts have moved or been given numbers.
spec fn moves_only(split: Split<Slot>, before: Partition, after: Partition) -> Bool {
  (every record: Slot {
    if after.number(record) is some(number) {
      before.number(record) == number or has_part(split, number)
    }
  }) and every number: Int { after.is_retired(number) == before.is_retired(number) }
}

proof fn sorting_keeps_parts(
  sorted: [List<Slot>],
  parts: [List<Slot>],
  partition: Partition,
  cluster: Int,
) {
  require are_parts(parts, partition, cluster), sorted.size == parts.size
  require every i in 0..parts.size { is_permutation(sorted[i], parts[i]) }
  claim are_parts(sorted, partition, cluster) and has_same_parts(sorted, parts)

  prove every i in 0..parts.size {
    every record: Slot { sorted[i].has(record) == parts[i].has(record) }
  }
}

proof fn ranking_keeps_parts(
  ranked: [List<Slot>],
  parts: [List<Slot>],
  partition: Partition,
  cluster: Int,
) {
  require are_parts(parts, partition, cluster), is_permutation(ranked, parts)
  claim are_parts(ranked, partition, cluster) and has_same_parts(ranked, parts)
}

proof fn rest_is_a_part(parts: [List<Slot>], rest: List<Slot>, partition: Partition, cluster: Int) {
  require are_parts(parts, partition, cluster), rest.size > 0, rest.all_distinct(record => record)
  require every record: Slot {
    rest.has(record) == (partition.number(record) == cluster and not is_listed(parts, record))
  }

  claim are_parts(parts + [rest], partition, cluster)
  claim divide_alike(parts + [rest], parts, partition, cluster)
  claim every record: Slot {
    if partition.number(record) == cluster { is_listed(parts + [rest], record) }
  }
}

// If the ranked parts make up the whole cluster, the first is what's left without the others.
proof fn winner_stays(parts: [List<Slot>], partition: Partition, cluster: Int) {
  require parts.size > 1, are_parts(parts, partition, cluster), is_ranked(parts, partition)
  require every record: Slot {
    if partition.number(record) == cluster { is_listed(parts, record) }
  }

  claim are_losers(parts[1..], partition, cluster)
  claim divide_alike(parts[1..], parts, partition, cluster)

  joined_parts(parts)
  partition.list_size(cluster, parts.flat_map(part => part))
}

proof fn joined_parts(parts: [List<Slot>]) {
  require are_disjoint(parts)

  spec all = parts.flat_map(part => part)
  claim all.size == parts.sum(part => part.size) and all.all_distinct(record => record)
  claim every record: Slot { all.has(record) == is_listed(parts, record) }

  if parts.size > 0 {
    joined_parts(parts[..parts.size - 1])
    prove all == parts[..parts.size - 1].flat_map(part => part) + parts[parts.size - 1]
  }
}

proof fn losers_have_left(
  split: Split<Slot>,
  parts: [List<Slot>],
  before: Partition,
  after: Partition,
) {
  require are_losers(parts, before, split.cluster),
    after.keeps_records(before),
    retires_for_good(before, after)
  require split.parts.size == parts.size, after.highest == before.highest + parts.size
  require every i in 0..parts.size {
    split.parts[i].cluster == before.highest + 1 + i and split.parts[i].records == parts[i]
  }

  require every i in 0..parts.size {
    every record in parts[i] { after.number(record) == split.parts[i].cluster }
  }

  require every record: Slot {
    is_listed(parts, record) or after.number(record) == before.number(record)
  }

  require after.size(split.cluster) == before.size(split.cluster) - parts.sum(part => part.size)
  claim is_split(split, before, after)
  claim moves_only(split, before, after)
  claim every a: Slot {
    every b: Slot {
      if before.number(a) == split.cluster and before.number(b) == split.cluster {
        (after.number(a) == after.number(b)) == are_together(parts, a, b)
      }
    }
  }

  prove every i in 0..parts.size { after.lists(split.parts[i].cluster, parts[i]) }
  prove every i in 0..parts.size {
    after.members.has(split.parts[i].cluster)
      and after.outranks(split.cluster, split.parts[i].cluster)
  } by {
    after.list_size(split.parts[i].cluster, parts[i])
    prove after.serial(parts[i][0]) == after.first_serial(split.parts[i].cluster)
  }

  prove every number in before.highest + 1..after.highest + 1 {
    split.parts[number - before.highest - 1].cluster == number and after.members.has(number)
  }

  prove every number, roster in before.members { after.members.has(number) } by {
    prove before.number(roster.records.key_at(0)) == number
  }
}

spec fn is_rising(divisions: [Division]) -> Bool {
  every j in 0..divisions.size {
    every i in 0..j { divisions[i].cluster < divisions[j].cluster }
  }
}

spec fn is_pending(divisions: [Division], cluster: Int) -> Bool {
  any division in divisions { division.cluster == cluster }
}

spec fn are_by_cluster(
  by_cluster: Map<Int, List<Slot>>,
  partition: Partition,
  loose_ends: [Slot],
) -> Bool {
  (every cluster, ends in by_cluster {
    every end in ends { partition.number(end) == cluster }
  })
    and every end in loose_ends {
      partition.number(end) is some(cluster)
        and by_cluster.get(cluster) is some(ends)
        and ends.has(end)
    }
}

// All that `fragments.detached` says of a cluster.
spec fn is_searched(
  links: Links,
  partition: Partition,
  loose_ends: [Slot],
  cluster: Int,
  found: [List<Slot>],
) -> Bool {
  opaque
  are_fragments(links, partition, cluster, found)
    and are_whole(links, partition, cluster, found)
    and rest_ends_meet(links, partition, loose_ends, cluster, found)
}

spec fn are_broken(
  broken: [Division],
  links: Links,
  partition: Partition,
  loose_ends: [Slot],
) -> Bool {
  is_rising(broken)
    and (every division in broken { are_parts(division.parts, partition, division.cluster) })
    and every cluster: Int {
      is_searched(links, partition, loose_ends, cluster, fragments_of(broken, cluster))
    }
}

spec fn fragments_of(broken: [Division], cluster: Int) -> [List<Slot>] {
  opaque

  claim if is_pending(broken, cluster) {
    any division in broken { division.cluster == cluster and division.parts == result }
  } else {
    result == []
  }

  claim if is_rising(broken) {
    every division in broken { division.cluster != cluster or division.parts == result }
  }

  if broken.find_where(division => division.cluster == cluster) is some(at) {
    broken[at].parts
  } else {
    []
  }
}

// The fragment that has a record, or else the rest of its cluster.
spec fn piece_in(found: [List<Slot>], rest: Fragment, record: Slot) -> Fragment {
  opaque

  claim is_listed(found, record) or result == rest
  claim if are_disjoint(found) {
    every fragment in found {
      if fragment.has(record) { result == :detached(fragment[0]) }
    }
  }

  if found.find_where(fragment => fragment.has(record)) is some(at) {
    :detached(found[at][0])
  } else {
    rest
  }
}

spec fn piece(broken: [Division], partition: Partition, record: Slot) -> Fragment {
  cluster = partition.number(record) else no_cluster
  piece_in(fragments_of(broken, cluster), :rest_of(cluster), record)
}

spec fn root(
  joined: DisjointSets<Fragment>,
  broken: [Division],
  partition: Partition,
  record: Slot,
) -> Fragment {
  joined.root(piece(broken, partition, record))
}

spec fn is_known_as(broken: [Division], record: Slot, known: Fragment) -> Bool {
  any division in broken {
    any fragment in division.parts { fragment.has(record) and known == :detached(fragment[0]) }
  }
}

spec fn are_pieces_connected(broken: [Division], links: Links, partition: Partition) -> Bool {
  every a: Slot {
    every b: Slot {
      if partition.has(a)
          and partition.has(b)
          and piece(broken, partition, a) == piece(broken, partition, b) {
        component(links, a) == component(links, b)
      }
    }
  }
}

spec fn joins_connected(
  joined: DisjointSets<Fragment>,
  broken: [Division],
  links: Links,
  partition: Partition,
) -> Bool {
  every a: Slot {
    every b: Slot {
      if partition.has(a)
          and partition.has(b)
          and root(joined, broken, partition, a) == root(joined, broken, partition, b) {
        component(links, a) == component(links, b)
      }
    }
  }
}

spec fn joins_components(
  joined: DisjointSets<Fragment>,
  broken: [Division],
  links: Links,
  partition: Partition,
) -> Bool {
  every a: Slot {
    every b: Slot {
      if partition.has(a) and partition.has(b) {
        (root(joined, broken, partition, a) == root(joined, broken, partition, b))
          == (component(links, a) == component(links, b))
      }
    }
  }
}

spec fn are_by_root(
  parts: [List<Slot>],
  joined: DisjointSets<Fragment>,
  rest: Fragment,
  found: [List<Slot>],
) -> Bool {
  are_disjoint(parts)
    and (every part in parts {
      every record in part { is_listed(found, record) }
    })
    and every a: Slot {
      every b: Slot {
        are_together(parts, a, b)
          == (joined.root(piece_in(found, rest, a)) == joined.root(piece_in(found, rest, b)))
      }
    }
}

// Each cluster but those that are pending has been split into its components.
spec fn is_split_but_for(
  pending: [Division],
  splits: [Split<Slot>],
  links: Links,
  before: Partition,
  now: Partition,
) -> Bool {
  are_splits(splits, before, now)
    and (every number: Int { now.is_retired(number) == before.is_retired(number) })
    and (every split in splits {
      every division in pending { split.cluster < division.cluster }
    })
    and (every record: Slot {
      if before.number(record) is some(cluster) and is_pending(pending, cluster) {
        now.number(record) == cluster
      }
    })
    and every a: Slot {
      every b: Slot {
        if before.number(a) is some(cluster) and before.has(b) {
          (now.number(a) == now.number(b))
            == (before.number(b) == cluster
              and (is_pending(pending, cluster) or component(links, a) == component(links, b)))
        }
      }
    }
}

proof fn sorting_keeps_broken(
  broken: [Division],
  unsorted: [Division],
  by_cluster: Map<Int, List<Slot>>,
  links: Links,
  partition: Partition,
  loose_ends: [Slot],
) {
  require is_permutation(broken, unsorted), unsorted.all_distinct(division => division.cluster)
  require every j in 0..broken.size {
    every i in 0..j { broken[i].cluster <= broken[j].cluster }
  }

  require every division in unsorted {
    is_searched(links, partition, loose_ends, division.cluster, division.parts)
  }

  require every end in loose_ends {
    if partition.number(end) is some(cluster) { by_cluster.has(cluster) }
  }

  require every cluster, _ in by_cluster {
    is_pending(unsorted, cluster) or is_searched(links, partition, loose_ends, cluster, [])
  }

  claim are_broken(broken, links, partition, loose_ends)
}

proof fn index_has_pieces(detached: Map<Slot, Fragment>, broken: [Division], partition: Partition) {
  require is_rising(broken),
    every division in broken { are_parts(division.parts, partition, division.cluster) }
  require every division in broken {
    every fragment in division.parts {
      every record in fragment { detached.has(record) }
    }
  }

  require every record, known in detached { is_known_as(broken, record, known) }
  claim every record, known in detached {
    partition.has(record) and piece(broken, partition, record) == known
  }

  claim every record: Slot {
    if partition.number(record) is some(cluster) and not detached.has(record) {
      piece(broken, partition, record) == :rest_of(cluster)
    }
  }
}

// Each piece is connected, and no link that a search would follow leaves one.
proof fn pieces_are_whole(
  broken: [Division],
  links: Links,
  partition: Partition,
  loose_ends: [Slot],
  new_links: [(Slot, Slot)],
) {
  require is_repairable(links, partition, loose_ends, new_links),
    are_broken(broken, links, partition, loose_ends)
  claim are_pieces_connected(broken, links, partition)
  claim is_tied(links, partition, [], record => piece(broken, partition, record))

  prove every record: Slot {
    if partition.number(record) is some(cluster) {
      match piece(broken, partition, record) {
        :detached(first) => component(links, first) == component(links, record)
        :rest_of(whole) => whole == cluster and not is_listed(fragments_of(broken, cluster), record)
      }
    }
  }

  prove every cluster: Int {
    has_one_rest(links, partition, cluster, fragments_of(broken, cluster))
  } by {
    repair.rest_is_connected(
      links,
      partition,
      loose_ends,
      new_links,
      cluster,
      fragments_of(broken, cluster),
    )
  }

  prove every a: Slot {
    every identifier: Slot {
      every b: Slot {
        if repair.is_inner(links, partition, a, identifier, b) {
          piece(broken, partition, a) == piece(broken, partition, b)
        }
      }
    }
  } by {
    cluster = partition.number(a) else no_cluster
    found = fragments_of(broken, cluster)
    unfold is_searched(links, partition, loose_ends, cluster, found)
    prove are_together(found, a, b)
  }
}

proof fn roots_are_components(
  joined: DisjointSets<Fragment>,
  broken: [Division],
  links: Links,
  partition: Partition,
  loose_ends: [Slot],
  new_links: [(Slot, Slot)],
) {
  require is_repairable(links, partition, loose_ends, new_links),
    are_broken(broken, links, partition, loose_ends)
  require every pair in new_links {
    root(joined, broken, partition, pair.0) == root(joined, broken, partition, pair.1)
  }

  require if are_real(links, new_links) and are_pieces_connected(broken, links, partition) {
    joins_connected(joined, broken, links, partition)
  }

  claim joins_components(joined, broken, links, partition)
  claim is_split_but_for(broken, [], links, partition, partition)

  pieces_are_whole(broken, links, partition, loose_ends, new_links)
  repair.new_links_are_real(links, partition, loose_ends, new_links)
  repair.ties_span_components(
    links,
    partition,
    loose_ends,
    new_links,
    record => root(joined, broken, partition, record),
  )
}

proof fn values_are_by_root(
  listed: [List<Slot>],
  parts: Map<Fragment, List<Slot>>,
  joined: DisjointSets<Fragment>,
  rest: Fragment,
  found: [List<Slot>],
) {
  require listed.size == parts.size, every at, part in listed { part == parts.value_at(at) }
  require every key, part in parts {
    key != joined.root(rest) and part.size > 0 and part.all_distinct(record => record)
  }

  require every key, part in parts {
    every record in part {
      is_listed(found, record) and joined.root(piece_in(found, rest, record)) == key
    }
  }

  require every fragment in found {
    every record in fragment {
      key = joined.root(piece_in(found, rest, record))
      key == joined.root(rest) or (parts.get(key) is some(part) and part.has(record))
    }
  }

  claim are_by_root(listed, joined, rest, found)

  prove every record: Slot {
    key = joined.root(piece_in(found, rest, record))
    key == joined.root(rest) or (parts.position(key) is some(at) and listed[at].has(record))
  }
}

spec fn are_components(
  parts: [List<Slot>],
  links: Links,
  partition: Partition,
  cluster: Int,
) -> Bool {
  every a: Slot {
    every b: Slot {
      if partition.number(a) == cluster and partition.number(b) == cluster {
        are_together(parts, a, b) == (component(links, a) == component(links, b))
      }
    }
  }
}

spec fn divides_into_components(division: Division, links: Links, partition: Partition) -> Bool {
  are_parts(division.parts, partition, division.cluster)
    and are_components(division.parts, links, partition, division.cluster)
}

// Each of these clusters is divided into its components, and each of the others is connected.
spec fn are_by_component(divisions: [Division], links: Links, partition: Partition) -> Bool {
  is_rising(divisions)
    and (every division in divisions { divides_into_components(division, links, partition) })
    and is_split_but_for(divisions, [], links, partition, partition)
}

spec fn is_put_together(
  division: Division,
  fragments: Division,
  joined: DisjointSets<Fragment>,
) -> Bool {
  division.cluster == fragments.cluster
    and are_by_root(division.parts, joined, :rest_of(division.cluster), fragments.parts)
}

proof fn parts_are_components(
  divisions: [Division],
  broken: [Division],
  joined: DisjointSets<Fragment>,
  links: Links,
  partition: Partition,
) {
  require is_rising(broken),
    every division in broken { are_parts(division.parts, partition, division.cluster) }
  require joins_components(joined, broken, links, partition)
  require is_split_but_for(broken, [], links, partition, partition)
  require divisions.size == broken.size,
    every at, division in divisions { is_put_together(division, broken[at], joined) }
  claim are_by_component(divisions, links, partition)

  prove every cluster: Int {
    is_pending(divisions, cluster) == is_pending(broken, cluster)
  }

  prove every at, division in divisions { divides_into_components(division, links, partition) } by {
    prove every record: Slot {
      if partition.number(record) == division.cluster {
        piece(broken, partition, record)
          == piece_in(broken[at].parts, :rest_of(division.cluster), record)
      }
    }
  }
}

proof fn one_less_is_pending(pending: [Division]) {
  require pending.size > 0, is_rising(pending)
  claim every cluster: Int {
    is_pending(pending[1..], cluster)
      == (is_pending(pending, cluster) and cluster != pending[0].cluster)
  }

  claim is_pending(pending, pending[0].cluster)
}

proof fn one_is_whole(
  pending: [Division],
  splits: [Split<Slot>],
  links: Links,
  before: Partition,
  now: Partition,
) {
  require pending.size > 0,
    is_rising(pending),
    is_split_but_for(pending, splits, links, before, now)
  require are_components([], links, before, pending[0].cluster)
  claim is_split_but_for(pending[1..], splits, links, before, now)
}

proof fn one_more_split(
  split: Split<Slot>,
  pending: [Division],
  splits: [Split<Slot>],
  links: Links,
  before: Partition,
  now: Partition,
  after: Partition,
) {
  require pending.size > 0,
    is_rising(pending),
    is_split_but_for(pending, splits, links, before, now)
  require retires_for_good(before, now),
    now.keeps_records(before),
    retires_for_good(now, after),
    after.keeps_records(now)
  require before.members.has(split.cluster)
  require split.cluster == pending[0].cluster,
    is_split(split, now, after),
    moves_only(split, now, after)
  require every a: Slot {
    every b: Slot {
      if before.number(a) == split.cluster and before.number(b) == split.cluster {
        (after.number(a) == after.number(b)) == (component(links, a) == component(links, b))
      }
    }
  }

  claim is_split_but_for(pending[1..], splits + [split], links, before, after)

  one_less_is_pending(pending)
  prove every record: Slot {
    before.has(record) == now.has(record) and now.has(record) == after.has(record)
  }

  prove every record: Slot {
    (now.number(record) == split.cluster) == (before.number(record) == split.cluster)
  }

  prove every record: Slot {
    after.number(record) == now.number(record)
      or (now.number(record) == split.cluster
        and after.number(record) is some(number)
        and number > now.highest
        and has_part(split, number))
  }

  prove every earlier in splits { is_split(earlier, before, after) } by {
    stays_split(earlier, split.cluster, before, now, after)
  }

  prove are_splits(splits + [split], before, after)
}

// Splitting another cluster doesn't affect this one or its parts.
proof fn stays_split(
  split: Split<Slot>,
  other: Int,
  before: Partition,
  now: Partition,
  after: Partition,
) {
  require is_split(split, before, now),
    after.keeps_records(now),
    other != split.cluster,
    other <= before.highest
  require every record: Slot {
    after.number(record) == now.number(record)
      or (now.number(record) == other
        and after.number(record) is some(number)
        and number > now.highest)
  }

  claim is_split(split, before, after)

  prove after.keeps_cluster(now, split.cluster)

  after.same_rank(now, split.cluster)
  prove every part in split.parts {
    after.lists(part.cluster, part.records) and after.outranks(split.cluster, part.cluster)
  } by {
    prove now.number(part.records[0]) == part.cluster
    prove after.keeps_cluster(now, part.cluster)
    after.same_rank(now, part.cluster)
  }
}
