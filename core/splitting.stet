// Splits the clusters that a change has broken.

part proofs/splitting

import ./changes { Group, Split, are_in_order, no_cluster }
import ./disjoint_sets { DisjointSets }
import ./fragments { are_disjoint, are_fragments, are_whole, is_listed }
import ./grouping { are_real, component }
import ./leaders { names_components }
import ./links { Links }
import ./partition { Partition, retires_for_good }
import ./repair { has_one_rest, is_repairable, is_tied, rest_ends_meet }
import ./slots { Slot }

// A fragment that a search found is known by its first record.
type Fragment = detached(Slot) | rest_of(Int)

// A way to divide a cluster: into these parts, and the rest of it. With no parts, it stays whole.
type Division { cluster: Int, parts: List<List<Slot>> }

// These splits, and no others, took the records of `after` from where they were in `before`.
pub spec fn are_splits(splits: [Split<Slot>], before: Partition, after: Partition) -> Bool {
  (every split in splits { is_split(split, before, after) })
    and (every j in 0..splits.size {
      every i in 0..j { splits[i].cluster < splits[j].cluster }
    })
    and every record: Slot {
      if after.number(record) is some(number) {
        before.number(record) == number or any split in splits { has_part(split, number) }
      }
    }
}

// The splits retired nothing, and left two records together exactly if they're connected.
pub spec fn is_split_into_components(
  splits: [Split<Slot>],
  links: Links,
  before: Partition,
  after: Partition,
) -> Bool {
  are_splits(splits, before, after)
    and (every number: Int { after.is_retired(number) == before.is_retired(number) })
    and every a: Slot {
      every b: Slot {
        if after.has(a) and after.has(b) {
          (after.number(a) == after.number(b))
            == (before.number(a) == before.number(b) and component(links, a) == component(links, b))
        }
      }
    }
}

pub spec fn has_part(split: Split<Slot>, number: Int) -> Bool {
  any part in split.parts { part.cluster == number }
}

// Each part is a new cluster, all of which came from this one, and has less right to the number
// than the records that stayed.
pub spec fn is_split(split: Split<Slot>, before: Partition, after: Partition) -> Bool {
  after.members.has(split.cluster)
    and split.parts.size > 0
    and are_in_order(split.parts)
    and every part in split.parts {
      part.cluster > before.highest
        and after.lists(part.cluster, part.records)
        and after.outranks(split.cluster, part.cluster)
        and every record in part.records { before.number(record) == split.cluster }
    }
}

// Splits each cluster whose records are no longer all connected. `new_links` are the pairs of
// records that the same change has connected. Fragments that they hold together, even by way of
// another cluster, count as one part, so that no cluster is split only to be merged back.
internal fn split_all(
  edit partition: Partition,
  links: Links,
  loose_ends: [Slot],
  new_links: [(Slot, Slot)],
) -> List<Split<Slot>> {
  proved require is_repairable(links, partition, loose_ends, new_links)
  claim retires_for_good(old partition, partition) and partition.keeps_records(old partition)
  claim is_split_into_components(result, links, old partition, partition)

  var divisions = broken_clusters(partition, links, loose_ends)
  if divisions.is_empty() {
    proof pieces_are_whole(divisions, links, partition, loose_ends, new_links)
    return []
  }

  var joined = join_fragments(partition, divisions, new_links)
  spec broken = divisions
  spec known = joined
  proof roots_are_components(known, broken, links, partition, loose_ends, new_links)

  put_together(edit divisions, edit joined)
  proof parts_are_components(divisions, broken, known, links, partition)
  split_each(edit partition, links, divisions)
}

// Splits each cluster whose records don't all have the same leader. It reads every record.
internal fn split_by_leader(
  edit partition: Partition,
  links: Links,
  led_by: [Slot],
) -> List<Split<Slot>> {
  proved require names_components(led_by, links) and every record: Slot {
    if partition.has(record) { record < led_by.size }
  }

  claim retires_for_good(old partition, partition) and partition.keeps_records(old partition)
  claim partition.last_serial == old partition.last_serial
  claim is_split_into_components(result, links, old partition, partition)

  divisions = partition.members.keys()
    .sorted()
    .map(cluster => Division { cluster, parts: strays(partition, cluster, led_by) })

  prove is_rising(divisions)
  prove every cluster, _ in partition.members { is_pending(divisions, cluster) }
  split_each(edit partition, links, divisions)
}

// Carries out the divisions, in order.
fn split_each(
  edit partition: Partition,
  links: Links,
  take divisions: List<Division>,
) -> List<Split<Slot>> {
  proved require are_by_component(divisions, links, partition)
  claim retires_for_good(old partition, partition) and partition.keeps_records(old partition)
  claim partition.last_serial == old partition.last_serial
  claim is_split_into_components(result, links, old partition, partition)

  spec all = divisions
  var splits = List<Split<Slot>>()
  for at, division in take divisions {
    invariant is_split_but_for(all[at..], splits, links, old partition, partition)

    spec before = partition
    spec earlier = splits
    prove all[at..][0] == all[at] and is_pending(all[at..], division.cluster)
    if division.parts.is_empty() {
      proof one_is_whole(all[at..], splits, links, old partition, partition)
      continue
    }

    made = split(edit partition, division.cluster, take division.parts)
    proof one_more_split(made, all[at..], earlier, links, old partition, before, partition)
    splits.push(made)
  }

  splits
}

// Divides a cluster's records by their leaders, and returns every part but one, which is the rest.
fn strays(partition: Partition, cluster: Int, led_by: [Slot]) -> List<List<Slot>> {
  claim are_parts(result, partition, cluster)
  claim every a in 0..led_by.size {
    every b in 0..led_by.size {
      if partition.number(a) == cluster and partition.number(b) == cluster {
        are_together(result, a, b) == (led_by[a] == led_by[b])
      }
    }
  }

  records = partition.members[cluster].records
  rest = led_by[records.key_at(0)]
  var parts = Map<Slot, List<Slot>>()
  for record in records {
    invariant every leader, part in parts {
      leader != rest and part.size > 0 and part.all_distinct(done => done) and every done in part {
        records.has(done) and not _rest.has(done) and done < led_by.size and led_by[done] == leader
      }
    }

    invariant every done in records {
      _rest.has(done)
        or (done < led_by.size
          and (led_by[done] == rest or (parts.get(led_by[done]) is some(part) and part.has(done))))
    }

    if led_by[record] != rest { parts.get_or_insert(led_by[record], []).push(record) }
  }

  listed = parts.values()
  prove every at, part in listed { part == parts.value_at(at) }
  prove every record in records {
    led_by[record] == rest
      or (parts.position(led_by[record]) is some(at) and listed[at].has(record))
  }

  listed
}

// Divides each cluster that has come apart into its fragments. They're in order of their numbers.
fn broken_clusters(partition: Partition, links: Links, loose_ends: [Slot]) -> List<Division> {
  claim are_broken(result, links, partition, loose_ends)

  var broken = List<Division>()
  by_cluster = ends_by_cluster(partition, loose_ends)
  for cluster, ends in by_cluster {
    invariant broken.all_distinct(division => division.cluster)
    invariant every division in broken {
      not _rest.has(division.cluster)
        and is_searched(links, partition, loose_ends, division.cluster, division.parts)
    }

    invariant every other, _ in by_cluster {
      _rest.has(other)
        or is_pending(broken, other)
        or is_searched(links, partition, loose_ends, other, [])
    }

    found = fragments.detached(links, partition, cluster, ends)
    prove is_searched(links, partition, loose_ends, cluster, found)

    if not found.is_empty() { broken.push(Division { cluster, parts: found }) }
  }

  spec unsorted = broken
  broken.sort_by(division => division.cluster)
  proof sorting_keeps_broken(broken, unsorted, by_cluster, links, partition, loose_ends)
  broken
}

fn ends_by_cluster(partition: Partition, loose_ends: [Slot]) -> Map<Int, List<Slot>> {
  claim are_by_cluster(result, partition, loose_ends)

  var ends = Map<Int, List<Slot>>()
  for at, end in loose_ends {
    invariant are_by_cluster(ends, partition, loose_ends[..at])

    ends.get_or_insert(partition.cluster_of(end), []).push(end)
  }

  ends
}

fn join_fragments(
  partition: Partition,
  broken: [Division],
  new_links: [(Slot, Slot)],
) -> DisjointSets<Fragment> {
  proved require is_rising(broken)
    and every division in broken { are_parts(division.parts, partition, division.cluster) }
  claim every pair in new_links {
    root(result, broken, partition, pair.0) == root(result, broken, partition, pair.1)
  }

  claim every links: Links {
    if are_real(links, new_links) and are_pieces_connected(broken, links, partition) {
      joins_connected(result, broken, links, partition)
    }
  }

  var joined = DisjointSets<Fragment>.new()
  detached = index_of(broken)
  proof index_has_pieces(detached, broken, partition)
  for at, (a, b) in new_links {
    invariant every pair in new_links[..at] {
      root(joined, broken, partition, pair.0) == root(joined, broken, partition, pair.1)
    }

    invariant every links: Links {
      if are_real(links, new_links) and are_pieces_connected(broken, links, partition) {
        joins_connected(joined, broken, links, partition)
      }
    }

    first = detached.get(a) else :rest_of(partition.cluster_of(a))
    second = detached.get(b) else :rest_of(partition.cluster_of(b))
    prove first == piece(broken, partition, a) and partition.has(a)
    prove second == piece(broken, partition, b) and partition.has(b)
    joined.join(first, second)
  }

  joined
}

// Returns the fragment of each record that's in one.
fn index_of(broken: [Division]) -> Map<Slot, Fragment> {
  claim every division in broken {
    every fragment in division.parts {
      every record in fragment { result.has(record) }
    }
  }

  claim every record, known in result { is_known_as(broken, record, known) }

  var detached = Map<Slot, Fragment>()
  for division in broken {
    for j, fragment in division.parts {
      invariant every done in division.parts[..j] {
        every record in done { detached.has(record) }
      }

      spec before = detached
      for k, record in fragment {
        invariant every other, _ in before { detached.has(other) }
        invariant every other in fragment[..k] { detached.has(other) }

        detached[record] = :detached(fragment[0])
      }
    }
  }

  detached
}

// Each part is a fragment at first. Afterward, the fragments that have been joined are one part.
fn put_together(edit divisions: List<Division>, edit joined: DisjointSets<Fragment>) {
  proved require every division in divisions { are_disjoint(division.parts) }
  claim divisions.size == old divisions.size and every at, division in divisions {
    is_put_together(division, (old divisions)[at], old joined)
  }

  for edit division in divisions {
    invariant every fragment: Fragment { joined.root(fragment) == (old joined).root(fragment) }

    division.parts = parts_of(edit joined, :rest_of(division.cluster), division.parts)
  }
}

// Puts together the fragments that have been joined, and leaves out those joined to the rest.
fn parts_of(
  edit joined: DisjointSets<Fragment>,
  rest: Fragment,
  found: [List<Slot>],
) -> List<List<Slot>> {
  proved require are_disjoint(found)
  claim every fragment: Fragment { joined.root(fragment) == (old joined).root(fragment) }
  claim are_by_root(result, old joined, rest, found)

  spec known = joined
  staying = joined.find(rest)
  var parts = Map<Fragment, List<Slot>>()
  for at, fragment in found {
    invariant every other: Fragment { joined.root(other) == known.root(other) }
    invariant every key, part in parts {
      key != staying and part.size > 0 and part.all_distinct(record => record)
    }

    invariant every key, part in parts {
      every record in part {
        is_listed(found[..at], record) and known.root(piece_in(found, rest, record)) == key
      }
    }

    invariant every done in found[..at] {
      every record in done {
        key = known.root(piece_in(found, rest, record))
        key == staying or (parts.get(key) is some(part) and part.has(record))
      }
    }

    prove every record in fragment {
      not is_listed(found[..at], record) and piece_in(found, rest, record) == :detached(fragment[0])
    }

    key = joined.find(:detached(fragment[0]))
    if key != staying { parts.get_or_insert(key, []).extend(fragment) }
  }

  listed = parts.values()
  proof values_are_by_root(listed, parts, known, rest, found)
  listed
}

// Splits a cluster into these parts and the rest of it.
fn split(edit partition: Partition, cluster: Int, take parts: List<List<Slot>>) -> Split<Slot> {
  proved require parts.size > 0 and are_parts(parts, partition, cluster)
  claim retires_for_good(old partition, partition) and partition.keeps_records(old partition)
  claim result.cluster == cluster and is_split(result, old partition, partition)
  claim moves_only(result, old partition, partition)
  claim every a: Slot {
    every b: Slot {
      if (old partition).number(a) == cluster and (old partition).number(b) == cluster {
        (partition.number(a) == partition.number(b)) == are_together(old parts, a, b)
      }
    }
  }

  leaving = losers(partition, cluster, parts)
  spec all = leaving
  var groups = List<Group<Slot>>()
  for at, records in take leaving {
    invariant retires_for_good(old partition, partition) and partition.keeps_records(old partition)
    invariant groups.size == at and partition.highest == old partition.highest + at
    invariant every i in 0..at {
      groups[i].cluster == old partition.highest + 1 + i and groups[i].records == all[i]
    }

    invariant every i in 0..at {
      every record in all[i] { partition.number(record) == groups[i].cluster }
    }

    invariant every record: Slot {
      is_listed(all[..at], record) or partition.number(record) == (old partition).number(record)
    }

    invariant partition.size(cluster)
      == (old partition).size(cluster) - all[..at].sum(part => part.size)

    prove every record in records {
      not is_listed(all[..at], record) and partition.number(record) == cluster
    }

    groups.push(Group { cluster: partition.split_off(records), records })
  }

  made = Split { cluster, parts: groups }
  proof losers_have_left(made, all, old partition, partition)
  made
}

// Of these parts and the rest of the cluster, returns all but the one that keeps the number.
fn losers(partition: Partition, cluster: Int, take parts: List<List<Slot>>) -> List<List<Slot>> {
  proved require parts.size > 0 and are_parts(parts, partition, cluster)
  claim are_losers(result, partition, cluster)
  claim divide_alike(result, old parts, partition, cluster)

  // The rest may be huge, so it's only listed if it could lose the number. It's then no larger
  // than a part that has been listed already.
  rest_size = partition.members[cluster].records.size - parts.sum(part => part.size)
  if parts.all(part => part.size < rest_size) { return ranked(parts, partition, cluster) }

  spec given = parts
  listed = Set.of(parts.flat_map(part => part))
  rest = partition.members[cluster].records.keys().filter(record => not listed.has(record))
  if rest.is_empty() { panic("a search is always left running, and has the rest") }
  proof rest_is_a_part(given, rest, partition, cluster)
  parts.push(rest)

  var all = ranked(parts, partition, cluster)
  proof winner_stays(all, partition, cluster)
  all.remove(0)
  all
}

// Puts each part's records oldest first, and the parts in order of their right to the number.
fn ranked(take parts: List<List<Slot>>, partition: Partition, cluster: Int) -> List<List<Slot>> {
  proved require are_parts(parts, partition, cluster)
  claim are_parts(result, partition, cluster) and is_ranked(result, partition)
  claim has_same_parts(result, old parts)

  for at, edit part in parts {
    invariant every i in 0..at {
      is_permutation(parts[i], (old parts)[i]) and partition.is_oldest_first(parts[i])
    }

    invariant every i in at..parts.size { parts[i] == (old parts)[i] }

    part = partition.oldest_first(part)
  }

  spec sorted = parts
  proof sorting_keeps_parts(sorted, old parts, partition, cluster)
  rank(edit parts, partition)  // allow(slow-guard): one pass is little beside the sort.
  proof ranking_keeps_parts(parts, sorted, partition, cluster)
  parts
}

// Puts the parts in order of their right to the number. Each must have its oldest record first.
fn rank(edit parts: List<List<Slot>>, partition: Partition) {
  require parts.all(part => not part.is_empty())
  claim is_permutation(parts, old parts)
  claim every part in parts {
    part.size < parts[0].size
      or (part.size == parts[0].size and not partition.is_older(part[0], parts[0][0]))
  }

  parts.sort_by(part => (-part.size, partition.serial_of(part[0])))
}
