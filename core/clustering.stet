// Keeps the clusters in step with the links, for records and identifiers that are known by slot.
//
// Each change alters the links, and then has `regroup` split and merge the clusters. A removed
// record leaves its cluster before that, and an inserted one joins its cluster afterward. Restoring
// has no earlier links to go by, so it finds its splits and merges from scratch.

import ./changes { Changes, Merge, Split, no_cluster }
import ./grouping { component, is_grouped }
import ./leaders { are_leaders }
import ./links { Disturbance, Limit, Links }
import ./merging { is_absorbed }
import ./partition { Partition, retires_for_good }
import ./repair { Cause, is_repairable }
import ./reports { is_one_change, is_restored }
import ./slots { Slot }
import ./splitting

pub type Clustering { pub readonly links: Links, pub readonly partition: Partition }
  // The clusters are the ones that regrouping from scratch would find.
  claim is_grouped(@links, @partition)
  claim every record: Slot {
    every identifier: Slot {
      if @links.carries(record, identifier) { @partition.has(record) }
    }
  }
  claim every method { retires_for_good(old @partition, @partition) }

pub fn Clustering.new(limit: Limit) -> Clustering {
  claim result.links.limit == limit and result.partition.highest == 0
  claim every record: Slot { not result.partition.has(record) }
  claim every identifier: Slot { not result.links.ignored.has(identifier) }

  Clustering { links: Links.new(limit), partition: Partition.new() }
}

// Regroups records that had these numbers, as one change. A record's position is its slot, and
// gives its age.
pub fn Clustering.restore(
  take links: Links,
  numbers: [Int?],
  highest: Int,
) -> (Clustering, Changes<Slot>) {
  require highest >= 0, links.carried.size <= numbers.size
  require every number in numbers {
    if number is some(cluster) { 1 <= cluster <= highest }
  }

  claim identical(result.0.links, old links)
  claim every record: Slot {
    result.0.partition.serial(record) == if record < numbers.size { record } else { none }
  }

  claim result.1.cluster == no_cluster
    and is_restored(result.1, numbers, highest, result.0.partition)

  var partition = Partition.restore(numbers, highest)
  spec saved = partition
  led_by = leaders.find(links, partition, numbers.size)
  splits = splitting.split_by_leader(edit partition, links, led_by)
  spec between = partition
  pairs = to_leaders(partition, led_by)
  changes = report(splits, merging.merge_all(edit partition, pairs, highest))
  spec regrouped = partition
  proof {
    prove grouping.are_real(links, pairs)
    prove every record, leader in led_by {
      if partition.has(record) { partition.number(record) == partition.number(leader) }
    }

    // The splits left each cluster connected, and the merges put each record with its leader.
    prove is_grouped(links, partition)
    reports.splits_and_merges_are_one_change(changes, links, saved, between, partition)
  }

  add_unnumbered(edit partition, links, led_by)
  proof reports.holds_after_additions(changes, saved, regrouped, partition)
  (Clustering { links, partition }, changes)
}

pub fn Clustering.insert(edit self, record: Slot, take identifiers: Set<Slot>) -> Changes<Slot> {
  require not @partition.has(record)
  claim @links.stores(old @links, record, old identifiers)
  claim @partition.keeps_records_except(old @partition, record) and @partition.is_youngest(record)
  claim @partition.number(record) == result.cluster
  claim is_one_change(result, old @partition, @partition)

  disturbance = @links.set(record, identifiers)
  neighbor = disturbance.new_neighbors.first()
  spec cause = Cause { before: old @links, record, disturbance }
  proof cause.places_a_new_record(@links, @partition, record)

  var changes = regroup(edit @partition, @links, disturbance, record)
  spec regrouped = @partition
  changes.cluster = @partition.add(record, neighbor.map(other => @partition.cluster_of(other)))
  proof reports.holds_after_additions(changes, old @partition, regrouped, @partition)
  changes
}

pub fn Clustering.update(edit self, record: Slot, take identifiers: Set<Slot>) -> Changes<Slot> {
  require @partition.has(record)
  claim @links.stores(old @links, record, old identifiers)
  claim @partition.keeps_records(old @partition)
  claim @partition.number(record) == result.cluster
  claim is_one_change(result, old @partition, @partition)

  disturbance = @links.set(record, identifiers)
  var changes = regroup(edit @partition, @links, disturbance, record)
  changes.cluster = @partition.cluster_of(record)
  changes
}

pub fn Clustering.remove(edit self, record: Slot) -> Changes<Slot> {
  claim @links.stores(old @links, record, Set())
  claim @partition.keeps_records_except(old @partition, record) and not @partition.has(record)
  claim (old @partition).number(record) == result.cluster
  claim is_one_change(result, old @partition, @partition)

  cluster = @partition.cluster_of(record)
  @partition.remove(record)
  was_last = @partition.is_retired(cluster)
  spec without = @partition

  disturbance = @links.set(record, Set())
  var changes = regroup(edit @partition, @links, disturbance, record)
  changes.cluster = cluster
  if was_last {
    // The retired numbers are listed in order.
    position = changes.retired.count(number => number < cluster)
    changes.retired.insert(position, cluster)
  }

  proof reports.holds_after_a_removal(changes, old @partition, without, @partition)
  changes
}

pub fn Clustering.set_ignored(edit self, identifier: Slot, is_ignored: Bool) -> Changes<Slot> {
  claim @links.has_set_ignored(old @links, identifier, is_ignored)
  claim @partition.keeps_records(old @partition)
  claim result.cluster == no_cluster
  claim is_one_change(result, old @partition, @partition)

  disturbance = @links.set_ignored(identifier, is_ignored)
  regroup(edit @partition, @links, disturbance, none)
}

// Makes the splits and merges that a disturbance calls for. `record` is the one whose identifiers
// were replaced, if any.
fn regroup(
  edit partition: Partition,
  links: Links,
  take disturbance: Disturbance,
  record: Slot?,
) -> Changes<Slot> {
  // The clusters were right until now, and the disturbance covers all that has changed.
  proved require any before: Links {
    Cause { before, record, disturbance }.upsets(links, partition)
  }

  claim is_grouped(links, partition) and partition.keeps_records(old partition)
  claim result.cluster == no_cluster and is_one_change(result, old partition, partition)

  highest_known = partition.highest
  (loose_ends, new_links) = among_clustered(disturbance, partition, record)

  // It's enough to look at these, and core/repair.stet says why.
  prove is_repairable(links, partition, loose_ends, new_links)

  splits = splitting.split_all(edit partition, links, loose_ends, new_links)
  spec between = partition
  changes = report(splits, merging.merge_all(edit partition, new_links, highest_known))
  proof {
    repair.new_links_are_real(links, old partition, loose_ends, new_links)
    grouping.linked_records_share_a_component(links)
    repair.ties_span_components(
      links,
      old partition,
      loose_ends,
      new_links,
      each => partition.number(each),
    )
    reports.splits_and_merges_are_one_change(changes, links, old partition, between, partition)
  }

  changes
}

// Returns the loose ends, and the pairs of records that have been connected. A record that's being
// inserted or removed is in no cluster, so it's left out, and its first neighbor takes its place.
fn among_clustered(
  take disturbance: Disturbance,
  partition: Partition,
  record: Slot?,
) -> (List<Slot>, List<(Slot, Slot)>) {
  claim every before: Links {
    Cause { before, record, disturbance: old disturbance }.gives(partition, result.0, result.1)
  }

  var loose_ends = take disturbance.loose_ends, new_links = take disturbance.revived, hub = record
  if record is some(absent) and not partition.has(absent) {
    loose_ends.retain(end => end != absent)
    hub = disturbance.new_neighbors.first()
  }

  if hub is some(center) {
    for neighbor in disturbance.new_neighbors { new_links.push((center, neighbor)) }
  }

  (loose_ends, new_links)
}

// Reports splits and merges, and the numbers that the merges retired. It names no record's cluster.
fn report(take splits: List<Split<Slot>>, take merges: List<Merge<Slot>>) -> Changes<Slot> {
  claim result.cluster == no_cluster and result.splits == old splits and result.merges == old merges
  claim every number: Int {
    result.retired.has(number) == is_absorbed(result.merges, number)
  }

  retired = merges.flat_map(merge => merge.absorbed.map(group => group.cluster)).sorted()
  Changes { cluster: no_cluster, splits, merges, retired }
}

// Pairs each record that's in a cluster with its leader.
fn to_leaders(partition: Partition, led_by: [Slot]) -> List<(Slot, Slot)> {
  claim every pair in result {
    pair.0 < led_by.size and partition.has(pair.0) and pair.1 == led_by[pair.0]
  }

  claim every record, leader in led_by {
    if partition.has(record) { result.has((record, leader)) }
  }

  var pairs = List<(Slot, Slot)>()
  for record, leader in led_by {
    if partition.has(record) { pairs.push((record, leader)) }
  }

  pairs
}

// Puts each record that's in no cluster in its leader's. One that leads itself gets a new cluster,
// and comes before its followers.
fn add_unnumbered(edit partition: Partition, links: Links, led_by: [Slot]) {
  proved require are_leaders(led_by, links, partition) and is_grouped(links, partition)
  proved require led_by.size <= partition.last_serial and every record: Slot {
    if partition.has(record) { record < led_by.size and partition.serial(record) == record }
  }

  claim is_grouped(links, partition)
  claim partition.extends(old partition) and retires_for_good(old partition, partition)
  claim every number: Int {
    partition.is_retired(number) == (old partition).is_retired(number)
  }

  claim every record: Slot {
    partition.serial(record) == if record < led_by.size { record } else { none }
  }

  for record, leader in led_by {
    invariant is_grouped(links, partition) and led_by.size <= partition.last_serial
    invariant every number: Int {
      partition.is_retired(number) == (old partition).is_retired(number)
    }

    invariant every other: Slot {
      partition.serial(other)
        == if other < record or (old partition).has(other) { other } else { none }
    }

    if partition.has(record) { continue }
    cluster = if leader == record { none } else { partition.cluster_of(leader) }
    prove every other: Slot {
      if leader == record and partition.has(other) {
        component(links, other) != component(links, record)
      }
    }

    _ = partition.put(record, cluster, serial: record)
  }
}
