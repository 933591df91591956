// Keeps the clusters in step with the links, for records and identifiers that are known by slot.

import ./changes { Changes, Merge, Split, no_cluster }
import ./grouping { component, is_grouped }
import ./leaders { are_leaders }
import ./links { Limit, Links }
import ./merging { is_absorbed }
import ./partition { Partition, retires_for_good }
import ./repair { Cause, is_repairable }
import ./reports {
  is_restored, is_true_report, leads_through, lists_retired, retires_real_clusters,
}
import ./slots { Slot }
import ./splitting

pub type Clustering { pub readonly links: Links, pub readonly partition: Partition }
  // The clusters are the ones that regrouping from scratch would find.
  claim is_grouped(@links, @partition)
  claim every record: Slot {
    every identifier: Slot {
      if @links.carries(record, identifier) { @partition.has(record) }
    }
  }
  claim every method { retires_for_good(old @partition, @partition) }

pub fn Clustering.new(limit: Limit) -> Clustering {
  claim result.links.limit == limit and result.partition.highest == 0
  claim every record: Slot { not result.partition.has(record) }
  claim every identifier: Slot { not result.links.ignored.has(identifier) }

  Clustering { links: Links.new(limit), partition: Partition.new() }
}

// Regroups records that had these numbers, as one change. A record's position is its slot, and
// gives its age. No one record has changed, so the changes' `cluster` is `no_cluster`.
pub fn Clustering.restore(
  take links: Links,
  numbers: [Int?],
  highest: Int,
) -> (Clustering, Changes<Slot>) {
  require highest >= 0, links.carried.size <= numbers.size
  require every number in numbers {
    if number is some(cluster) { 1 <= cluster <= highest }
  }

  claim identical(result.0.links, old links)
  claim every record: Slot {
    result.0.partition.serial(record) == if record < numbers.size { record } else { none }
  }

  claim result.1.cluster == no_cluster
    and is_restored(result.1, numbers, highest, result.0.partition)

  var partition = Partition.restore(numbers, highest)
  spec saved = partition
  led_by = leaders.find(links, partition, numbers.size)
  splits = splitting.split_by_leader(edit partition, links, led_by)
  spec between = partition
  pairs = to_leaders(partition, led_by)
  merges = merging.merge_all(edit partition, pairs, highest)
  spec regrouped = partition
  proof {
    prove every record: Slot {
      saved.has(record) == between.has(record) and between.has(record) == partition.has(record)
    }

    prove grouping.are_real(links, pairs)
    prove grouping.is_connected(links, between)
    prove every record, leader in led_by {
      if partition.has(record) { partition.number(record) == partition.number(leader) }
    }

    // The splits left each cluster connected, and the merges put each record with its leader.
    prove is_grouped(links, partition)
    prove leads_through(splits, merges, saved, between, partition)
    prove every merge in merges {
      every part in merge.absorbed { between.members.has(part.cluster) }
    } by {
      prove between.number(part.records[0]) == part.cluster
    }

    prove every number: Int {
      is_absorbed(merges, number) == (partition.is_retired(number) and not saved.is_retired(number))
    }
  }

  add_unnumbered(edit partition, links, led_by)
  changes = Changes { cluster: no_cluster, splits, merges, retired: absorbed(merges).sorted() }
  proof reports.ignores_new_records(changes, saved, between, regrouped, partition)
  prove lists_retired(changes.retired, saved, partition)
  prove retires_real_clusters(changes, saved)
  (Clustering { links, partition }, changes)
}

pub fn Clustering.insert(edit self, record: Slot, take identifiers: Set<Slot>) -> Changes<Slot> {
  require not @partition.has(record)
  claim @links.stores(old @links, record, old identifiers)
  claim @partition.keeps_records_except(old @partition, record) and @partition.is_youngest(record)
  claim @partition.number(record) == result.cluster
  claim is_true_report(result, old @partition, @partition)
  claim lists_retired(result.retired, old @partition, @partition)
  claim retires_real_clusters(result, old @partition)

  // The record is in no cluster yet, so its neighbors are connected through the first of them.
  disturbance = @links.set(record, identifiers)
  neighbor = disturbance.new_neighbors.first()
  hub = neighbor else record
  new_links = disturbance.new_links(hub)
  spec cause = Cause { before: old @links, record, disturbance, hub }

  // The clusters were right until now, and the disturbance covers all that has changed.
  proof cause.leaves_it_repairable(@links, @partition, disturbance.loose_ends, new_links)
  proof cause.places_a_new_record(@links, @partition)

  (splits, merges) = regroup(edit @partition, @links, disturbance.loose_ends, new_links)
  spec regrouped = @partition
  cluster = @partition.add(record, neighbor.map(other => @partition.cluster_of(other)))
  changes = Changes { cluster, splits, merges, retired: absorbed(merges).sorted() }
  proof reports.ignores_a_record(
    changes,
    record,
    old @partition,
    old @partition,
    regrouped,
    @partition,
  )
  changes
}

pub fn Clustering.update(edit self, record: Slot, take identifiers: Set<Slot>) -> Changes<Slot> {
  require @partition.has(record)
  claim @links.stores(old @links, record, old identifiers)
  claim @partition.keeps_records(old @partition)
  claim @partition.number(record) == result.cluster
  claim is_true_report(result, old @partition, @partition)
  claim lists_retired(result.retired, old @partition, @partition)
  claim retires_real_clusters(result, old @partition)

  disturbance = @links.set(record, identifiers)
  new_links = disturbance.new_links(record)
  spec cause = Cause { before: old @links, record, disturbance, hub: record }
  proof cause.leaves_it_repairable(@links, @partition, disturbance.loose_ends, new_links)

  (splits, merges) = regroup(edit @partition, @links, disturbance.loose_ends, new_links)
  cluster = @partition.cluster_of(record)
  changes = Changes { cluster, splits, merges, retired: absorbed(merges).sorted() }
  proof reports.ignores_a_record(
    changes,
    record,
    old @partition,
    old @partition,
    @partition,
    @partition,
  )
  changes
}

pub fn Clustering.remove(edit self, record: Slot) -> Changes<Slot> {
  claim @links.stores(old @links, record, Set())
  claim @partition.keeps_records_except(old @partition, record) and not @partition.has(record)
  claim (old @partition).number(record) == result.cluster
  claim is_true_report(result, old @partition, @partition)
  claim lists_retired(result.retired, old @partition, @partition)
  claim retires_real_clusters(result, old @partition)

  cluster = @partition.cluster_of(record)
  @partition.remove(record)
  emptied = [cluster].filter(number => @partition.is_retired(number))
  spec without = @partition
  prove lists_retired(emptied, old @partition, without)

  var disturbance = @links.set(record, Set())
  new_links = disturbance.new_links(record)
  spec cause = Cause { before: old @links, record, disturbance, hub: record }
  disturbance.loose_ends.retain(end => end != record)
  proof cause.leaves_it_repairable(@links, @partition, disturbance.loose_ends, new_links)

  (splits, merges) = regroup(edit @partition, @links, disturbance.loose_ends, new_links)
  changes = Changes { cluster, splits, merges, retired: (emptied + absorbed(merges)).sorted() }
  proof reports.ignores_a_record(changes, record, old @partition, without, @partition, @partition)
  changes
}

// No one record has changed, so the changes' `cluster` is `no_cluster`.
pub fn Clustering.set_ignored(edit self, identifier: Slot, is_ignored: Bool) -> Changes<Slot> {
  claim @links.has_set_ignored(old @links, identifier, is_ignored)
  claim @partition.keeps_records(old @partition)
  claim result.cluster == no_cluster
  claim is_true_report(result, old @partition, @partition)
  claim lists_retired(result.retired, old @partition, @partition)
  claim retires_real_clusters(result, old @partition)

  disturbance = @links.set_ignored(identifier, is_ignored)

  // Every record keeps its identifiers, so any slot will do as the one that might not have.
  spec cause = Cause { before: old @links, record: 0, disturbance, hub: 0 }
  proof cause.leaves_it_repairable(@links, @partition, disturbance.loose_ends, disturbance.revived)

  (splits, merges) = regroup(edit @partition, @links, disturbance.loose_ends, disturbance.revived)
  changes = Changes { cluster: no_cluster, splits, merges, retired: absorbed(merges).sorted() }
  proof reports.ignores_a_record(changes, 0, old @partition, old @partition, @partition, @partition)
  changes
}

// Makes the splits and merges that a change calls for.
fn regroup(
  edit partition: Partition,
  links: Links,
  loose_ends: [Slot],
  new_links: [(Slot, Slot)],
) -> (List<Split<Slot>>, List<Merge<Slot>>) {
  proved require is_repairable(links, partition, loose_ends, new_links)
  claim retires_for_good(old partition, partition) and partition.keeps_records(old partition)
  claim is_grouped(links, partition)
  claim any between: Partition {
    leads_through(result.0, result.1, old partition, between, partition)
  }

  claim every number: Int {
    is_absorbed(result.1, number)
      == (partition.is_retired(number) and not (old partition).is_retired(number))
  }

  highest_known = partition.highest
  splits = splitting.split_all(edit partition, links, loose_ends, new_links)
  spec between = partition
  merges = merging.merge_all(edit partition, new_links, highest_known)
  proof {
    prove every record: Slot {
      (old partition).has(record) == between.has(record)
        and between.has(record) == partition.has(record)
    }

    repair.new_links_are_real(links, old partition, loose_ends, new_links)
    grouping.linked_records_share_a_component(links)
    repair.ties_span_components(
      links,
      old partition,
      loose_ends,
      new_links,
      record => partition.number(record),
    )
    prove every merge in merges {
      every part in merge.absorbed { between.members.has(part.cluster) }
    } by {
      prove between.number(part.records[0]) == part.cluster
    }
  }

  (splits, merges)
}

// Pairs each record that's in a cluster with its leader.
fn to_leaders(partition: Partition, led_by: [Slot]) -> List<(Slot, Slot)> {
  claim every pair in result {
    pair.0 < led_by.size and partition.has(pair.0) and pair.1 == led_by[pair.0]
  }

  claim every record, leader in led_by {
    if partition.has(record) { result.has((record, leader)) }
  }

  var pairs = List<(Slot, Slot)>()
  for record, leader in led_by {
    if partition.has(record) { pairs.push((record, leader)) }
  }

  pairs
}

// Puts each record that's in no cluster in its leader's. One that leads itself gets a new cluster,
// and comes before its followers.
fn add_unnumbered(edit partition: Partition, links: Links, led_by: [Slot]) {
  proved require are_leaders(led_by, links, partition) and is_grouped(links, partition)
  proved require led_by.size <= partition.last_serial and every record: Slot {
    if partition.has(record) { record < led_by.size and partition.serial(record) == record }
  }

  claim is_grouped(links, partition)
  claim partition.extends(old partition) and retires_for_good(old partition, partition)
  claim every number: Int {
    partition.is_retired(number) == (old partition).is_retired(number)
  }

  claim every record: Slot {
    partition.serial(record) == if record < led_by.size { record } else { none }
  }

  for record, leader in led_by {
    invariant is_grouped(links, partition) and led_by.size <= partition.last_serial
    invariant every number: Int {
      partition.is_retired(number) == (old partition).is_retired(number)
    }

    invariant every other: Slot {
      partition.serial(other)
        == if other < record or (old partition).has(other) { other } else { none }
    }

    if partition.has(record) { continue }
    cluster = if leader == record { none } else { partition.cluster_of(leader) }
    prove every other: Slot {
      if leader == record and partition.has(other) {
        component(links, other) != component(links, record)
      }
    }

    _ = partition.put(record, cluster, serial: record)
  }
}

fn absorbed(merges: [Merge<Slot>]) -> List<Int> {
  claim every number: Int { result.has(number) == is_absorbed(merges, number) }

  merges.flat_map(merge => merge.absorbed.map(group => group.cluster))
}
