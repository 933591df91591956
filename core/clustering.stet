// Keeps the clusters in step with the links, for records and identifiers that are known by slot.

import ./changes { Changes, Merge, Split }
import ./links { Disturbance, Limit, Links }
import ./merging
import ./partition { Partition, retires_for_good }
import ./slots { Slot }
import ./splitting

pub type Clustering { pub readonly links: Links, pub readonly partition: Partition }
  claim every method { retires_for_good(old @partition, @partition) }

pub fn Clustering.new(limit: Limit) -> Clustering {
  Clustering { links: Links.new(limit), partition: Partition.new() }
}

pub fn Clustering.insert(edit self, record: Slot, take identifiers: Set<Slot>) -> Changes<Slot> {
  claim @links.stores(old @links, record, old identifiers)
  claim @partition.keeps_records_except(old @partition, record) and @partition.is_youngest(record)
  claim @partition.number(record) == result.cluster

  // The record is in no cluster yet, so its neighbors are connected through the first of them.
  disturbance = @links.set(record, identifiers)
  neighbor = disturbance.new_neighbors.first()
  (splits, merges) = @regroup(disturbance, neighbor else record)
  cluster = @partition.add(record, neighbor.map(other => @partition.cluster_of(other)))
  Changes { cluster, splits, merges, retired: absorbed(merges).sorted() }
}

pub fn Clustering.update(edit self, record: Slot, take identifiers: Set<Slot>) -> Changes<Slot> {
  claim @links.stores(old @links, record, old identifiers)
  claim @partition.keeps_records(old @partition)
  claim @partition.number(record) == result.cluster

  disturbance = @links.set(record, identifiers)
  (splits, merges) = @regroup(disturbance, record)
  cluster = @partition.cluster_of(record)
  Changes { cluster, splits, merges, retired: absorbed(merges).sorted() }
}

pub fn Clustering.remove(edit self, record: Slot) -> Changes<Slot> {
  claim @links.stores(old @links, record, Set())
  claim @partition.keeps_records_except(old @partition, record) and not @partition.has(record)
  claim (old @partition).number(record) == result.cluster

  cluster = @partition.cluster_of(record)
  @partition.remove(record)
  emptied = [cluster].filter(number => @partition.is_retired(number))

  var disturbance = @links.set(record, Set())
  disturbance.loose_ends.retain(end => end != record)
  (splits, merges) = @regroup(disturbance, record)
  Changes { cluster, splits, merges, retired: (emptied + absorbed(merges)).sorted() }
}

// Makes the splits and merges that a disturbance calls for. Its new neighbors are linked to `hub`.
fn Clustering.regroup(
  edit self,
  disturbance: Disturbance,
  hub: Slot,
) -> (List<Split<Slot>>, List<Merge<Slot>>) {
  new_links = disturbance.revived + disturbance.new_neighbors.map(other => (hub, other))
  last_known = @partition.last_number
  splits = splitting.split_all(edit @partition, @links, disturbance.loose_ends, new_links)
  (splits, merging.merge_all(edit @partition, new_links, last_known))
}

fn absorbed(merges: [Merge<Slot>]) -> List<Int> {
  merges.flat_map(merge => merge.absorbed.map(group => group.cluster))
}
