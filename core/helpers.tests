// Sets up links and clusters for core's tests.

import ./links { Limit, Links }
import ./partition { Partition }
import ./slots { Slot }

// Record 0 carries the first of these lists of identifiers, record 1 the next, and so on.
pub fn links_of(limit: Limit, records: [List<Slot>]) -> Links {
  var links = Links.new(limit)
  for record, identifiers in records { _ = links.set(record, Set.of(identifiers)) }
  links
}

// Makes clusters 1, 2 and so on, of these sizes. The records are numbered from 0, oldest first.
pub fn clusters_of(sizes: [Size]) -> Partition {
  var partition = Partition.new()
  for size in sizes {
    cluster = partition.add(partition.places.size, none)
    for _ in 1..size { _ = partition.add(partition.places.size, cluster) }
  }

  partition
}
