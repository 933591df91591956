// A collection as plain data, which its user can read, alter, build and store.

import ./links { Limit }

// A record with no cluster number joins the cluster that it's linked to, or gets a new one.
pub data Record<K, I> { key: K, identifiers: List<I>, cluster: Int? = none }

pub data Snapshot<K, I> {
  limit: Limit,
  // The highest cluster number that has ever been given out, or 0.
  highest: Int,
  // Oldest first.
  records: List<Record<K, I>>,
}
