// What a change did to the clusters. K is the type of a record's key.

// Some records, oldest first, and the number of the cluster that they made up.
pub data Group<K> { cluster: Int, records: List<K> }

// Each part left `cluster` and got a new number. The records that aren't listed stayed.
pub data Split<K> { cluster: Int, parts: List<Group<K>> }

// Each absorbed cluster's records moved to `cluster`, and its number was retired.
pub data Merge<K> { cluster: Int, absorbed: List<Group<K>> }
