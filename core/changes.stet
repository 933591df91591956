// What a change did to the clusters. K is the type of a record's key.

// Numbers start at 1, so this is no cluster's.
pub const no_cluster = 0

// Some records, oldest first, and the number of the cluster that they made up.
pub data Group<K> { cluster: Int, records: List<K> }

// Each part left `cluster` and got a new number. The records that aren't listed stayed.
pub data Split<K> { cluster: Int, parts: List<Group<K>> }

// Each absorbed cluster's records moved to `cluster`, and its number was retired.
pub data Merge<K> { cluster: Int, absorbed: List<Group<K>> }

// To follow a change, apply its splits and then its merges. A removed record is gone before either,
// and an inserted one arrives after both, so neither is ever listed in them.
pub data Changes<K> {
  // The cluster that the record is in now, or for a removal, the one that it was in. It's 0,
  // which is `no_cluster`, if the change was to ignore an identifier or to stop ignoring it.
  cluster: Int,
  splits: List<Split<K>> = [],
  merges: List<Merge<K>> = [],
  // The numbers that the change retired, in order: those of the absorbed clusters, and that of a
  // cluster whose last record was removed.
  retired: List<Int> = [],
}

// The groups are in order of their numbers, and none is there twice.
pub spec fn are_in_order<K>(groups: [Group<K>]) -> Bool {
  every j in 0..groups.size {
    every i in 0..j { groups[i].cluster < groups[j].cluster }
  }
}

pub spec fn Changes.is_empty(self) -> Bool {
  @splits.size == 0 and @merges.size == 0 and @retired.size == 0
}

pub spec fn Changes.splits_off<K: Equal>(self, record: K) -> Bool {
  any split in @splits {
    any part in split.parts { part.records.has(record) }
  }
}

pub spec fn Changes.absorbs<K: Equal>(self, record: K) -> Bool {
  any merge in @merges {
    any group in merge.absorbed { group.records.has(record) }
  }
}

// Someone who applies the splits and then the merges to a table of their own ends up with each
// record in the right cluster, and is never told to move one that doesn't move.
pub spec fn Changes.can_be_followed<K: Equal>(self, record: K, before: Int?, after: Int?) -> Bool {
  (every split in @splits {
    every part in split.parts {
      if part.records.has(record) {
        before == split.cluster and after != before and (after == part.cluster or @absorbs(record))
      }
    }
  })
    and (every merge in @merges {
      every group in merge.absorbed {
        if group.records.has(record) {
          after == merge.cluster
            and after != before
            and (before == group.cluster or @splits_off(record))
        }
      }
    })
    and (before is none
      or after is none
      or before == after
      or @splits_off(record)
      or @absorbs(record))
}

// The two are the same changes, and `is_same` holds of each record and the one in its place.
pub spec fn are_alike<A, B>(
  first: Changes<A>,
  second: Changes<B>,
  is_same: fn(A, B) -> Bool,
) -> Bool {
  first.cluster == second.cluster
    and first.retired == second.retired
    and first.splits.size == second.splits.size
    and first.merges.size == second.merges.size
    and (every at, split in first.splits {
      split.cluster == second.splits[at].cluster
        and are_like_groups(split.parts, second.splits[at].parts, is_same)
    })
    and every at, merge in first.merges {
      merge.cluster == second.merges[at].cluster
        and are_like_groups(merge.absorbed, second.merges[at].absorbed, is_same)
    }
}

pub spec fn are_like_groups<A, B>(
  first: [Group<A>],
  second: [Group<B>],
  is_same: fn(A, B) -> Bool,
) -> Bool {
  first.size == second.size and every at, group in first {
    group.cluster == second[at].cluster
      and group.records.size == second[at].records.size
      and every i, record in group.records { is_same(record, second[at].records[i]) }
  }
}

// Returns the same changes, with each record known by another key.
pub fn with_keys<A, B>(changes: Changes<A>, key: fn(A) -> B) -> Changes<B> {
  Changes {
    cluster: changes.cluster,
    splits: changes.splits.map(split => {
      Split { cluster: split.cluster, parts: groups_with_keys(split.parts, key) }
    }),
    merges: changes.merges.map(merge => {
      Merge { cluster: merge.cluster, absorbed: groups_with_keys(merge.absorbed, key) }
    }),
    retired: changes.retired,
  }
}

fn groups_with_keys<A, B>(groups: [Group<A>], key: fn(A) -> B) -> List<Group<B>> {
  groups.map(group => Group { cluster: group.cluster, records: group.records.map(key) })
}
