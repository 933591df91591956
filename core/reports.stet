// What it means for the returned changes to be true. None of this runs.

import ./changes { Changes, Merge, Split }
import ./grouping { is_grouped }
import ./links { Links }
import ./merging { are_merges, is_absorbed }
import ./partition { Partition, retires_for_good }
import ./slots { Slot }
import ./splitting { are_splits, is_split_into_components }

// The changes list just the splits and merges that led from `before` to `after`.
pub spec fn is_true_report(changes: Changes<Slot>, before: Partition, after: Partition) -> Bool {
  leads_to(changes.splits, changes.merges, before, after)
}

pub spec fn leads_to(
  splits: [Split<Slot>],
  merges: [Merge<Slot>],
  before: Partition,
  after: Partition,
) -> Bool {
  opaque
  any between: Partition { leads_through(splits, merges, before, between, after) }
}

// The splits lead to `between`, and the merges lead on from there.
pub spec fn leads_through(
  splits: [Split<Slot>],
  merges: [Merge<Slot>],
  before: Partition,
  between: Partition,
  after: Partition,
) -> Bool {
  is_overlap(between, before, after)
    and are_splits(splits, before, between)
    and are_merges(merges, between, after, before.highest)
}

// It has the records that were there both before and after, at the same age. Two are in one of its
// clusters if they were together both times, so nothing is split only to be merged back.
pub spec fn is_overlap(between: Partition, before: Partition, after: Partition) -> Bool {
  (every record: Slot {
    between.serial(record) == if after.has(record) { before.serial(record) } else { none }
  })
    and every a: Slot {
      every b: Slot {
        if between.has(a) and between.has(b) {
          (between.number(a) == between.number(b))
            == (before.number(a) == before.number(b) and after.number(a) == after.number(b))
        }
      }
    }
}

// These are the numbers that have been retired since `before`.
pub spec fn lists_retired(retired: [Int], before: Partition, after: Partition) -> Bool {
  every number: Int {
    retired.has(number) == (after.is_retired(number) and not before.is_retired(number))
  }
}

// No number is retired without having been a cluster's, if only between the splits and the merges.
pub spec fn retires_real_clusters(changes: Changes<Slot>, before: Partition) -> Bool {
  every number in changes.retired {
    before.members.has(number) or is_absorbed(changes.merges, number)
  }
}

// The changes say just what has happened to records that had these numbers.
pub spec fn is_restored(
  changes: Changes<Slot>,
  numbers: [Int?],
  highest: Int,
  after: Partition,
) -> Bool {
  any before: Partition {
    before.is_numbered(numbers, highest) and is_one_change(changes, before, after)
  }
}

// The changes tell all that happened between the two, and nothing else.
pub spec fn is_one_change(changes: Changes<Slot>, before: Partition, after: Partition) -> Bool {
  retires_for_good(before, after)
    and is_true_report(changes, before, after)
    and lists_retired(changes.retired, before, after)
    and retires_real_clusters(changes, before)
}

pub proof fn is_reported(
  changes: Changes<Slot>,
  before: Partition,
  between: Partition,
  after: Partition,
) {
  require leads_through(changes.splits, changes.merges, before, between, after)
  claim is_true_report(changes, before, after)
}

// Splitting the clusters into their components, and then merging until the clusters are right,
// makes one change.
pub proof fn splits_and_merges_are_one_change(
  changes: Changes<Slot>,
  links: Links,
  before: Partition,
  between: Partition,
  after: Partition,
) {
  require is_split_into_components(changes.splits, links, before, between)
  require retires_for_good(before, between), between.keeps_records(before)
  require are_merges(changes.merges, between, after, before.highest), is_grouped(links, after)
  require after.highest == between.highest, after.keeps_records(between)
  require every number: Int {
    changes.retired.has(number) == is_absorbed(changes.merges, number)
      and after.members.has(number)
        == (between.members.has(number) and not changes.retired.has(number))
  }

  claim is_one_change(changes, before, after)

  prove leads_through(changes.splits, changes.merges, before, between, after)
  prove every merge in changes.merges {
    every part in merge.absorbed { between.members.has(part.cluster) }
  } by {
    prove between.number(part.records[0]) == part.cluster
  }
}

// Records that are added after the splits and merges are in none of them, so the report still
// holds.
pub proof fn holds_after_additions(
  changes: Changes<Slot>,
  before: Partition,
  regrouped: Partition,
  after: Partition,
) {
  require is_true_report(changes, before, regrouped), regrouped.keeps_records(before)
  require after.extends(regrouped)
  claim is_true_report(changes, before, after)

  prove every between: Partition {
    if leads_through(changes.splits, changes.merges, before, between, regrouped) {
      is_true_report(changes, before, after)
    }
  } by {
    prove every record: Slot {
      if between.has(record) {
        regrouped.has(record) and after.number(record) == regrouped.number(record)
      }
    }

    is_reported(changes, before, between, after)
  }
}

// Nor is a record that was removed before them.
pub proof fn holds_after_a_removal(
  changes: Changes<Slot>,
  before: Partition,
  without: Partition,
  after: Partition,
) {
  require is_true_report(changes, without, after), after.keeps_records(without)
  require before.extends(without), before.highest == without.highest
  claim is_true_report(changes, before, after)

  prove every between: Partition {
    if leads_through(changes.splits, changes.merges, without, between, after) {
      is_true_report(changes, before, after)
    }
  } by {
    prove every record: Slot {
      if between.has(record) {
        without.has(record) and before.number(record) == without.number(record)
      }
    }

    prove is_overlap(between, before, after)
    prove are_splits(changes.splits, before, between)
  }
}

pub proof fn true_reports_can_be_followed(
  changes: Changes<Slot>,
  before: Partition,
  after: Partition,
  record: Slot,
) {
  require is_true_report(changes, before, after)

  spec goal = changes.can_be_followed(record, before.number(record), after.number(record))
    and ((before.has(record) and after.has(record))
      or not (changes.splits_off(record) or changes.absorbs(record)))
  claim goal

  unfold leads_to(changes.splits, changes.merges, before, after)
  prove every between: Partition {
    if leads_through(changes.splits, changes.merges, before, between, after) { goal }
  } by {
    prove between.has(record) == (before.has(record) and after.has(record))
    prove if between.has(record) {
      changes.splits_off(record) == (between.number(record) != before.number(record))
    }

    prove if between.has(record) {
      changes.absorbs(record) == (between.number(record) != after.number(record))
    }

    prove if between.has(record) and before.number(record) == after.number(record) {
      between.number(record) == before.number(record)
    } by {
      returns_nowhere(changes, before, between, after, record)
    }
  }
}

// A record that's split off can't be merged back into the cluster that it left.
proof fn returns_nowhere(
  changes: Changes<Slot>,
  before: Partition,
  between: Partition,
  after: Partition,
  record: Slot,
) {
  require leads_through(changes.splits, changes.merges, before, between, after), between.has(record)
  require before.number(record) == after.number(record)
  claim between.number(record) == before.number(record)

  if between.number(record) != before.number(record) and before.number(record) is some(cluster) {
    prove between.members.has(cluster)
    stayed = between.members[cluster].records.key_at(0)
    prove between.number(stayed) == cluster and before.number(stayed) == cluster
    prove any merge in changes.merges { merge.cluster == cluster }
    prove after.number(stayed) == cluster
  }
}

pub proof fn restoring_can_be_followed(
  changes: Changes<Slot>,
  numbers: [Int?],
  highest: Int,
  after: Partition,
  record: Slot,
) {
  require is_restored(changes, numbers, highest, after), record < numbers.size

  spec goal = changes.can_be_followed(record, numbers[record], after.number(record))
  claim goal

  prove every before: Partition {
    if before.is_numbered(numbers, highest) and is_one_change(changes, before, after) { goal }
  } by {
    true_reports_can_be_followed(changes, before, after, record)
  }
}

pub proof fn keeps_numbers_retired(
  changes: Changes<Slot>,
  numbers: [Int?],
  highest: Int,
  after: Partition,
) {
  require is_restored(changes, numbers, highest, after)

  spec goal = every number: Int {
    if 1 <= number <= highest and not numbers.has(some(number)) {
      after.is_retired(number) and not changes.retired.has(number)
    } else {
      after.is_retired(number) == changes.retired.has(number)
    }
  }

  claim goal

  prove every before: Partition {
    if before.is_numbered(numbers, highest) and is_one_change(changes, before, after) { goal }
  } by {
    prove every number, roster in before.members { numbers.has(some(number)) } by {
      prove before.number(roster.records.key_at(0)) == number
    }
  }
}

// If the numbers already fit the clusters, restoring leaves them alone.
pub proof fn fitting_numbers_stay(
  changes: Changes<Slot>,
  numbers: [Int?],
  highest: Int,
  after: Partition,
) {
  require is_restored(changes, numbers, highest, after)
  require every record: Slot { after.has(record) == (record < numbers.size) }
  require every a in 0..numbers.size {
    numbers[a] is not none and every b in 0..numbers.size {
      (numbers[a] == numbers[b]) == (after.number(a) == after.number(b))
    }
  }

  spec goal = changes.is_empty()
    and after.highest == highest
    and every record, number in numbers { after.number(record) == number }
  claim goal

  prove every before: Partition {
    if before.is_numbered(numbers, highest) and is_one_change(changes, before, after) { goal }
  } by {
    prove every between: Partition {
      if leads_through(changes.splits, changes.merges, before, between, after) { goal }
    } by {
      same_clusters_stay(changes, before, between, after)
    }
  }
}

proof fn same_clusters_stay(
  changes: Changes<Slot>,
  before: Partition,
  between: Partition,
  after: Partition,
) {
  require is_one_change(changes, before, after),
    leads_through(changes.splits, changes.merges, before, between, after)
  require every a: Slot {
    before.has(a) == after.has(a) and every b: Slot {
      if before.has(a) and before.has(b) {
        (before.number(a) == before.number(b)) == (after.number(a) == after.number(b))
      }
    }
  }

  claim changes.is_empty() and after.highest == before.highest
  claim every record: Slot { after.number(record) == before.number(record) }

  prove every record: Slot { between.has(record) == before.has(record) }

  // A split would part two records that stayed together, and a merge would join two that didn't.
  if changes.splits.size > 0 {
    split = changes.splits[0]
    (stayed, left) = (between.members[split.cluster].records.key_at(0), split.parts[0].records[0])
    prove between.number(left) == split.parts[0].cluster and before.number(left) == split.cluster
    prove between.number(stayed) == split.cluster and before.number(stayed) == split.cluster
  }

  prove changes.splits.size == 0
  if changes.merges.size > 0 {
    merge = changes.merges[0]
    (stayed, joined) =
      (between.members[merge.cluster].records.key_at(0), merge.absorbed[0].records[0])
    prove between.number(stayed) == merge.cluster
      and between.number(joined) == merge.absorbed[0].cluster
    prove after.number(stayed) == merge.cluster and after.number(joined) == merge.cluster
  }

  prove changes.merges.size == 0
  prove every record: Slot { after.number(record) == before.number(record) }
  prove every number, roster in before.members { after.members.has(number) } by {
    prove after.number(roster.records.key_at(0)) == number
  }

  prove every number, roster in after.members { before.members.has(number) } by {
    prove before.number(roster.records.key_at(0)) == number
  }

  if changes.retired.size > 0 { prove changes.retired.has(changes.retired[0]) }
  prove changes.retired.size == 0
  prove not after.is_retired(after.highest) or before.is_retired(after.highest)
}
