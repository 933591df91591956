// A slow, plain version of the package, written from SPEC.md and NOTES.md. It regroups every record
// from scratch after each change, and shares no logic with the real one.

import clusters { Changes, Group, Limit, Merge, Record, Refusal, Snapshot, Split }
import ./helpers { no_cluster }

// The records are oldest first.
pub data Model {
  limit: Limit,
  records: List<Record<Int, Int>> = [],
  highest: Int = 0,
  ignored: List<Int> = [],
}

pub fn Model.find(self, key: Int) -> Int? { @records.find_where(record => record.key == key) }

pub fn Model.carriers(self, identifier: Int) -> List<Int> {
  @records.filter(record => record.identifiers.has(identifier)).map(record => record.key)
}

pub fn Model.members(self, cluster: Int) -> List<Int> {
  @records.filter(record => record.cluster == cluster).map(record => record.key)
}

pub fn Model.numbers(self) -> List<Int> {
  Set.of(@records.filter_map(record => record.cluster)).keys().sorted()
}

// Returns how many links away each record is from this one, for those that are connected to it.
pub fn Model.distances(self, start: Int) -> Map<Int, Int> {
  var distances = Map.of_pairs([(start, 0)]), at = 0
  while at < distances.size {
    (key, distance) = (distances.key_at(at), distances.value_at(at))
    for identifier in @records[@position(key)].identifiers {
      carriers = @carriers(identifier)
      if carriers.size > @limit or @ignored.has(identifier) { continue }
      for other in carriers { _ = distances.get_or_insert(other, distance + 1) }
    }

    at += 1
  }

  distances
}

pub fn Model.insert(edit self, key: Int, identifiers: [Int]) -> Changes<Int> {
  @records.push(Record { key, identifiers })
  changes = @regroup(no_cluster)
  Changes { ..changes, cluster: @admit(key) }
}

pub fn Model.update(edit self, key: Int, identifiers: [Int]) -> Changes<Int> {
  at = @position(key)
  @records[at].identifiers = identifiers
  changes = @regroup(no_cluster)
  Changes { ..changes, cluster: @cluster_of(key) }
}

pub fn Model.remove(edit self, key: Int) -> Changes<Int> {
  cluster = @cluster_of(key)
  @records.remove(@position(key))
  was_last = @members(cluster).is_empty()
  var changes = @regroup(cluster)
  if was_last { changes.retired = (changes.retired + [cluster]).sorted() }
  changes
}

pub fn Model.ignore(edit self, identifier: Int) -> Changes<Int> {
  if not @ignored.has(identifier) { @ignored.push(identifier) }
  @regroup(no_cluster)
}

pub fn Model.stop_ignoring(edit self, identifier: Int) -> Changes<Int> {
  @ignored.retain(other => other != identifier)
  @regroup(no_cluster)
}

pub fn Model.save(self) -> Snapshot<Int, Int> {
  records =
    @records.map(record => Record { ..record, identifiers: Set.of(record.identifiers).keys() })
  Snapshot { limit: @limit, highest: @highest, records, ignored: @ignored }
}

pub fn Model.restore(snapshot: Snapshot<Int, Int>) -> (Model, Changes<Int>) {
  var model = Model {
    limit: snapshot.limit,
    records: snapshot.records,
    highest: snapshot.highest,
    ignored: Set.of(snapshot.ignored).keys(),
  }

  changes = model.regroup(no_cluster)
  for record in snapshot.records {
    if record.cluster is none { _ = model.admit(record.key) }
  }

  (model, changes)
}

pub fn refusal(snapshot: Snapshot<Int, Int>) -> Refusal? {
  if snapshot.highest < 0 { return :negative_highest }
  if snapshot.highest > 10.pow(18) { return :too_few_numbers_left }
  for at, record in snapshot.records {
    if snapshot.records[..at].any(other => other.key == record.key) { return :duplicate_key(at) }
    if record.cluster is some(number) and not (1 <= number <= snapshot.highest) {
      return if number < 1 { :number_below_one(at) } else { :number_above_highest(at) }
    }
  }

  none
}

// Gives a record that has no number that of the cluster that it's linked to, or else a new one.
fn Model.admit(edit self, key: Int) -> Int {
  linked = @distances(key)
  neighbor = @records.find_where(record => record.cluster is not none and linked.has(record.key))
  cluster = if neighbor is some(at) { @cluster_of(@records[at].key) } else { @fresh_number() }
  @assign([key], cluster)
  cluster
}

fn Model.regroup(edit self, cluster: Int) -> Changes<Int> {
  // Two records belong together if they have the same label.
  var labels = Map<Int, Int>()
  for record in @records {
    if labels.has(record.key) { continue }
    for key, _ in @distances(record.key) { labels[key] = record.key }
  }

  known = @numbers()
  var changes = Changes<Int> { cluster }
  for number in known {
    var parts = @members(number).group_by(key => labels[key]).values()
    parts.sort_by(part => @rank(part))
    var split = Split<Int> { cluster: number, parts: [] }
    for records in parts[1..] {
      fresh = @fresh_number()
      @assign(records, fresh)
      split.parts.push(Group { cluster: fresh, records })
    }

    if parts.size > 1 { changes.splits.push(split) }
  }

  for _, numbers in @numbers().group_by(number => labels[@members(number)[0]]) {
    if numbers.size == 1 { continue }
    survivor = numbers.sorted_by(number => (not known.has(number), @rank(@members(number))))[0]
    others = numbers.filter(number => number != survivor)
    absorbed = others.map(number => Group { cluster: number, records: @members(number) })
    for group in absorbed { @assign(group.records, survivor) }
    changes.merges.push(Merge { cluster: survivor, absorbed })
    changes.retired.extend(others)
  }

  changes.merges.sort_by(merge => merge.cluster)
  changes.retired.sort()
  changes
}

// The largest comes first, and then the one with the oldest record.
fn Model.rank(self, keys: [Int]) -> (Int, Int) { (-keys.size, @position(keys[0])) }

fn Model.position(self, key: Int) -> Int { @find(key) else panic("no such record") }

fn Model.cluster_of(self, key: Int) -> Int {
  @records[@position(key)].cluster else panic("no cluster yet")
}

fn Model.assign(edit self, keys: [Int], cluster: Int) {
  for edit record in @records {
    if keys.has(record.key) { record.cluster = cluster }
  }
}

fn Model.fresh_number(edit self) -> Int {
  @highest += 1
  @highest
}
