// Short ways to write records and changes, for the cases that are worked out by hand. Each takes
// lines of words, with spaces between them.

import clusters { Collection, Group, Limit, Merge, Record, Snapshot, Split }

pub type Records = Collection<Text, Text>

// The `cluster` of a change that's to no one record.
pub const no_cluster = 0

// Each line is a record's key and then its identifiers, as in "a x y". They're inserted in order.
pub fn collection_of(limit: Limit, lines: [Str]) -> Records {
  var records = Records.new(limit)
  for line in lines {
    (key, identifiers) = parse(line)
    _ = records.insert(key, identifiers)
  }

  records
}

// Each line also ends in the record's number, or a dash for none, as in "a x y 1".
pub fn snapshot_of(limit: Limit, highest: Int, lines: [Str]) -> Snapshot<Text, Text> {
  records = lines.map(line => {
    (key, rest) = parse(line)
    last = rest.size - 1
    Record { key, identifiers: copy rest[..last], cluster: rest[last].to_int() }
  })

  Snapshot { limit, highest, records }
}

// Each line is a part's new number and then its records, as in "2 a b".
pub fn split(cluster: Int, parts: [Str]) -> Split<Text> {
  Split { cluster, parts: parts.map(group_of) }
}

// Each line is an absorbed cluster's number and then its records.
pub fn merge(cluster: Int, absorbed: [Str]) -> Merge<Text> {
  Merge { cluster, absorbed: absorbed.map(group_of) }
}

fn group_of(line: Str) -> Group<Text> {
  (number, records) = parse(line)
  Group { cluster: number.to_int() else panic("a group begins with its number"), records }
}

// Returns a line's first word, and the others.
fn parse(line: Str) -> (Text, List<Text>) {
  words = line.words().map(word => copy word)
  (words[0], copy words[1..])
}
