# clusters
A Stet package that clusters the records that share any identifier, directly or through a chain, and splits the clusters again when records change. An identifier on more records than your limit is a placeholder, like "n/a", and links nothing. Nor does one that you ignore by hand. Each change returns the merges and splits that it caused, and any link can be explained.

## Getting started
Add it to your project with `stet add PATH/TO/THIS/FOLDER shop/clusters`, where `shop` is any scope that you like.

```stet
import shop/clusters { Collection }

fn main() {
  // Keys and identifiers are both Text here. An identifier on more than 50 records links nothing.
  var listings = Collection<Text, Text>.new(50)
  _ = listings.insert("acme/kettle", ["ean 4006381"])
  _ = listings.insert("bolt/kettle", ["part KT-200"])

  added = listings.insert("city/kettle", ["ean 4006381", "part KT-200"])
  Console.print("{added.retired[0]} merged into {added.cluster}")  // 2 merged into 1

  for link in listings.explain("acme/kettle", "bolt/kettle") else [] {
    Console.print("{link.from} and {link.to} share {link.identifier}")
  }

  part = listings.remove("city/kettle").splits[0].parts[0]
  Console.print("{part.records[0]} split off as {part.cluster}")  // bolt/kettle split off as 3
}
```

demo/main.stet is a longer program, which `stet run demo/main.stet` runs. If you have many records to start with, see [A first load](#a-first-load).

## Calls
`Collection<K, I>` knows a record by a key of type K, and holds only its identifiers, of type I. Identifiers are compared with `==`, so tidy their spelling first, and use a variant, as the demo does, to keep barcodes apart from part numbers. One that a record lists twice counts once. The collection is kept in memory, and a new one numbers its clusters from 1, so save it if the numbers have to last.

| Call | What it does |
|-|-|
| `insert(key, identifiers)` | Adds a record. It fails with `:duplicate_record` if the key is there. |
| `update(key, identifiers)` | Replaces a record's identifiers. It fails with `:unknown_record` if the key isn't there, as do the next two. |
| `remove(key)` | Removes a record. |
| `explain(from, to)` | Returns a shortest chain of links, or none if the two are in different clusters. |
| `ignore(identifier)`, `stop_ignoring(identifier)` | Make an identifier link nothing, or let it link again if it's within the limit. Repeating either changes nothing. |
| `has(key)`, `cluster_of(key)`, `identifiers_of(key)` | Look up a record. One that's linked to nothing is a cluster of its own. |
| `members(number)`, `size_of(number)`, `is_retired(number)` | Look up a cluster. Members are listed oldest first. |
| `carriers(identifier)`, `is_placeholder(identifier)`, `is_ignored(identifier)` | Look up an identifier. |
| `record_count()`, `cluster_count()`, `cluster_numbers()`, `placeholders()`, `ignored()` | Look at the whole collection. Ignored identifiers are listed in the order that you ignored them. |
| `save()`, `Collection.restore(snapshot)` | Keep a collection from one run to the next, as shown below. |

The first three return `Changes`, as do `ignore` and `stop_ignoring`. Any of the three can both split and merge, since it can take an identifier over the limit or bring it back.

| Field | What it holds |
|-|-|
| `cluster` | The cluster that the record is in now, or for a removal, the one that it was in. For `ignore` and `stop_ignoring` it's 0, which is no cluster's number. |
| `splits` | For each `cluster` that split, the `parts` that left it, each with its new `cluster` number and its `records`. The largest part keeps the number and isn't listed. A tie goes to the part with the oldest record. |
| `merges` | For each `cluster` that survived a merge, the clusters that it `absorbed`, each with its old `cluster` number and its `records`. The survivor is chosen in the same way, except that a part that has only just split off never takes over an older cluster. |
| `retired` | The numbers that the change retired, by a merge or by removing a cluster's last record. |

To keep a table of your own in step, delete a removed record, apply the splits, then the merges, and then add an inserted record. A record that's edited out of one cluster and into another shows as a split and then a merge. NOTES.md has the finer rules.

## Ignoring an identifier
Junk that stays under the limit chains unrelated records together. When an explanation shows you some, ignore it.

```stet
import shop/clusters { Collection }

fn main() {
  var listings = Collection<Text, Text>.new(50)
  _ = listings.insert("acme/kettle", ["see photo"])
  _ = listings.insert("bolt/rake", ["see photo"])

  part = listings.ignore("see photo").splits[0].parts[0]
  Console.print("{part.records[0]} split off as {part.cluster}")  // bolt/rake split off as 2

  merge = listings.stop_ignoring("see photo").merges[0]
  Console.print("{merge.absorbed[0].cluster} merged into {merge.cluster}")  // 2 merged into 1
}
```

Records keep an ignored identifier, and gain or drop it as usual. Its carriers are still listed, and their count alone decides whether it's a placeholder. You can ignore one that no record carries yet, and it stays ignored when its last carrier goes, and when you save and restore.

## Saving and restoring
This program adds one listing each time it's run, as in `main acme/kettle "ean 4006381"`, and keeps the collection in a file between runs. `stet needs src/main.stet --fix` allows it to write that file. Start the file with `main --new`, which is refused if anything already has its name.

A run that's refused says why, exits with 1 and leaves the file alone. Runs that overlap wait their turn, and one that's killed holds up no other. Your editor doesn't wait, so alter or move the file only between runs.

```stet
import error
import io
import json { Json }
import shop/clusters { Collection, Snapshot, max_highest }

const file: Path = "catalog.json"

// To write a snapshot in a format, put it in a type of your own.
data Catalog is Json { listings: Snapshot<Text, Text> }

// Refuses an unknown field, which may be a misspelled one, and which the next save would drop.
fn Catalog.parse(contents: [u8]) -> Catalog {
  json.decode_strict<Catalog>(contents) catch _ {
    // That also refuses harmless spellings, such as 2.0 for 2, so look again at just the names.
    doc = json.parse_with(contents, json.Options { allow_duplicates: true })
    allow_only(doc.root(), ["listings"])
    allow_only(doc.at("listings"), ["limit", "highest", "records", "ignored"])
    for record in doc.at("listings").at("records").items() {
      allow_only(record, ["key", "identifiers", "cluster"])
    }

    json.decode<Catalog>(contents)
  }
}

fn allow_only(object: json.Node, fields: [Str]) {
  // The error's own text hides the field's name, but its path has it.
  object.deny_unknown_names(fields) catch e { fail error.other("{e.path} {e.reason}") }
}

// Adds a listing, and returns the lines to report.
fn Catalog.add(edit self, key: Text, identifiers: [Text]) -> List<Text> {
  var restored = Collection.restore(@listings)
  added = restored.collection.insert(key, identifiers)
  @listings = restored.collection.save()
  if @listings.highest > max_highest {
    fail error.other("that would take the highest number above {max_highest}")
  }

  // There are none of these unless the file has been altered. Apply them to your own tables.
  var report = List<Text>()
  for split in restored.splits { report.push("{split.cluster} split") }
  for merge in restored.merges { report.push("{merge.cluster} absorbed others") }
  report + ["{key} is in cluster {added.cluster}"]
}

// Starting afresh unasked would give out the numbers of a catalog that has only been moved.
fn no_catalog() -> error.Error {
  error.other("{file} is missing. Put it back, or start a new catalog with --new")
}

fn main() {
  words = Env.args().map(word => "{word}")
  [key, ..] = words else return Log.line("usage: main KEY IDENTIFIER..., or main --new")
  if key == "--new" {
    if words.size > 1 { fail error.other("--new takes no other arguments") }
    listings = Collection<Text, Text>.new(50).save()
    return io.save_new(file, json.encode(Catalog { listings }))
  }

  if io.stat(file) is none { fail no_catalog() }

  // Updates of one file take turns, so each run reads what the one before it saved.
  var report = List<Text>()
  io.update(file, contents => {
    var catalog = Catalog.parse(contents else fail no_catalog())
    report = catalog.add(key, words[1..])
    json.encode(catalog).into_bytes()
  })

  // Report only what has been saved, so that a crash or a refusal can't make it untrue.
  for line in report { Console.print(line) }
}
```

**If numbers were given out after the last save, raise the snapshot's `highest` past them before you restore it.** Otherwise they'll be given out again, to other clusters. If you don't know how far they got, add more than could have been used, since a gap takes no time or memory. **But stay well below 10^18,** which is `max_highest`. A snapshot whose highest is above that can't be restored, so the example refuses a run that would pass it. The changes since the save are still lost, so a cluster that they retired is back until you make them again.

A `Snapshot` is plain data, which you can read, alter or build yourself.

| Field | What it holds |
|-|-|
| `limit` | The limit. Its type doesn't allow a negative one. |
| `highest` | The highest cluster number ever given out, or 0. New numbers go on from it, and each number from 1 up to it that no record has is retired. |
| `records` | Each `Record`, oldest first, with its `key`, its `identifiers` in order, and its `cluster` number, which you can leave as none. |
| `ignored` | The ignored identifiers, in order. One that's listed twice counts once. You can leave the field out, as older files do, and then nothing is ignored. |

`restore` returns the `collection`, with the `splits`, `merges` and `retired` numbers that restoring caused. An unaltered snapshot causes none, and its collection behaves just as the original would, but for the choice among equally short chains and the order of `placeholders`. If you've changed the limit or what's ignored, corrected identifiers or dropped records, the numbers may no longer fit, and the records are regrouped as one change, by the usual rules. A record with no number links and counts toward the limit, but counts toward no size or tie, and is listed in no split or merge. Look up its number with `cluster_of`.

`restore` fails with a `Refusal`, in which `at` is the position in `records` of the first record at fault, counting from 0.

| Refusal | Why |
|-|-|
| `:negative_highest` | `highest` is below 0. |
| `:too_few_numbers_left` | `highest` is above 10^18, so refusals begin at 1,000,000,000,000,000,001. That goes for a collection that has counted up to there by itself, too. |
| `:duplicate_key(at)` | An earlier record has the same key. |
| `:number_below_one(at)`, `:number_above_highest(at)` | The record's number is out of range. |

## A first load
To load many records for the first time, restore a snapshot in which they have no numbers. That takes seconds for a million records, where inserting them one at a time can take over a minute.

```stet
import shop/clusters { Collection, Limit, Record, Snapshot }

// Each row is a key and its identifiers, oldest first.
fn first_load(limit: Limit, rows: [(Text, List<Text>)]) -> Collection<Text, Text> {
  records = rows.map(((key, identifiers)) => Record { key, identifiers })
  Collection.restore(Snapshot { limit, highest: 0, records }).collection
}

fn main() {
  listings = first_load(50, [
    ("acme/kettle", ["ean 4006381"]),
    ("bolt/kettle", ["part KT-200"]),
    ("city/kettle", ["ean 4006381", "part KT-200"]),
    ("bolt/rake", ["part RK-9"]),
  ])

  if listings.cluster_of("bolt/rake") is some(number) {
    Console.print("bolt/rake is in cluster {number}")  // bolt/rake is in cluster 2
  }
}
```

**The clusters are the same as inserting gives, but their numbers can differ.** Here they count up from 1 in order of their oldest records, and none is retired. Inserting uses up numbers on clusters that later merge, so it would put the rake in cluster 3. Once anyone has seen your numbers, don't load afresh. Add the new records, with no numbers, to the end of your saved snapshot, and restore that.

## Speed
A change doesn't regroup everything. It searches outward from the links that it broke, and stops once it knows what has come off. These times are for a million records, from test/scale.stet, which peaks at 950 MB.

| Shape | Time |
|-|-|
| Clusters that stay small throughout, with Text keys | 1 to 2 µs a change |
| Cutting a few records off a huge cluster | 1 to 2 µs a change |
| One giant cluster, tangled at random | 3 ms an edit, and 1.3 ms an explanation |
| The worst case, in which a change reads its whole cluster, as when it cuts a ring | 0.4 s |
| The worst case for an explanation, which reads the whole cluster even though its chain is short, as when one record is linked to all the others | 0.3 s |
| One change that splits or merges a million clusters | 1 s |
| Ignoring an identifier, or ceasing to | As for an edit that takes it over the limit or back: 1 µs in small clusters, however many are ignored |
| Saving | 0.1 to 0.3 s |
| Restoring, however large or sparse the numbers | 0.6 to 1.4 s, or 3 to 4 s if nearly every record both splits off and merges |
| A first load, with Text identifiers in random order (timed by test/first_load.sh's program) | 3 to 4 s |

**Changes made one at a time are slow when they break links inside a large cluster,** since each may have to search much of it. At milliseconds each, a batch can take minutes. Edits, removals and ignoring can all break links, and so does an insertion that takes an identifier over the limit. What counts is how large the clusters are at the time, and not how they end up. If many identifiers will pass the limit, they chain records into a giant cluster until they do. For example, at limit 10, inserting a million records that each have one of 250,000 barcodes and one of 40,000 part numbers takes over a minute, though no cluster ends up with more than 57. Restoring them, as in "A first load", takes 3 to 4 s.

Memory depends on the most records and identifiers that the collection has held at once, and doesn't grow with the number of changes.

## What's proved
These hold for every call that returns. The claims are in clusters.stet, and the last column says where to read on.

| Rule | Where |
|-|-|
| Two records are in the same cluster exactly when a chain of shared identifiers connects them, leaving out any identifier that's ignored or is on more records than the limit. | `Collection.is_regrouped`. core/repair.stet has the argument. |
| When a cluster splits, its largest part keeps the number, and a tie goes to the part with the oldest record. The other parts get new numbers. A record that's being inserted counts toward no size, here or in a merge. | `is_split` in core/splitting.stet |
| When clusters merge, the largest keeps its number, and a tie goes to the one with the oldest record. But a part that has only just split off never takes over an older cluster. Merges come after splits, so one can retire a number that was kept in a split. | `is_fair` in core/merging.stet |
| The changes list every split and merge, once, and no others. Each part or absorbed cluster lists just its records, oldest first. Nothing is split only to be merged back. | core/reports.stet |
| No record changes its number without being listed, and none is listed unless it does, so a table that follows the changes stays right. | `Collection.can_be_followed` |
| A change's `cluster` is the one that the record is in now, or for a removal, the one that it was in. For `ignore` and `stop_ignoring` it's 0. | Each of the five changes |
| `retired` has just the numbers that the change retired. A number that falls out of use is retired, stays retired, and is never a record's cluster again in that collection. Restoring an earlier save can bring it back, as described above. | `Collection.reports`, and the claims on `Collection` |
| After `insert` or `update`, the record is there with just the identifiers that were given, and after `remove` it's gone. Every other record stays, and keeps its identifiers. The limit is always the one that was given. | `Collection.stores`, `Collection.keeps_others` and `Collection.new` |
| After `ignore` the identifier is ignored, and after `stop_ignoring` it isn't. If that was so already, nothing changes. Every record stays, and keeps its identifiers. No other change alters whether an identifier is ignored, and a new collection ignores none. | `ignore`, `stop_ignoring` and `Collection.keeps_ignored` |
| An inserted record is the youngest, and no change alters which of two records is older. | `Collection.insert` and `Collection.keeps_ages` |
| A change is refused exactly when its key is a duplicate or unknown, and then it changes nothing. | `insert`, `update` and `remove` |
| `explain` returns a chain exactly when the two records are in one cluster. The chain leads from one to the other without a gap, and each link is an identifier that both of its records carry, and that's neither a placeholder nor ignored. | `Collection.explain` |
| `members` and `carriers` list just the right records, oldest first, and `size_of` counts the members. `identifiers_of`, `cluster_numbers`, `placeholders` and `ignored` leave nothing out and add nothing. `cluster_numbers` is in order, `cluster_count` counts it, and `is_placeholder` goes by the true count. | Each of those calls |
| A snapshot has the limit, the highest number, just the ignored identifiers, and just the collection's records, oldest first, each with its identifiers and its number. | `Collection.save` |
| A snapshot is refused exactly when it has one of the faults above. The refusal names a fault that it has, and if that's in a record, no earlier record has one. A saved snapshot has no fault, unless its highest has passed 10^18. | `Collection.restore`, `Collection.save` and core/snapshots.stet |
| A restored collection has the snapshot's limit, ignored identifiers, records, identifiers and ages, and the clusters that regrouping from scratch gives. Its splits and merges obey the rules above, and list just the numbered records whose numbers changed. | `Collection.restore` and `Restored.can_be_followed` |
| A number that was retired in a snapshot is retired in the restored collection, and so never comes back. `retired` lists just the numbers that restoring itself retired. | `Collection.restore` |
| Restoring an unaltered snapshot causes nothing, and gives a collection with the same limit, ignored identifiers, highest number, records, identifiers, ages and cluster numbers. | `Collection.is_restored_alike` |

The proofs stop in three places:
- **Your types.** Every rule is proved for keys and identifiers that are Ints. The clustering itself is the same for any type, but the code that looks up your keys and identifiers is only partly proved for others, such as Text.
- **Your files.** The rules for saving and restoring are about the `Snapshot` value. Writing it to a file, reading it back and keeping two runs from using that file at once are up to your program.
- **Stet's libraries.** Their claims are taken as given, such as those of the sorts and `UnionFind`.

## What's only tested
- A valid call returns: it doesn't panic or run forever. That includes restoring any snapshot. Indexes, arithmetic and a few assumptions, such as that a split leaves some records behind, are checked at run time.
- An explanation is a shortest chain.
- Which new number each part gets, or each cluster of records that had none, and that numbers count up without gaps.
- That a restored collection goes on to give the very same answers as the original. It's proved to start out alike, and to obey the same rules.
- Which failure a refused change gives, and which fault is reported when a snapshot's highest and a record both have one, or one record has two.
- The order of `retired`, `identifiers_of` and a saved record's identifiers, that `retired` and `placeholders` have no repeats, and `record_count`.
- That the ignored identifiers are listed, saved and restored in order, and without repeats.
- The speed and the memory, including that an identifier is forgotten once it's neither carried nor ignored.

All but the speed and the memory are compared with a plain model (tests/model.tests), as the proved rules are too. That's done after every change to every four records of three identifiers, at limits of 2 and 3, with one identifier ignored and with none, and in generated runs of up to 40 records, which also check the chains. Restoring is compared for every snapshot of four records, three identifiers and two numbers or none, at those limits and with nothing ignored. It's also compared for numbers at the edges of their range, and in generated runs that save, alter, restore and carry on. tests/memory.tests compares a collection that has had a long history with one that hasn't. test/scale.stet regroups 100,000 records from scratch, and saves and restores a million. The shell scripts in test/ release the four examples above from projects of their own, and run them, with a million records for the first load.

The saving example is only tested. demo/catalog.tests runs a copy of it on a simulated machine, where one run is paused or killed at each of its file operations, and the catalog is moved, misspelled or nearly out of numbers. test/saving.sh starts twenty real runs at once.
