# clusters
This Stet package finds the records that describe the same thing. Say that several suppliers list one kettle. One gives its barcode, another gives its part number, and a third gives both. You insert each listing with its identifiers, and the package puts all three in one numbered *cluster*, because a chain of shared identifiers connects them.

The clusters stay right as you insert, edit and remove records. Each change tells you which clusters merged or split, so you can keep your own tables in step, and you can ask why two records are together. An identifier that's on more records than a limit that you choose, as "n/a" might be, is a *placeholder* and links nothing.

## Getting started
Add the package to your project with `stet add PATH/TO/THIS/FOLDER shop/clusters`, where `shop` is any scope that you like. Then put this program in src/main.stet, and run it with `stet run src/main.stet`.

```stet
import shop/clusters { Collection }

fn main() {
  // Keys and identifiers are both Text here. An identifier on more than 50 records links nothing.
  var listings = Collection<Text, Text>.new(50)
  _ = listings.insert("acme/kettle", ["ean 4006381"])
  _ = listings.insert("bolt/kettle", ["part KT-200"])

  added = listings.insert("city/kettle", ["ean 4006381", "part KT-200"])
  Console.print("{added.retired[0]} merged into {added.cluster}")  // 2 merged into 1

  for link in listings.explain("acme/kettle", "bolt/kettle") else [] {
    Console.print("{link.from} and {link.to} share {link.identifier}")
  }

  part = listings.remove("city/kettle").splits[0].parts[0]
  Console.print("{part.records[0]} split off as {part.cluster}")  // bolt/kettle split off as 3
}
```

It prints this:

```
2 merged into 1
acme/kettle and city/kettle share ean 4006381
city/kettle and bolt/kettle share part KT-200
bolt/kettle split off as 3
```

A `Collection<K, I>` knows each record by a key of type K, and holds only its identifiers, of type I. An identifier that a record lists twice counts once. Identifiers are compared with `==`, so tidy their spelling first. To keep barcodes apart from part numbers, make I a variant, as demo/main.stet does.

A collection is kept in memory, and a new one numbers its clusters from 1, so [save it](#saving-and-restoring) if the numbers have to last. If you have many records to start with, read [A first load](#a-first-load).

## Calls
| Call | What it does |
|-|-|
| `insert(key, identifiers)` | Adds a record. It fails with `:duplicate_record` if the key is there. |
| `update(key, identifiers)` | Replaces a record's identifiers. It fails with `:unknown_record` if the key isn't there, as do the next two. |
| `remove(key)` | Removes a record. |
| `explain(from, to)` | Returns a shortest chain of links, or none if the two are in different clusters. |
| `ignore(identifier)`, `stop_ignoring(identifier)` | Make an identifier link nothing, or let it link again if it's within the limit. Repeating either changes nothing. |
| `has(key)`, `cluster_of(key)`, `identifiers_of(key)` | Look up a record. One that's linked to nothing is a cluster of its own. |
| `members(number)`, `size_of(number)`, `is_retired(number)` | Look up a cluster. Members are listed oldest first, which is the order that they were inserted. |
| `carriers(identifier)`, `is_placeholder(identifier)`, `is_ignored(identifier)` | Look up an identifier. Its carriers are the records that have it. |
| `record_count()`, `cluster_count()`, `cluster_numbers()`, `placeholders()`, `ignored()` | Look at the whole collection. Ignored identifiers are listed in the order that you ignored them. |
| `save()`, `Collection.restore(snapshot)` | Keep a collection from one run to the next. |

## Following the changes
When a cluster splits, its largest part keeps the number, and the others get new ones. When clusters merge, the largest keeps its number, and the other numbers are *retired*, never to be used again. In both, a tie goes to the one with the oldest record. But a part that has only just split off never takes over an older cluster.

`insert`, `update`, `remove`, `ignore` and `stop_ignoring` each return `Changes`. A change to a record can both split and merge, since it can take an identifier over the limit or bring it back.

| Field | What it holds |
|-|-|
| `cluster` | The cluster that the record is in now, or for a removal, the one that it was in. For `ignore` and `stop_ignoring` it's 0, which is no cluster's number. |
| `splits` | For each `cluster` that split, the `parts` that left it, each with its new `cluster` number and its `records`. |
| `merges` | For each `cluster` that survived a merge, the clusters that it `absorbed`, each with its old `cluster` number and its `records`. |
| `retired` | The numbers that the change retired, by a merge or by removing a cluster's last record. |

To keep a table of your own in step, delete a removed record, apply the splits, then the merges, and then add an inserted record. A record that's edited out of one cluster and into another shows as a split and then a merge. NOTES.md has the finer rules.

## Ignoring an identifier
Junk that stays under the limit chains unrelated records together. When an explanation shows you some, ignore it.

```stet
import shop/clusters { Collection }

fn main() {
  var listings = Collection<Text, Text>.new(50)
  _ = listings.insert("acme/kettle", ["see photo"])
  _ = listings.insert("bolt/rake", ["see photo"])

  part = listings.ignore("see photo").splits[0].parts[0]
  Console.print("{part.records[0]} split off as {part.cluster}")  // bolt/rake split off as 2

  merge = listings.stop_ignoring("see photo").merges[0]
  Console.print("{merge.absorbed[0].cluster} merged into {merge.cluster}")  // 2 merged into 1
}
```

Records keep an ignored identifier, and gain or drop it as usual. Its carriers are still listed, and their count alone decides whether it's a placeholder. You can ignore one that no record carries yet, and it stays ignored when its last carrier goes, and when you save and restore.

## Saving and restoring
This program keeps a collection in a file, and adds one listing each time it's run, as in `main acme/kettle "ean 4006381"`. Allow it to write that file with `stet needs src/main.stet --fix`, and start the file with `main --new`, which is refused if anything already has its name. With no arguments, it prints its usage on standard error and exits with 0.

A run that's refused says why, exits with 1 and leaves the file alone. Runs that overlap wait their turn, and one that's killed holds up no other. Your editor doesn't wait, so alter or move the file only between runs.

```stet
import error
import io
import json { Json }
import shop/clusters { Collection, Snapshot, max_highest }

const file: Path = "catalog.json"

// To write a snapshot in a format, put it in a type of your own.
data Catalog is Json { listings: Snapshot<Text, Text> }

// Refuses an unknown field, which may be a misspelled one, and which the next save would drop.
fn Catalog.parse(contents: [u8]) -> Catalog {
  json.decode_strict<Catalog>(contents) catch _ {
    // That also refuses harmless spellings, such as 2.0 for 2, so look again at just the names.
    doc = json.parse_with(contents, json.Options { allow_duplicates: true })
    allow_only(doc.root(), ["listings"])
    allow_only(doc.at("listings"), ["limit", "highest", "records", "ignored"])
    for record in doc.at("listings").at("records").items() {
      allow_only(record, ["key", "identifiers", "cluster"])
    }

    json.decode<Catalog>(contents)
  }
}

fn allow_only(object: json.Node, fields: [Str]) {
  // The error's own text hides the field's name, but its path has it.
  object.deny_unknown_names(fields) catch e { fail error.other("{e.path} {e.reason}") }
}

// Adds a listing, and returns the lines to report.
fn Catalog.add(edit self, key: Text, identifiers: [Text]) -> List<Text> {
  var restored = Collection.restore(@listings)
  added = restored.collection.insert(key, identifiers)
  @listings = restored.collection.save()
  if @listings.highest > max_highest {
    fail error.other("that would take the highest number above {max_highest}")
  }

  // There are none of these unless the file has been altered. Apply them to your own tables.
  var report = List<Text>()
  for split in restored.splits { report.push("{split.cluster} split") }
  for merge in restored.merges { report.push("{merge.cluster} absorbed others") }
  report + ["{key} is in cluster {added.cluster}"]
}

// Starting afresh unasked would give out the numbers of a catalog that has only been moved.
fn no_catalog() -> error.Error {
  error.other("{file} is missing. Put it back, or start a new catalog with --new")
}

fn main() {
  words = Env.args().map(word => "{word}")
  [key, ..] = words else return Log.line("usage: main KEY IDENTIFIER..., or main --new")
  if key == "--new" {
    if words.size > 1 { fail error.other("--new takes no other arguments") }
    listings = Collection<Text, Text>.new(50).save()
    return io.save_new(file, json.encode(Catalog { listings }))
  }

  if io.stat(file) is none { fail no_catalog() }

  // Updates of one file take turns, so each run reads what the one before it saved.
  var report = List<Text>()
  io.update(file, contents => {
    var catalog = Catalog.parse(contents else fail no_catalog())
    report = catalog.add(key, words[1..])
    json.encode(catalog).into_bytes()
  })

  // Report only what has been saved, so that a crash or a refusal can't make it untrue.
  for line in report { Console.print(line) }
}
```

**If numbers were given out after the last save, raise the snapshot's `highest` past them before you restore it.** Otherwise they'll be given out again, to other clusters. If you don't know how far they got, add more than could have been used, since a gap takes no time or memory. The changes since the save are still lost, so a cluster that they retired is back until you make them again.

**But stay well below 10^18,** which is `max_highest`. A snapshot whose highest is above that can't be restored, even if the collection counted up to there by itself, so the example refuses a run that would pass it.

### Altering a snapshot
A `Snapshot` is plain data, which you can read, alter or build yourself.

| Field | What it holds |
|-|-|
| `limit` | The limit, which can't be negative. |
| `highest` | The highest cluster number ever given out, or 0. New numbers go on from it, and each number from 1 up to it that no record has is retired. |
| `records` | Each `Record`, oldest first, with its `key`, its `identifiers` in order, and its `cluster` number, which you can leave as none. |
| `ignored` | The ignored identifiers, in order. One that's listed twice counts once. If you leave the field out, nothing is ignored. |

`restore` returns the `collection`, with the `splits`, `merges` and `retired` numbers that restoring caused. An unaltered snapshot causes none, and its collection behaves just as the original would, but for the choice among equally short chains and the order of `placeholders`. If you've altered it so that the numbers no longer fit, the records are regrouped as one change, by the usual rules. A record with no number links and counts toward the limit, but counts toward no size or tie, and is listed in no split or merge. Look up its number with `cluster_of`.

`restore` fails with a `Refusal`, in which `at` is the position in `records` of the first record at fault, counting from 0.

| Refusal | Why |
|-|-|
| `:negative_highest`, `:too_few_numbers_left` | `highest` is below 0, or above 10^18. |
| `:duplicate_key(at)` | An earlier record has the same key. |
| `:number_below_one(at)`, `:number_above_highest(at)` | The record's number is out of range. |

## A first load
To load many records for the first time, restore a snapshot in which they have no numbers. That takes seconds for a million records, where inserting them one at a time can take over a minute.

```stet
import shop/clusters { Collection, Limit, Record, Snapshot }

// Each row is a key and its identifiers, oldest first.
fn first_load(limit: Limit, rows: [(Text, List<Text>)]) -> Collection<Text, Text> {
  records = rows.map(((key, identifiers)) => Record { key, identifiers })
  Collection.restore(Snapshot { limit, highest: 0, records }).collection
}

fn main() {
  listings = first_load(50, [
    ("acme/kettle", ["ean 4006381"]),
    ("bolt/kettle", ["part KT-200"]),
    ("city/kettle", ["ean 4006381", "part KT-200"]),
    ("bolt/rake", ["part RK-9"]),
  ])

  if listings.cluster_of("bolt/rake") is some(number) {
    Console.print("bolt/rake is in cluster {number}")  // bolt/rake is in cluster 2
  }
}
```

**The clusters are the same as inserting gives, but their numbers can differ.** Here they count up from 1 in order of their oldest records, and none is retired. Inserting uses up numbers on clusters that later merge, so it would put the rake in cluster 3. **Once anyone has seen your numbers, don't load afresh.** Add the new records, with no numbers, to the end of your saved snapshot, and restore that.

## Speed
A change searches outward from the links that it broke, and stops once it knows what has come off. So its time depends on how many records it reaches, and on how many identifiers they have. These times are for a million records with a few identifiers each. They come from test/scale.stet, which peaks at 950 MB, and test/first_load.sh.

| Work | Time |
|-|-|
| A change in a small cluster, or one that cuts a few records off a huge one | 1 to 2 µs |
| An edit or an explanation in one giant cluster that's tangled at random | 1 to 3 ms |
| An edit or an explanation that has to read the whole cluster, as cutting a ring does | 0.3 to 0.4 s |
| One change that splits or merges a million clusters | 1 s |
| Saving | 0.1 to 0.3 s |
| Restoring | 0.6 to 1.4 s, or 3 to 4 s if nearly every record moves |
| A first load | 3 to 4 s |

Ignoring an identifier, or ceasing to, costs as much as an edit that takes it over the limit or back.

**Changes are slow when they break links inside a large cluster,** since each may have to search much of it, and a batch of them can take minutes. Edits, removals and ignoring can all break links, and so does an insertion that takes an identifier over the limit. What counts is how large the clusters are at the time, and junk can chain records into a giant one until it passes the limit. For example, at limit 10, inserting a million records that each have one of 250,000 barcodes and one of 40,000 part numbers takes over a minute, though no cluster ends up with more than 57.

**Identifiers count too, so even a small cluster is slow if its records have very many.** With two records that each had 40,000 identifiers of their own and then 40,000 shared ones, ignoring the shared ones in turn took a minute or more.

Memory depends on the most records and identifiers that the collection has held at once, and doesn't grow with the number of changes.

## What's proved and what's only tested
Stet's compiler proves these rules for every call that returns:
- The clusters are exactly those that regrouping the records from scratch would find.
- In a split or a merge, the number is kept as "Following the changes" says.
- A retired number never comes back, unless you restore a save from before it was retired.
- Every split, merge and retired number is reported, and nothing else is.
- A change stores what you gave it and leaves the other records' identifiers alone. One that's refused changes nothing.
- Any two records in one cluster have an explanation, and each of its links is real.
- Restoring obeys the same rules, and refuses only a snapshot that has a fault. An unaltered one gives back the same records and numbers.

The proofs are for keys and identifiers that are Ints. The clustering is the same for any type, but the code that looks up others, such as Text, is only partly proved. The proofs take the claims of Stet's own libraries as given, and say nothing about your files.

The rest is only tested:
- A valid call returns, and doesn't panic or run forever.
- An explanation is a shortest chain.
- New numbers count up without gaps, and go to the parts in the order that NOTES.md gives.
- A restored collection goes on to give the very same answers as the original.
- A refusal gives the right reason, where a change is refused or a snapshot has several faults.
- The lists of identifiers and of retired numbers have the right order and no repeats, and `record_count` is right.
- The speed and the memory are as described, and so is all that the saving example does.

The tests compare the package with a slow, plain model (tests/model.tests), on every collection of four records and three identifiers at limits of 2 and 3, and in random runs of up to 40 records. tests/memory.tests checks the memory. demo/catalog.tests runs the saving example on a simulated machine, which pauses or kills it at each file operation. The scripts in test/ run large collections, and release and run the four examples above. `stet prove --thorough` and `stet test --thorough --scripts` check it all.

### Where to find the claims
These are in clusters.stet, unless another file is named.

| What is claimed | Where |
|-|-|
| Which records are in one cluster | `Collection.is_regrouped`, with the argument in core/repair.stet |
| Which cluster keeps its number | `is_split` in core/splitting.stet, and `is_fair` in core/merging.stet |
| What a change reports | `Collection.reports`, `Collection.can_be_followed` and core/reports.stet |
| That retired numbers, the limit and the records' ages are kept | The claims below the type `Collection` |
| What a change stores, and when it's refused | `insert`, `update`, `remove`, `ignore` and `stop_ignoring` |
| What explanations and lookups return | `explain`, `members`, `carriers` and the other lookups |
| What is saved, restored and refused | `save`, `restore`, `Restored.can_be_followed`, `Collection.is_restored_alike` and core/snapshots.stet |
