# clusters
A Stet package that clusters the records that share any identifier, directly or through a chain, and splits the clusters again when records change. An identifier on more records than your limit is a placeholder, like "n/a", and links nothing. Each change returns the merges and splits that it caused, and any link can be explained.

Add it to your project with `stet add PATH/TO/THIS/FOLDER shop/clusters`, where `shop` is any scope that you like.

```stet
import shop/clusters { Collection }

fn main() {
  // Keys and identifiers are both Text here. An identifier on more than 50 records links nothing.
  var listings = Collection<Text, Text>.new(50)
  _ = listings.insert("acme/kettle", ["ean 4006381"])
  _ = listings.insert("bolt/kettle", ["part KT-200"])

  added = listings.insert("city/kettle", ["ean 4006381", "part KT-200"])
  Console.print("{added.retired[0]} merged into {added.cluster}")  // 2 merged into 1

  for link in listings.explain("acme/kettle", "bolt/kettle") else [] {
    Console.print("{link.from} and {link.to} share {link.identifier}")
  }

  part = listings.remove("city/kettle").splits[0].parts[0]
  Console.print("{part.records[0]} split off as {part.cluster}")  // bolt/kettle split off as 3
}
```

demo/main.stet is a longer program, which `stet run demo/main.stet` runs.

## Calls
`Collection<K, I>` knows a record by a key of type K, and holds only its identifiers, of type I. Identifiers are compared with `==`, so tidy their spelling first, and use a variant, as the demo does, to keep barcodes apart from part numbers. One that a record lists twice counts once. The collection is kept in memory, and a new one numbers its clusters from 1.

| Call | What it does |
|-|-|
| `insert(key, identifiers)` | Adds a record. It fails with `:duplicate_record` if the key is there. |
| `update(key, identifiers)` | Replaces a record's identifiers. It fails with `:unknown_record` if the key isn't there, as do the next two. |
| `remove(key)` | Removes a record. |
| `explain(from, to)` | Returns a shortest chain of links, or none if the two are in different clusters. |
| `has(key)`, `cluster_of(key)`, `identifiers_of(key)` | Look up a record. One that's linked to nothing is a cluster of its own. |
| `members(number)`, `size_of(number)`, `is_retired(number)` | Look up a cluster. Members are listed oldest first. |
| `carriers(identifier)`, `is_placeholder(identifier)` | Look up an identifier. |
| `record_count()`, `cluster_count()`, `cluster_numbers()`, `placeholders()` | Look at the whole collection. |

The first three return `Changes`. Any of them can both split and merge, since it can take an identifier over the limit or bring it back.

| Field | What it holds |
|-|-|
| `cluster` | The cluster that the record is in now, or for a removal, the one that it was in. |
| `splits` | For each `cluster` that split, the `parts` that left it, each with its new `cluster` number and its `records`. The largest part keeps the number and isn't listed. A tie goes to the part with the oldest record. |
| `merges` | For each `cluster` that survived a merge, the clusters that it `absorbed`, each with its old `cluster` number and its `records`. The survivor is chosen in the same way. |
| `retired` | The numbers that the change retired, by a merge or by removing a cluster's last record. |

To keep a table of your own in step, delete a removed record, apply the splits, then the merges, and then add an inserted record. A record that's edited out of one cluster and into another shows as a split and then a merge. NOTES.md has the finer rules.

## Speed
A change doesn't regroup everything. It searches outward from the links that it broke, and stops once it knows what has come off. These times are for a million records, from test/scale.stet, which peaks at 850 MB.

| Shape | Time |
|-|-|
| Small clusters, with Text keys | 1 to 2 µs a change |
| Cutting a few records off a huge cluster | 1 to 2 µs a change |
| One giant cluster, tangled at random | 3 ms an edit, and 1.3 ms an explanation |
| The worst case, in which a change reads its whole cluster, as when it cuts a ring | 0.4 s |
| One change that splits or merges a million clusters | 1 s |

## What's proved
These hold for every call that returns. The proofs are checked for the types of key and identifier that the demo and test/scale.stet use.
- A cluster number that falls out of use is retired, stays retired, and is never a record's cluster again.
- A change is refused exactly when its key is a duplicate or unknown, and then it changes nothing.
- `explain` returns none exactly when the two records have different cluster numbers. A chain that it returns leads from one to the other without a gap, and each link is an identifier that's stored for both of its records, and for no more records than the limit.
- The records that are counted toward an identifier's limit are exactly those that it's stored for.
- Of the parts that are ranked in a split, the largest comes first, and a tie goes to the one whose first record is oldest. Finding the parts, and giving the number to the winner, are only tested.

## What's only tested
- The clusters equal those found by regrouping from scratch, with placeholders left out.
- The right cluster keeps its number, and the changes list every merge and split and nothing else.
- The limit and a record's identifiers are stored as they were given, and a chain is a shortest one.

These are compared with a plain model (tests/model.tests) after every change to every four records of three identifiers, at limits of 2 and 3, and in generated runs of up to 40 records. test/scale.stet also regroups 100,000 records from scratch. That a chain exists between two records of one cluster is checked on every call of `explain`.
