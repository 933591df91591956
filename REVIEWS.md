# Reviews

## 2027-01-07, at cda0db1
**No bug found.**

### What I tried
- **Answers.** 1.1 million random calls agreed with a second model, written in Python for this review. They mixed every kind of change with explanations, lookups, saving through JSON and restoring altered snapshots. They had up to 250 records, limits from 0 to the largest Int, odd text (empty, NUL, two spellings of é), and variants and none as identifiers.
- **Files.** JSON and binary snapshots from the build before ignoring still open. README's saving example refuses an empty or cut-off file and leaves it alone, saves through a link, and handles a million records with 50,000 identifiers ignored in 1 s.
- **Speed.** test/scale.stet at a million records meets README's table. In a catalog like the ticket's (448,829 records, limit 50), ignoring 300 junk identifiers took 33 ms, and taking them over the limit took 35 ms. Stars, chains, hubs and keys that differ only in their high bits were quick at a million records.

### For the owner to decide
None of these breaks a stated rule, but each could hurt a user.

1. **README's saving example loses listings if two runs overlap.** I started 20 at once, each with its own key and identifier. All 20 reported a cluster: six said 1, and fourteen said 2. The file ended up with 2 listings. Neither the example nor the text says that only one run may use the file at a time.
2. **The same example takes a misspelled field for a missing one.** With `"ignore":["x"]` in the file, two clusters that x should have left apart merged, a number was retired, and the next save dropped the list. With `"clustre":1`, that record got a new number, and nothing said so. A build from before ignoring drops `ignored` from a JSON file in the same way. README invites altering the file, so should the example read it strictly?
3. **README's worst case, in which a change reads its whole cluster, can come up on every change of a batch, with no ring.**
   - At limit 80,000, insert 40,000 records [x], then 40,000 [y], then 40,000 [x, y]. Removing the last 40,000, newest first, took **114 s**, though only the last removal splits anything. With the three kinds inserted in turn, the same removals took 23 ms. With 1,000 of each kind it took 63 ms, so it takes a very high limit to matter.
   - At limit 50, a million records with 20,000 junk identifiers made one cluster of 906,628. Ignoring the junk took 19 to 26 s, about as long as taking it over the limit. With the junk linking, removing every record took 67 s.
   - At limit 1,000, a million records each carried a row and a column of a 1,000 by 1,000 grid. Ignoring the 1,000 rows took 40 s.

## 2027-01-07, second review, at a32161f
**No bug found.** I looked where the review above didn't, from a project that imports the package.

### What I tried
- **Other types.** Ten types of key and identifier gave the same answers as Ints over 900,000 random steps, both natively and as JavaScript. Among them were byte lists, tuples, records, nested optionals, a recursive variant, Frozen text and integers at the ends of their range. The steps included going back to an earlier copy of the collection, and restoring through JSON and bytes. Floats, Sets and Maps don't compile as keys.
- **Importing.** Eight tasks shared one collection, and a table that followed their changes stayed right. `stet prove deps` passes, though `stet add` leaves proofs/ behind.
- **Interrupted saves.** Of 150 runs of README's saving example on 200,000 records, I killed 115 at random times. None damaged the file or lost a number that had been printed. A write that ran out of room left the file as it was.
- **Odd text.** That example refuses a repeated field, two documents in one file, and a highest that's a fraction or too large for an Int. It keeps a highest above 2^53 exact, and keeps apart arguments that aren't UTF-8.
- **Memory.** With 20,000 records held at a time, the process peaked at 13 MB after 200,000 rounds of every kind of change, refused ones included, and at 13 MB after 10 million.
- **Speed.** With nothing ignored, the shapes in test/scale.stet took 15.6 s in all, against 15.8 s before ignoring was added. In a cluster of a million, lookups, short explanations and edits that change nothing each took under 1 µs. One edit that split 1,000 clusters into a million parts and merged those into 1,000 others took 1.2 s.

### For the owner to decide
These go on from the three above. None breaks a stated rule.

4. **Loading a catalog by `insert` can take over a minute, even though it ends up with only small clusters.** Junk links records until it passes the limit, so a giant cluster forms partway through and then comes apart. I gave each of a million records one of 250,000 barcodes, and junk as below, all at random. Restoring the same records with no numbers gave the same clusters in 1.1 to 1.3 s. Should README recommend that for a first load?

   | Limit | Junk | Inserting took | Largest cluster on the way | At the end |
   |-|-|-|-|-|
   | 50 | One of 2,000 values, on a fifth of the records | 5 s | 163,114 | 16 |
   | 50 | One of 10,000, on every record | 26 s | 422,859 | 15 |
   | 10 | One of 40,000, on every record | **74 s** | 296,132 | 56 |

5. **A small cluster can be slow too, if its records have very many identifiers.** At limit 50, two records each had 40,000 identifiers of their own, followed by 40,000 that they shared. Ignoring the shared ones in turn took **55 s**, and ceasing to took 5 ms. With 1,000 of each it took 34 ms, so listings won't meet this, but README's times go by records alone.
6. **README's saving example starts again from 1, and says nothing, if its file has been moved.** With catalog.json a link to a file that wasn't there, it made a new file and gave cluster 1 to an unrelated listing. Should a first run have to be asked for?
7. **Raising `highest` to just 10^18 works for one run only.** README says that a gap costs nothing. With that highest, its example printed cluster 1,000,000,000,000,000,001, and replaced the file with one that the next run refused. That's the rule that you chose, but nothing says so when the file is saved. Should the advice say to stay well below it?
