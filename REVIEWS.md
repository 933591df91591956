# Reviews

## 2027-01-07, at cda0db1
**No bug found.**

### What I tried
- **Answers.** 1.1 million random calls agreed with a second model, written in Python for this review. They mixed every kind of change with explanations, lookups, saving through JSON and restoring altered snapshots. They had up to 250 records, limits from 0 to the largest Int, odd text (empty, NUL, two spellings of é), and variants and none as identifiers.
- **Files.** JSON and binary snapshots from the build before ignoring still open. README's saving example refuses an empty or cut-off file and leaves it alone, saves through a link, and handles a million records with 50,000 identifiers ignored in 1 s.
- **Speed.** test/scale.stet at a million records meets README's table. In a catalog like the ticket's (448,829 records, limit 50), ignoring 300 junk identifiers took 33 ms, and taking them over the limit took 35 ms. Stars, chains, hubs and keys that differ only in their high bits were quick at a million records.

### For the owner to decide
None of these breaks a stated rule, but each could hurt a user.

1. **README's saving example loses listings if two runs overlap.** I started 20 at once, each with its own key and identifier. All 20 reported a cluster: six said 1, and fourteen said 2. The file ended up with 2 listings. Neither the example nor the text says that only one run may use the file at a time.
2. **The same example takes a misspelled field for a missing one.** With `"ignore":["x"]` in the file, two clusters that x should have left apart merged, a number was retired, and the next save dropped the list. With `"clustre":1`, that record got a new number, and nothing said so. A build from before ignoring drops `ignored` from a JSON file in the same way. README invites altering the file, so should the example read it strictly?
3. **README's worst case, in which a change reads its whole cluster, can come up on every change of a batch, with no ring.**
   - At limit 80,000, insert 40,000 records [x], then 40,000 [y], then 40,000 [x, y]. Removing the last 40,000, newest first, took **114 s**, though only the last removal splits anything. With the three kinds inserted in turn, the same removals took 23 ms. With 1,000 of each kind it took 63 ms, so it takes a very high limit to matter.
   - At limit 50, a million records with 20,000 junk identifiers made one cluster of 906,628. Ignoring the junk took 19 to 26 s, about as long as taking it over the limit. With the junk linking, removing every record took 67 s.
   - At limit 1,000, a million records each carried a row and a column of a 1,000 by 1,000 grid. Ignoring the 1,000 rows took 40 s.
