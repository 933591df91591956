# Notes

## Open questions about the spec
None.

## Rules that must always hold
1. My clusters are the ones that I'd get by regrouping my current records from scratch, after any change and after restoring any snapshot that isn't refused. An identifier links its records exactly while it's within the limit and isn't ignored.
2. When a cluster splits, its largest part keeps the number, and a tie goes to the part with the oldest record. A merge in the same change comes after that.
3. A cluster number that has been retired never comes back, even in a collection that's restored from a snapshot in which it was retired.
4. I'm told of every split and merge, and of none that didn't happen, whether I changed a record, changed what's ignored or restored a snapshot. They list just the records that had a number and now have another.
5. Any two records in one cluster can be explained by a chain of identifiers that really link them, so never by a placeholder or an ignored one.
6. A change that's refused changes nothing. One that's accepted stores just what I gave it, and alters nothing else: not my limit, any record's age, the identifiers of a record that I didn't name, or whatever else I ignore.
7. Saving and restoring makes no difference, while the highest number is at most 10^18. Every later lookup, change and save gives what the original collection would have given, but for the choice among equally short chains and the order of the placeholders.

The rest are about the README's saving example.

8. A listing whose cluster it has reported is in the saved catalog, however runs overlap. Runs give what they'd have given one after another, and one that's killed holds up no other.
9. A run that's refused says why on standard error, exits with 1, reports no cluster, split or merge, and neither writes nor alters the catalog.
10. It never starts numbering again unless I ask, by `--new`.
11. It never drops a field that I wrote without telling me. One that's unknown, at any depth, or that's there twice, is refused by name.
12. Any catalog that it saves, its next run can open.

## Other rules
- The part that keeps a number in a split may lose it in a merge of the same change. For example, if a and b are cluster 1, and a is edited to join a larger cluster, then 1 is retired and b, which nobody touched, gets a new number.
- A record that's being inserted counts toward no size or tie. The clusters that it splits or merges are compared without it, and then it joins one. So the part that lost a tie can end up the larger.
- A key that's removed and inserted again is a new record, and so is the youngest.
- The parts that one change splits off are numbered in order of the cluster that they left, and then largest first, with ties going to the oldest record. An inserted record that needs a number gets it last.
- Splits are listed by the number of the cluster that split, and merges by the number that survived. A split's parts, a merge's absorbed clusters and the retired numbers are listed by number.
- In a snapshot, the records that share a number count as one cluster, even if nothing links them. A number that's already retired there isn't listed as retired by restoring.
- A snapshot's record that has no number still has the age of its position. Clusters made only of such records get their numbers last, in order of their oldest records.
- If a snapshot has several faults, one in its highest is reported first. A record's repeated key is reported before a fault in its number.
- An identifier that a snapshot ignores twice has its first position. One that I stop ignoring and then ignore again goes last.
- The saving example takes `--new` as a request only if it's the first argument, so it can be an identifier but not a new listing's key.
- The saving example reads 2.0 as 2, a null ignored list as an empty one, and half a surrogate pair as U+FFFD. It never writes those. In a file of 1 GiB or more, which is too large for `json.parse_with`, it refuses them, or an unknown field, by saying that the file is too large.
- A run of the saving example waits for its turn as long as it takes, and says so on standard error after 10 s. The turn is a lock on a hidden file beside the catalog, which a killed run may leave for the next to remove.
