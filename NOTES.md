# Notes

## Open questions about the spec
None.

## Rules that must always hold
1. My clusters are the ones that I'd get by regrouping my current records from scratch, leaving out the placeholders and the ignored identifiers.
2. An identifier on more records than the limit links nothing, and links again once it's back within the limit, unless it's ignored.
3. When a cluster splits, its largest part keeps the number, and a tie goes to the part with the oldest record. A merge in the same change comes after that.
4. A cluster number that has been retired never comes back.
5. I'm told of every merge and split, and of none that didn't happen.
6. Any two records in one cluster can be explained by a chain of identifiers that really link them. No explanation uses an ignored identifier.
7. A change that's refused changes nothing.
8. A change that's accepted stores just what I gave it, and leaves my other records' identifiers, my limit and whatever else I ignore alone.
9. Saving and restoring makes no difference. Every later lookup, change and save gives what the original collection would have given, but for the choice among equally short chains and the order of the placeholders.
10. Whatever a snapshot holds, it's either refused or restored to the clusters that regrouping from scratch gives, and I'm told of just the numbered records whose numbers changed.
11. A number that was retired in a snapshot never comes back in the collection restored from it.
12. Ignoring an identifier, or ceasing to, alters no record's identifiers or age, and I'm told of just the splits and merges that it caused.
13. A listing whose cluster the README's saving example has reported is in the saved catalog, however runs overlap. Runs give what they'd have given one after another, and one that's killed holds up no other.
14. A run of that example that's refused says why on standard error, exits with 1, reports no cluster, split or merge, and neither writes nor alters the catalog.
15. That example never starts numbering again unless I ask, by `--new`.
16. It never drops a field that I wrote without telling me. An unknown one, at any depth, is refused by name.
17. Any catalog that it saves, its next run can open. So a run that would take the highest above 10^18 is refused.

## Other rules
- In a merge, the largest cluster keeps its number, and a tie goes to the one with the oldest record. But a part that has only just split off never takes over a cluster that already had a number, however large the part is.
- If one change both splits and merges, the splits come first. So the largest part keeps the number in the split, and may then lose it in a merge. For example, if a and b are cluster 1, and a is edited to join a larger cluster, then 1 is retired and b, which nobody touched, gets a new number.
- A record that's being inserted counts toward no size or tie. The clusters that it splits or merges are compared without it, and then it joins one. So the part that lost a tie can end up the larger.
- Age is the order of insertion, and an edit doesn't change it. A key that's removed and inserted again is a new record.
- Cluster numbers count up from 1. The parts that one change splits off are numbered in order of the cluster that they left, and then largest first, with ties going to the oldest record. An inserted record that needs a number gets it last.
- Splits are listed by the number of the cluster that split, and merges by the number that survived. A split's parts and a merge's absorbed clusters are listed by number.
- Restoring regroups a snapshot as one change, by all of these rules. The records that share a number count as a cluster, their order gives their ages, and new numbers go on from the highest. A number up to the highest that no record has is already retired, and isn't reported.
- A snapshot's record that has no number is treated like one that's being inserted, but has the age of its position. Clusters made only of such records get their numbers last, in order of their oldest records.
- If a snapshot has several faults, one in its highest is reported first, and otherwise the first record that has one. Of two records with one key, the later is at fault, and that's reported before a fault in its number.
- A snapshot whose highest is above 10^18 is refused. That's the one exception to rule 9: a collection that has counted past 10^18 can't be restored from its own snapshot.
- A snapshot lists the ignored identifiers in order, even those that no record carries, as rule 9 needs. One that's listed twice counts once, at its first position. A snapshot with no such list ignores nothing.
- Ignoring an identifier that's already ignored keeps its place in the list. One that I stop ignoring and then ignore again goes last.
- The saving example takes `--new` as a request only if it's the first argument, so it can be an identifier but not a new listing's key. With no arguments, it prints its usage and exits with 0.
- The saving example reads 2.0 as 2, a null ignored list as an empty one, and half a surrogate pair as U+FFFD. It never writes those. In a file of 1 GiB or more, which is too large for `json.parse_with`, it refuses them, or an unknown field, by saying that the file is too large.
- A run of the saving example waits for its turn as long as it takes, and says so on standard error after 10 s. The turn is a lock on a hidden file beside the catalog, which a killed run may leave for the next to remove.
