# Notes

## Open questions about the spec
- **Which number survives a merge?** SPEC.md only says for a split. We use the same rule: the largest cluster keeps its number, and a tie goes to the one with the oldest record.
- **What if one change both splits and merges?** The splits come first. So the largest part keeps the number in the split, and may then lose it by merging into a larger cluster. A part that has only just split off never takes over a cluster that already had a number, however large the part is. For example, if a and b are cluster 1, and a is edited to join a larger cluster, then 1 is retired and b, which nobody touched, gets a new number. The alternative is to leave the number with the largest part that doesn't merge away.
- **Does a record that's being inserted count toward a size?** No. The clusters that it splits or merges are compared without it, and then it joins one. So the part that lost a tie can end up the larger.
- **Does an edit make a record younger?** No. Age is the order of insertion. A key that's removed and inserted again is a new record.
- **Must numbers last beyond one run of the program?** We assume not. A collection can't be saved, and one that's rebuilt from the same records counts from 1 again, so it can give out a number that the earlier one retired. The alternative is calls that save and restore it.

## Rules that must always hold
1. My clusters are the ones that I'd get by regrouping my current records from scratch.
2. An identifier on more records than the limit links nothing, and links again once it's back within the limit.
3. When a cluster splits, its largest part keeps the number, and a tie goes to the part with the oldest record. A merge in the same change comes after that.
4. A cluster number that has been retired never comes back.
5. I'm told of every merge and split, and of none that didn't happen.
6. Any two records in one cluster can be explained by a chain of identifiers that really link them.
7. A change that's refused changes nothing.
8. A change that's accepted stores just what I gave it, and leaves my other records' identifiers and my limit alone.

## Other rules
- Cluster numbers count up from 1. The parts that one change splits off are numbered in order of the cluster that they left, and then largest first, with ties going to the oldest record. An inserted record that needs a number gets it last.
- Splits are listed by the number of the cluster that split, and merges by the number that survived. A split's parts and a merge's absorbed clusters are listed by number.
