# Notes

## Open question
Should an error bar that counts leave with no width list `tied_values` beside `dominant_strata`, or beside the `few_records` that a total gets for its zeros? The ticket on grades says that it gets `tied_values` "as today", and that a total's other concerns don't change. But today's rule lists it only when nothing else is, and that rule is kept. So such an estimate has just its unreliable concern. The grade is the same either way.

## Rules that must always hold
1. My error bars come from the variation between clusters within strata, by the method that I chose.
2. My degrees of freedom are the sampled clusters minus the strata.
3. My subgroup keeps every cluster of the design, even those where it has no members, and has the whole design's degrees of freedom. When I split by a key, each member is in just the group for its own key.
4. A stratum with one sampled cluster is refused, unless I chose how to handle it.
5. I get finite numbers, and an interval that holds its estimate, or else a reason why not. Every record with a weight counts once, in its own cluster, and no bad record is skipped silently.
6. An estimate from a handful of records or clusters, or with a standard error of 0 or an interval of no width, is never called reliable.
7. I'm never told that an interval runs past my sampled values when it lies strictly between the smallest and the largest.
8. A percentile whose interval had to stop at the end of my data is unreliable.
9. An estimate that, counted by weight, rests on fewer than 5 clusters is always unreliable.
10. Swapping the sides of a comparison negates the difference and mirrors its interval. The error, p-value, grade and concerns stay exactly the same.
11. A comparison is never reliable if a side, or what tells the sides apart, rests on fewer than 30 records or 5 clusters.
12. Each side of a comparison is exactly the estimate that I'd get alone, and groups from different samples are refused.
13. Counts never change an estimate's value, sample size or degrees of freedom.
14. Without counts, every number and refusal is exactly what it was before counts could be given, and about as fast.
15. An estimate whose freedom by weight is below 4 is never reliable, nor is a comparison with it as a side.
16. A total with fewer than 30 values other than 0 is always unreliable.

## Other rules
- Labels are compared exactly, so "North" and "north " are two strata.
- A sample in which no stratum has two clusters has no degrees of freedom, and is refused whatever the user chose.
- An estimate that has both a bad value and a bad confidence level or percent is refused for the value.
- A record with a weight of 0 keeps its cluster in the design, but isn't a member of any estimate, and its values are never read.
- A standard error that rounding could account for (about 1e-15 of the weighted values' magnitude) is reported as 0. A ratio's allowance grows as its denominators cancel.
- A denominator that rounding could account for (about 1e-15 of the weighted denominators' magnitude) counts as 0, and is refused. So does what's left of it when the jackknife drops a cluster, going by the magnitude of what's left.
- The jackknife measures each change from the whole sample's estimate, and not from the average of the replicates.
- A percentile's lower limit uses the error of the share strictly below it, and its upper limit that of the share strictly above.
- A percentile's standard error is its interval's width over twice t. So it changes with the confidence level, as its grade can, and means little at a level below about 0.5.
- For `beyond_the_data`, a margin that's within rounding of its threshold (1e-12 of itself) counts as equal to it, and so not as more.
- A count or a freedom by weight that's within rounding of a half (about 4e-15 of itself) rounds up.
- `dominant_strata` compares the rounded freedom with both of its limits, and is listed even beside `few_clusters` or `dominant_clusters`.
- A cluster is alone in its stratum if the whole design has no other there, even one that has no members.
- An effective size compares with a simple random sample of the whole population, drawn with replacement, that's expected to hold as many members. A percentile has the smaller of its two shares' effective sizes.
- A ratio's sample size and grade leave out the records whose numerator and denominator are both 0.
- A record that's in neither group doesn't tell two means apart.
- Two samples are only the same if their labels are, and their records with a weight of 0 are in the same clusters too. The records' other fields, and their type, may differ.
- A comparison's allowance for rounding is the sum of its two sides'. So a side that's some 1e15 times the other's error leaves the difference with an error of 0.
- A comparison whose error is above 0 but below about 2e-308 is refused as an overflow, since its p-value would lose digits.
- Counts don't lift an estimate's refusals. The jackknife still drops each cluster of a stratum that was sampled whole, and is refused if that leaves a denominator of 0.
- If rounding could account for the variation outside the strata that were sampled whole, the corrected error is 0.
- An effective size that counts take past a float's limit is refused as an overflow. That takes weights that are some 1e260 apart.
