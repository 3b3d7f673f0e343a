# Notes

## Rules that must always hold
1. My error bars come from the variation between clusters within strata, by the method that I chose.
2. My degrees of freedom are the whole design's sampled clusters minus its strata, even for a subgroup.
3. My subgroup keeps every cluster of the design, even those where it has no members. When I split by a key, each member is in just the group for its own key.
4. A stratum with one sampled cluster is refused, unless I chose how to handle it.
5. I get finite numbers, and an interval that holds its estimate, or else a reason why not. Every record with a weight counts once, in its own cluster, and no bad record is skipped silently.
6. An answer that rests on too little is never called reliable.
   - An estimate is unreliable if it rests on fewer than 30 records, not counting a total's zeros, or on fewer than 5 clusters, counted plainly or by weight.
   - It isn't reliable if its freedom by weight is below 4, its standard error is 0 or its interval has no width.
   - A comparison isn't reliable if a side, or what tells the sides apart, rests on fewer than 30 records or 5 clusters, or if a side's freedom by weight is below 4.
7. A percentile whose interval had to stop at the end of my data is unreliable. But I'm never told that any interval runs past my sampled values when it lies strictly between the smallest and the largest.
8. Each side of a comparison is exactly the estimate that I'd get alone, and groups from different samples are refused.
9. Swapping the sides of a comparison negates the difference and mirrors its interval. The error, p-value, grade and concerns stay exactly the same.
10. Counts never change an estimate's value, sample size or degrees of freedom.

## Other rules

### Samples
- Labels are compared exactly, so "North" and "north " are two strata.
- A record with a weight of 0 keeps its cluster in the design, but isn't a member of any estimate, and its values are never read.
- A cluster is alone in its stratum if the whole design has no other there, even one that has no members.
- Two samples are only the same if their labels are, and their records with a weight of 0 are in the same clusters too. The records' other fields, and their type, may differ.

### Estimates
- The jackknife measures each change from the whole sample's estimate, and not from the average of the replicates.
- A percentile's lower limit uses the error of the share strictly below it, and its upper limit that of the share strictly above.
- A percentile's standard error is its interval's width over twice t. So it changes with the confidence level, as its grade can, and means little at a level below about 0.5.
- An effective size compares with a simple random sample of the whole population, drawn with replacement, that's expected to hold as many members. A percentile has the smaller of its two shares' effective sizes.

### Grades
- A ratio's sample size and grade leave out the records whose numerator and denominator are both 0.
- `dominant_strata` compares the rounded freedom with both of its limits, and is listed even beside `few_clusters` or `dominant_clusters`.
- A record that's in neither group doesn't tell two means apart.

### Rounding
- A standard error that rounding could account for (about 1e-15 of the weighted values' magnitude) is reported as 0. With counts, so is one where rounding could account for the variation outside the strata that were sampled whole. A ratio's allowance grows as its denominators cancel.
- A comparison's allowance is the sum of its two sides'. So a side that's some 1e15 times the other's error leaves the difference with an error of 0.
- A denominator counts as 0 within about 1e-15 of the weighted denominators' magnitude. When the jackknife drops a cluster, that goes by the magnitude of what's left.
- For `beyond_the_data`, a margin that's within 1e-12 of its threshold, relative to itself, counts as equal to it, and so not as more.
- A count or a freedom by weight is taken for a half if it's within about 4e-15 of one, relative to itself.

### Refusals
- An estimate is refused for a bad value before a bad percent, and for either of those before a bad confidence level.
- Counts don't lift an estimate's refusals. The jackknife still drops each cluster of a stratum that was sampled whole, and is refused if that leaves a denominator of 0.
- An effective size that counts take past a float's limit is refused as an overflow. That takes weights that are some 1e260 apart.
- A comparison whose error is above 0 but below about 2e-308 is refused as an overflow, since its p-value would lose digits.
