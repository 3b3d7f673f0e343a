# Reviews

## 2027-01-08, at f671e69
I found one small bug, in a grade, and no wrong value, error or interval. There are also three things for the owner to decide, of which the first matters more than the bug.

### What I tried
All of it ran from a separate project that added the package.
- 12,000 random samples, against my own model in exact fractions, whose jackknife reweights each replicate. They covered every field of the four estimates and three comparisons, both methods, each `single_cluster`, counts (whole strata, bad ones and 1e18), subgroups, ties, zero weights and negative denominators. Of some 75,000 answers and refusals, two differed, both by the bug below.
- P-values and intervals from 1 to 49,999 degrees of freedom, which were right to 11 digits.
- README.md's three examples, odd labels, optional and tuple keys, groups of groups, a comparison across two record types, an empty sample, and a caller's `stet release`.
- A million shuffled records in four designs, with and without counts. No call took over 1.5 s. With 500,000 strata, a comparison took 1.0 to 1.4 s, where README.md says under half a second, and a small subgroup's mean by the jackknife took about 0.1 s, where it says 0.03.
- Simulated surveys, for the gaps that README.md and NOTES.md name.

### Bug: an error of exactly 15% or 30% can get the worse grade
**Input.** Nine schools in one stratum have 6 pupils each, and every weight is 10. In them, 1, 1, 3, 3, 4, 4, 4, 5 and 5 pupils have the value 1, and the rest have 0. Ask for the mean, by linearization.

**Right answer.** It's reliable. The mean is 5/9 and its error is 1/12, which is exactly 15% of it. README.md gives `large_error` only above 15%.

**What it did.** It gave `large_error` and `caution`, with an error of 0.08333333333333334. With every weight 1, the same survey is `reliable`.

Likewise, with 0, 0, 1, 1, 1, 2, 2, 4 and 4 such pupils, the mean is 5/18 and its error is exactly 30% of it. That should be `caution`, as it is with weights of 1. With weights of 10 it's `unreliable`, for `very_large_error`. Totals and the jackknife can do the same. It takes an exact tie, and the grade was too low in each case that I looked at.

### For the owner to decide
Each of these is what README.md or NOTES.md says will happen.

1. **When most clusters are in strata that were sampled whole, a far too narrow interval is called reliable, and README.md doesn't warn of it.** The corrected error then comes from the few other clusters, but the degrees of freedom and the concerns still count them all, as the ticket asks.
   - Take all 20 of Town's schools, and 2 of Country's 4, with equal chances and surveyed whole. In 2,000 simulated surveys, every mean was `reliable`, and its 95% interval held the truth 73% of the time. With 3 of Country's 6, that was 83%.
   - For one case, each school c has pupils j from 0 to 11. In Town's schools 0 to 19 they score 90 + c + j, with a weight of 1. In Country's schools 0 and 1 they score 100 + c + j, with a weight of 2. With counts of 20 and 4, the mean is 105.167, from 105.04 to 105.29, with 20 degrees of freedom and no concern. All of its error comes from the gap between two schools. With the 1 degree of freedom that those have, it would be 104.42 to 105.92.
   - Should such an estimate get a concern, or fewer degrees of freedom?
2. **Counts often lower the grade of a median of whole numbers,** though the ticket says that they never lower one. This is NOTES.md's open question, and it isn't rare.
   - In 2,000 simulated surveys of 24 schools out of 30, whose whole-number scores had a standard deviation of about 3, counts took 597 medians from `reliable` to `caution`. Those one-point intervals held the truth 99% of the time.
   - For one case, in schools c from 0 to 23, pupil j from 0 to 11 scores 20 + c mod 6 + j ÷ 3, rounded down, with a weight of 1. The median is 24, from 23 to 25, and `reliable`. With a count of 30, it's 24 to 24, with `tied_values` and `caution`.
3. **Counts give too narrow an interval if only some of each school's pupils were tested.** README.md warns of it, but an answer doesn't. With 24 schools out of 30, and 10 pupils of each school's 100, all 1,000 simulated means were `reliable`, and their 95% intervals held the truth 75% of the time.
