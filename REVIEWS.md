# Reviews

## 2027-01-08, at f671e69
I found one small bug, in a grade, and no wrong value, error or interval. There are also three things for the owner to decide, of which the first matters more than the bug.

### What I tried
All of it ran from a separate project that added the package.
- 12,000 random samples, against my own model in exact fractions, whose jackknife reweights each replicate. They covered every field of the four estimates and three comparisons, both methods, each `single_cluster`, counts (whole strata, bad ones and 1e18), subgroups, ties, zero weights and negative denominators. Of some 75,000 answers and refusals, two differed, both by the bug below.
- P-values and intervals from 1 to 49,999 degrees of freedom, which were right to 11 digits.
- README.md's three examples, odd labels, optional and tuple keys, groups of groups, a comparison across two record types, an empty sample, and a caller's `stet release`.
- A million shuffled records in four designs, with and without counts. No call took over 1.5 s. With 500,000 strata, a comparison took 1.0 to 1.4 s, where README.md says under half a second, and a small subgroup's mean by the jackknife took about 0.1 s, where it says 0.03.
- Simulated surveys, for the gaps that README.md and NOTES.md name.

### Bug: an error of exactly 15% or 30% can get the worse grade
**Input.** Nine schools in one stratum have 6 pupils each, and every weight is 10. In them, 1, 1, 3, 3, 4, 4, 4, 5 and 5 pupils have the value 1, and the rest have 0. Ask for the mean, by linearization.

**Right answer.** It's reliable. The mean is 5/9 and its error is 1/12, which is exactly 15% of it. README.md gives `large_error` only above 15%.

**What it did.** It gave `large_error` and `caution`, with an error of 0.08333333333333334. With every weight 1, the same survey is `reliable`.

Likewise, with 0, 0, 1, 1, 1, 2, 2, 4 and 4 such pupils, the mean is 5/18 and its error is exactly 30% of it. That should be `caution`, as it is with weights of 1. With weights of 10 it's `unreliable`, for `very_large_error`. Totals and the jackknife can do the same. It takes an exact tie, and the grade was too low in each case that I looked at.

### For the owner to decide
Each of these is what README.md or NOTES.md says will happen.

1. **When most clusters are in strata that were sampled whole, a far too narrow interval is called reliable, and README.md doesn't warn of it.** The corrected error then comes from the few other clusters, but the degrees of freedom and the concerns still count them all, as the ticket asks.
   - Take all 20 of Town's schools, and 2 of Country's 4, with equal chances and surveyed whole. In 2,000 simulated surveys, every mean was `reliable`, and its 95% interval held the truth 73% of the time. With 3 of Country's 6, that was 83%.
   - For one case, each school c has pupils j from 0 to 11. In Town's schools 0 to 19 they score 90 + c + j, with a weight of 1. In Country's schools 0 and 1 they score 100 + c + j, with a weight of 2. With counts of 20 and 4, the mean is 105.167, from 105.04 to 105.29, with 20 degrees of freedom and no concern. All of its error comes from the gap between two schools. With the 1 degree of freedom that those have, it would be 104.42 to 105.92.
   - Should such an estimate get a concern, or fewer degrees of freedom?
2. **Counts often lower the grade of a median of whole numbers,** though the ticket says that they never lower one. This is NOTES.md's open question, and it isn't rare.
   - In 2,000 simulated surveys of 24 schools out of 30, whose whole-number scores had a standard deviation of about 3, counts took 597 medians from `reliable` to `caution`. Those one-point intervals held the truth 99% of the time.
   - For one case, in schools c from 0 to 23, pupil j from 0 to 11 scores 20 + c mod 6 + j ÷ 3, rounded down, with a weight of 1. The median is 24, from 23 to 25, and `reliable`. With a count of 30, it's 24 to 24, with `tied_values` and `caution`.
3. **Counts give too narrow an interval if only some of each school's pupils were tested.** README.md warns of it, but an answer doesn't. With 24 schools out of 30, and 10 pupils of each school's 100, all 1,000 simulated means were `reliable`, and their 95% intervals held the truth 75% of the time.

## 2027-01-08, a second review, at 103c3f7
I found no new bug. The 15% and 30% bug above is still there, and shuffling the records or changing the values' unit can set it off too. There are four more things for the owner to decide, of which the first two give a far too narrow interval with no warning.

### What I tried
All of it ran outside this folder.
- 30,000 samples with many ties, each asked for four estimates and three comparisons. I shuffled and relabeled them, and put their weights and values in decimal units. I also added 36.6 to both sides of each comparison of means. No number or refusal changed beyond rounding. Concerns changed only by the bug above, and once at a 50% level, where an unreliable mean's interval ended exactly on a sampled value.
- The same samples without counts, against the package as it was before counts (c055d45). Every answer was the same to the last digit, and a million records took about as long.
- Critical values at 8 levels for every degree of freedom from 1 to 2,100, against t's finite series. Each level was right to 1e-12. Over 42 million values of t, no p-value panicked, left 0 to 1 or rose with t.
- A caller with records of text, record and variant keys, closures that parse or draw random numbers, and eight tasks that share a sample. It ran, and its `stet prove` passed.
- The package's tests as JavaScript and as Wasm, which all passed.
- A million records that were tied, reversed or split into a million groups. No call took over a second. With a cluster for each record, a comparison of means took 0.5 to 0.9 s, where README.md says under half a second.
- Simulated surveys with lone clusters, uneven strata, skewed values, rare changes and high percentiles, by both methods. The worst are below. In the rest, reliable 95% intervals held the truth 86% to 95% of the time, where the `single_cluster` suited the design.

### For the owner to decide
In each, the program follows README.md and NOTES.md. Both methods give these answers.

1. **Under `:average`, a subgroup that's mostly in lone clusters gets far too small an error, and is called reliable.** Its lone clusters borrow their variance from strata where it has hardly any members, yet they count toward its grade. README.md doesn't warn of it.
   - Take 10 town strata of 2 schools, and 10 country strata of 1, each school with 12 pupils and every weight 1. The subgroup has every country pupil, and one from each town school. In 2,000 simulated surveys, every mean was `reliable`, and its 95% interval held the truth 52% of the time. Under `:center`, that was 95%.
   - For one case, each town stratum's two members score 99 and 101. Five country schools' pupils all score 80, and the other five's 120. The mean is 100, from 99.86 to 100.14, with no concern and an effective size of 84,269 from 140 records. Under `:center`, it's about 88 to 112.
   - Should an estimate get a concern when most of its weight is in clusters whose variance was borrowed?
2. **When a stratum of two clusters gives most of the variance, too narrow an interval is called reliable.** This is the first review's first question, but it needs no counts. The count by weight misses it, so a cure for counts alone would leave it.
   - Take 40 of Town's schools with a weight of 1, and 2 of Country's with a weight of 10, each with 12 pupils. In 2,000 simulated surveys, 85% of the means were `reliable`, and their 95% intervals held the truth 80% of the time. Medians did the same.
   - For one case, each school c has pupils j from 0 to 11. In Town's schools 0 to 39 they score 90 + c mod 20 + j, and in Country's schools 0 and 1, 100 + 5c + j. The mean is 106, from 103.9 to 108.1, with 40 degrees of freedom and no concern. About two thirds of its variance comes from the gap between two schools.
3. **Rounding in the user's data can hide `few_differences`.** NOTES.md says that values are compared exactly, so a change of units is enough to tell two sides apart.
   - In schools c from 0 to 19, pupil j from 0 to 29 was 100 + c + j cm tall, with a weight of 1. Only pupil 0 of schools 0 to 3 has grown, by 1 cm. The comparison of means has a p-value of 0.042, and is `unreliable` for `few_differences`.
   - If the earlier heights were kept in meters and are multiplied by 100, 113 becomes 112.99999999999999, and 112 records differ. The same difference and p-value are then `reliable`, though they rest on 4 records.
   - Should a difference that rounding could account for tell the sides apart?
4. **A total of a handful of records can be reliable, if the others are given as 0.** A ratio's grade leaves out records of 0 over 0, but a total's counts its zeros.
   - Ten schools have 30 pupils each, with a weight of 1. One pupil in each of nine schools has the value 1, and the rest have 0. The total is 9, from 6.7 to 11.3, and `reliable`. A total of 1 over the subgroup of those nine has the same value and interval, and is `unreliable` for `few_records`.
   - It's rare. With a true rate of 4%, 62 of 5,000 simulated totals were `reliable`, and 63% of those intervals held the truth.
   - Should a total's zeros count toward its 30 records?

### A line of NOTES.md that says too much
It says that a call with both a bad value and a bad confidence level is refused for the value. A comparison whose bad value is only on its second side is refused as `:bad_confidence`. That's the order that README.md gives, so I don't count it as a bug.
