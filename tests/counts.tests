// Samples that have counts of their strata's clusters. Most are of one survey, of 8 schools in the
// north and 12 in the south, with 12 pupils each.

import survey { Comparison, Method, Problem, Sample, SingleCluster }
import ./helpers { rounds_to, sample_of }
import ./schools { Pupil, girls_and_boys, hours, pupils, score }

fn north_and_south() -> List<Pupil> {
  pupils()
    .map(pupil => Pupil { ..pupil, district: if pupil.school < 8 { "North" } else { "South" } })
}

// The last school is alone in a third district.
fn with_isle() -> List<Pupil> {
  north_and_south()
    .map(pupil => if pupil.school == 19 { Pupil { ..pupil, district: "Isle" } } else { pupil })
}

const usual: List<(Text, Int)> = [("North", 16), ("South", 60)]

fn with_counts(counts: List<(Text, Int)>, method: Method = :linearization) -> Sample<Pupil> {
  sample_of(north_and_south(), :refuse, method, counts)
}

test "a count can't be below its stratum's sampled clusters" {
  count = each(7, 0, -1, Int.min_value())
  expect with_counts([("North", count), ("South", 60)]) fails :bad_count("North")
  expect with_counts([("North", 8), ("South", Int.max_value())]) succeeds
}

test "a cluster with no weight was still sampled" {
  records = north_and_south()
    .map(pupil => Pupil { ..pupil, weight: if pupil.school == 0 { 0.0 } else { 1.0 } })
  expect sample_of(records, counts: [("North", 7), ("South", 60)]) fails :bad_count("North")
}

test "a count has to be for a stratum that some record names" {
  expect with_counts([("north", each(16, 0)), ("South", 60)]) fails :bad_count("north")
  expect "{Problem.bad_count("north")}"
    == `stratum "north" has a count, but no records, or more sampled clusters than that`
}

test "of several bad counts, the first that was given is named" {
  expect with_counts([("South", 11), ("North", 7)]) fails :bad_count("South")
  expect with_counts([("South", 11), ("East", 7)]) fails :bad_count("South")
  expect with_counts([("North", 8), ("East", 7), ("South", 11)]) fails :bad_count("East")
}

test "a sample's other refusals come before a bad count" {
  counts: List<(Text, Int)> = [("North", each(16, 7)), ("South", 60), ("Isle", 4)]
  expect sample_of(with_isle(), counts: counts) fails :single_cluster("Isle")
  expect sample_of(List<Pupil>(), counts: counts) fails :no_degrees_of_freedom

  negative = Pupil { district: "North", school: 0, number: 12, weight: -1.0 }
  expect sample_of(north_and_south() + [negative], counts: counts) fails :bad_weight(240)
}

// Compares the girls' mean score in one sample with the boys' in another.
fn gap_between(one: Sample<Pupil>, other: Sample<Pupil>) -> Comparison {
  girls_and_boys(one).0.compare_means(score, girls_and_boys(other).1, score)
}

test "two samples are only the same if their counts are, in any order" {
  method = each(Method.all)
  sample = with_counts(usual, method)
  expect gap_between(sample, with_counts(usual.reversed(), method)) == gap_between(sample, sample)

  others: List<List<(Text, Int)>> = [
    [],
    [("North", 16)],
    [("North", 16), ("South", 61)],
    [("North", 60), ("South", 16)],
  ]
  for counts in others {
    expect gap_between(sample, with_counts(counts, method)) fails :different_samples
    expect gap_between(with_counts(counts, method), sample) fails :different_samples
  }
}

test "counts narrow a mean's interval, and raise its effective size" {
  mean = with_counts(usual, each(Method.all)).mean(score)
  expect mean.value == 125.25
    and rounds_to(mean.standard_error, 0.656328)
    and mean.degrees_of_freedom == 18
  expect rounds_to(mean.low, 123.871) and rounds_to(mean.high, 126.629)
  expect rounds_to(mean.effective_size, 763.114) and mean.grade == :reliable
}

test "a stratum without a count adds all of its variance, and one that was sampled whole none" {
  (counts, error): (List<(Text, Int)>, F64) =
    each(([], 0.772561), ([("North", 16)], 0.720412), ([("North", 8), ("South", 60)], 0.594062))
  mean = with_counts(counts, each(Method.all)).mean(score)
  expect mean.value == 125.25 and rounds_to(mean.standard_error, error)
}

test "counts narrow a total and a ratio" {
  (method, error) = each((Method.linearization, 0.487245), (:jackknife, 0.487465))
  sample = with_counts(usual, method)
  (total, ratio) = (sample.total(score), sample.ratio(score, hours))
  expect total.value == 30_060.0 and rounds_to(total.standard_error, 157.519)
  expect ratio.value == 41.75 and rounds_to(ratio.standard_error, error)
}

test "counts narrow the shares behind a percentile's interval" {
  method = each(Method.all)
  median = with_counts(usual, method).percentile(score, 50.0)
  expect (median.low, median.value, median.high) == (124.0, 125.0, 127.0)

  plain = with_counts([], method).percentile(score, 50.0)
  expect (plain.low, plain.value, plain.high) == (123.0, 125.0, 128.0)
}

test "counts narrow a comparison" {
  sample = with_counts(usual, each(Method.all))
  gap = gap_between(sample, sample)
  expect gap.difference == 1.5 and rounds_to(gap.standard_error, 0.216825)
  expect rounds_to(gap.p_value, 1.81828e-6) and gap.grade == :reliable
}

test "a lone cluster's stratum adds what the user chose, times its own factor" {
  (choice, error) =
    each((SingleCluster.certainty, 0.587722), (:center, 0.736485), (:average, 0.725720))
  mean = sample_of(with_isle(), choice, each(Method.all), usual + [("Isle", 4)]).mean(score)
  expect mean.value == 125.25
    and rounds_to(mean.standard_error, error)
    and mean.degrees_of_freedom == 17
}

test "counts can lift a large error, but not a lack of records" {
  method = each(Method.all)
  (sample, plain) = (with_counts(usual, method), with_counts([], method))
  lowered = sample.mean(pupil => score(pupil) - 120.5)
  expect lowered.value == 4.75 and lowered.grade == :reliable
  expect plain.mean(pupil => score(pupil) - 120.5).concerns == [:large_error]

  firsts = sample.subgroup(pupil => pupil.number == 0).mean(score)
  expect firsts.value == 101.0
    and rounds_to(firsts.standard_error, 0.716267)
    and firsts.concerns == [:few_records]
  expect plain.subgroup(pupil => pupil.number == 0).mean(score).concerns == [:few_records]
}

const census: List<(Text, Int)> = [("North", 8), ("South", 12)]

test "a survey of every school has no error, so it calls for caution, though its schools differ" {
  sample = with_counts(census, each(Method.all))
  estimates = [
    sample.total(score),
    sample.mean(score),
    sample.ratio(score, hours),
    sample.percentile(score, 50.0),
  ]

  for found in estimates {
    expect found.standard_error == 0.0 and found.low == found.high and found.effective_size is none
    expect found.concerns == [:tied_values] and found.grade == :caution
  }

  gap = gap_between(sample, sample)
  expect gap.standard_error == 0.0 and gap.p_value is none and gap.concerns == [:tied_values]
}

test "its other concerns are as they'd be without the counts" {
  sample = with_counts(census, each(Method.all))
  firsts = sample.subgroup(pupil => pupil.number == 0)
  expect firsts.mean(score).concerns == [:few_records]
  expect firsts.percentile(score, 50.0).concerns == [:few_records]
  expect firsts.compare_means(score, sample, score).concerns == [:few_records]

  expect sample.mean(pupil => F64(pupil.number)).concerns == [:no_variation]
  expect sample.percentile(pupil => F64(pupil.number), 50.0).concerns == [:no_variation]
  expect sample.compare_means(pupil => score(pupil) + 1.0, sample, score).concerns
    == [:no_variation]
  expect firsts.mean(score, confidence: 1e-17).concerns == [:few_records, :tied_values]
}

fn band(pupil: Pupil) -> F64 { (score(pupil) / 4.0).floor() }

test "a percentile that counts narrow to one value isn't reliable either" {
  method = each(Method.all)
  expect with_counts([], method).percentile(band, 52.0).grade == :reliable

  found = with_counts([("North", 8), ("South", 13)], method).percentile(band, 52.0)
  expect found.low == found.high and found.concerns == [:tied_values]
}

test "a district that was surveyed whole can be compared reliably with one that wasn't" {
  records = pupils().map(pupil => Pupil { ..pupil, district: "{pupil.school / 10}" })
  districts =
    sample_of(records, :refuse, each(Method.all), [("0", 10)]).subgroups_by(pupil => pupil.district)
  gap = districts["0"].compare_means(score, districts["1"], score)
  expect gap.first.standard_error == 0.0 and gap.first.concerns == [:tied_values]
  expect gap.standard_error.is_near(gap.second.standard_error, 1e-12) and gap.grade == :reliable
}

test "counts can keep an interval inside the data" {
  method = each(Method.all)
  (sample, plain) = (with_counts([("North", 9), ("South", 13)], method), with_counts([], method))
  expect plain.percentile(score, 1.0).concerns == [:beyond_the_data]
  expect sample.percentile(score, 1.0).grade == :reliable
  expect plain.mean(pupil => if score(pupil) > 92.0 { 1.0 } else { 0.0 }).concerns
    == [:beyond_the_data]
  expect sample.mean(pupil => if score(pupil) > 92.0 { 1.0 } else { 0.0 }).grade == :reliable
}
