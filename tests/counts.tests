// Samples that have counts of their strata's clusters. Most are of one survey, of 8 schools in the
// north and 12 in the south, with 12 pupils each.

import survey { Comparison, Draw, Estimate, Method, Problem, Sample, SingleCluster }
import ./helpers { Drawn, rounds_to, sample_of }

data Pupil { district: Text, school: Int, number: Int, weight: F64 = 1.0 }

fn Pupil.is_girl(self) -> Bool { @number % 2 == 0 }

fn score(pupil: Pupil) -> F64 {
  F64(
    90 + pupil.school + 10 * (pupil.number / 2) + if pupil.is_girl() { pupil.school % 4 } else { 0 }
  )
}

fn hours(pupil: Pupil) -> F64 { F64(1 + (pupil.number + pupil.school) % 5) }

fn pupils() -> List<Pupil> {
  List.filled_by(240, i => Pupil {
    district: if i / 12 < 8 { "North" } else { "South" },
    school: i / 12,
    number: i % 12,
  })
}

// The last school is alone in a third district.
fn with_isle() -> List<Pupil> {
  pupils()
    .map(pupil => if pupil.school == 19 { Pupil { ..pupil, district: "Isle" } } else { pupil })
}

const usual: List<(Text, Int)> = [("North", 16), ("South", 60)]

Pupil is Drawn {
  fn draw(self) -> Draw {
    Draw { stratum: @district, cluster: "{@school}", weight: @weight }
  }
}

fn with_counts(counts: List<(Text, Int)>, method: Method = :linearization) -> Sample<Pupil> {
  sample_of(pupils(), :refuse, method, counts)
}

test "a count can't be below its stratum's sampled clusters" {
  count = each(7, 0, -1, Int.min_value())
  expect with_counts([("North", count), ("South", 60)]) fails :bad_count("North")
  expect with_counts([("North", 8), ("South", Int.max_value())]) succeeds
}

test "a cluster with no weight was still sampled" {
  records =
    pupils().map(pupil => Pupil { ..pupil, weight: if pupil.school == 0 { 0.0 } else { 1.0 } })
  expect sample_of(records, counts: [("North", 7), ("South", 60)]) fails :bad_count("North")
}

test "a count has to be for a stratum that some record names" {
  expect with_counts([("north", each(16, 0)), ("South", 60)]) fails :bad_count("north")
  expect "{Problem.bad_count("north")}"
    == `stratum "north" has a count, but no records, or more sampled clusters than that`
}

test "of several bad counts, the first that was given is named" {
  expect with_counts([("South", 11), ("North", 7)]) fails :bad_count("South")
  expect with_counts([("South", 11), ("East", 7)]) fails :bad_count("South")
  expect with_counts([("North", 8), ("East", 7), ("South", 11)]) fails :bad_count("East")
}

test "a sample's other refusals come before a bad count" {
  counts: List<(Text, Int)> = [("North", each(16, 7)), ("South", 60), ("Isle", 4)]
  expect sample_of(with_isle(), counts: counts) fails :single_cluster("Isle")
  expect sample_of(List<Pupil>(), counts: counts) fails :no_degrees_of_freedom

  negative = Pupil { district: "North", school: 0, number: 12, weight: -1.0 }
  expect sample_of(pupils() + [negative], counts: counts) fails :bad_weight(240)
}

// Compares the girls' mean score in one sample with the boys' in another.
fn gap_between(one: Sample<Pupil>, other: Sample<Pupil>) -> Comparison {
  boys = other.subgroup(pupil => not pupil.is_girl())
  one.subgroup(pupil => pupil.is_girl()).compare_means(score, boys, score)
}

test "two samples are only the same if their counts are, in any order" {
  method = each(Method.all)
  sample = with_counts(usual, method)
  expect gap_between(sample, with_counts(usual.reversed(), method)) == gap_between(sample, sample)

  others: List<List<(Text, Int)>> = [
    [],
    [("North", 16)],
    [("North", 16), ("South", 61)],
    [("North", 60), ("South", 16)],
  ]
  for counts in others {
    expect gap_between(sample, with_counts(counts, method)) fails :different_samples
    expect gap_between(with_counts(counts, method), sample) fails :different_samples
  }
}

fn matches(found: Estimate, value: F64, error: F64) -> Bool {
  found.value == value and rounds_to(found.standard_error, error)
}

test "counts narrow a mean's interval, and raise its effective size" {
  mean = with_counts(usual, each(Method.all)).mean(score)
  expect matches(mean, 125.25, 0.656328) and mean.degrees_of_freedom == 18
  expect rounds_to(mean.low, 123.871) and rounds_to(mean.high, 126.629)
  expect rounds_to(mean.effective_size, 763.114) and mean.grade == :reliable
}

test "a stratum without a count adds all of its variance, and one that was sampled whole none" {
  method = each(Method.all)
  expect matches(with_counts([], method).mean(score), 125.25, 0.772561)
  expect matches(with_counts([("North", 16)], method).mean(score), 125.25, 0.720412)
  expect matches(with_counts([("North", 8), ("South", 60)], method).mean(score), 125.25, 0.594062)
}

test "counts narrow a total and a ratio" {
  (method, error) = each((Method.linearization, 0.487245), (:jackknife, 0.487465))
  sample = with_counts(usual, method)
  expect matches(sample.total(score), 30_060.0, 157.519)
  expect matches(sample.ratio(score, hours), 41.75, error)
}

test "counts narrow the shares behind a percentile's interval" {
  method = each(Method.all)
  median = with_counts(usual, method).percentile(score, 50.0)
  expect (median.low, median.value, median.high) == (124.0, 125.0, 127.0)

  plain = with_counts([], method).percentile(score, 50.0)
  expect (plain.low, plain.value, plain.high) == (123.0, 125.0, 128.0)
}

test "counts narrow a comparison" {
  sample = with_counts(usual, each(Method.all))
  gap = gap_between(sample, sample)
  expect gap.difference == 1.5 and rounds_to(gap.standard_error, 0.216825)
  expect rounds_to(gap.p_value, 1.81828e-6) and gap.grade == :reliable
}

test "a lone cluster's stratum adds what the user chose, times its own factor" {
  (choice, error) =
    each((SingleCluster.certainty, 0.587722), (:center, 0.736485), (:average, 0.725720))
  mean = sample_of(with_isle(), choice, each(Method.all), usual + [("Isle", 4)]).mean(score)
  expect matches(mean, 125.25, error) and mean.degrees_of_freedom == 17
}

test "counts can lift a large error, but not a lack of records" {
  method = each(Method.all)
  (sample, plain) = (with_counts(usual, method), with_counts([], method))
  lowered = sample.mean(pupil => score(pupil) - 120.5)
  expect lowered.value == 4.75 and lowered.grade == :reliable
  expect plain.mean(pupil => score(pupil) - 120.5).concerns == [:large_error]

  firsts = sample.subgroup(pupil => pupil.number == 0).mean(score)
  expect matches(firsts, 101.0, 0.716267) and firsts.concerns == [:few_records]
  expect plain.subgroup(pupil => pupil.number == 0).mean(score).concerns == [:few_records]
}

const census: List<(Text, Int)> = [("North", 8), ("South", 12)]

test "a survey of every school has no error, so it calls for caution, though its schools differ" {
  sample = with_counts(census, each(Method.all))
  estimates = [
    sample.total(score),
    sample.mean(score),
    sample.ratio(score, hours),
    sample.percentile(score, 50.0),
  ]

  for found in estimates {
    expect found.standard_error == 0.0 and found.low == found.high and found.effective_size is none
    expect found.concerns == [:tied_values] and found.grade == :caution
  }

  gap = gap_between(sample, sample)
  expect gap.standard_error == 0.0 and gap.p_value is none and gap.concerns == [:tied_values]
}

test "its other concerns are as they'd be without the counts" {
  sample = with_counts(census, each(Method.all))
  firsts = sample.subgroup(pupil => pupil.number == 0)
  expect firsts.mean(score).concerns == [:few_records]
  expect firsts.percentile(score, 50.0).concerns == [:few_records]
  expect firsts.compare_means(score, sample, score).concerns == [:few_records]

  expect sample.mean(pupil => F64(pupil.number)).concerns == [:no_variation]
  expect sample.percentile(pupil => F64(pupil.number), 50.0).concerns == [:no_variation]
  expect sample.compare_means(pupil => score(pupil) + 1.0, sample, score).concerns
    == [:no_variation]
  expect firsts.mean(score, confidence: 1e-17).concerns == [:few_records, :tied_values]
}

fn band(pupil: Pupil) -> F64 { (score(pupil) / 4.0).floor() }

test "a percentile that counts narrow to one value isn't reliable either" {
  method = each(Method.all)
  expect with_counts([], method).percentile(band, 52.0).grade == :reliable

  found = with_counts([("North", 8), ("South", 13)], method).percentile(band, 52.0)
  expect found.low == found.high and found.concerns == [:tied_values]
}

test "a district that was surveyed whole can be compared reliably with one that wasn't" {
  records = pupils().map(pupil => Pupil { ..pupil, district: "{pupil.school / 10}" })
  districts =
    sample_of(records, :refuse, each(Method.all), [("0", 10)]).subgroups_by(pupil => pupil.district)
  gap = districts["0"].compare_means(score, districts["1"], score)
  expect gap.first.standard_error == 0.0 and gap.first.concerns == [:tied_values]
  expect gap.standard_error.is_near(gap.second.standard_error, 1e-12) and gap.grade == :reliable
}

test "counts can keep an interval inside the data" {
  method = each(Method.all)
  (sample, plain) = (with_counts([("North", 9), ("South", 13)], method), with_counts([], method))
  expect plain.percentile(score, 1.0).concerns == [:beyond_the_data]
  expect sample.percentile(score, 1.0).grade == :reliable
  expect plain.mean(pupil => if score(pupil) > 92.0 { 1.0 } else { 0.0 }).concerns
    == [:beyond_the_data]
  expect sample.mean(pupil => if score(pupil) > 92.0 { 1.0 } else { 0.0 }).grade == :reliable
}
