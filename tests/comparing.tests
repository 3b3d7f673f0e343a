// Comparisons whose answers are known, mostly from one survey of 20 schools with 12 pupils each.

import survey { Comparison, Concern, Draw, Method, Problem, Sample, SingleCluster }
import ./helpers { Drawn, rounds_to, sample_of, verdict }
import ./schools { Pupil, girls_and_boys, hours, pupils, score }

fn matches(found: Comparison, difference: F64, error: F64) -> Bool {
  rounds_to(found.difference, difference) and rounds_to(found.standard_error, error)
}

test "totals from the same schools are compared school by school" {
  (girls, boys) = girls_and_boys(sample_of(pupils(), method: each(Method.all)))
  gap = girls.compare_totals(score, boys, score)
  expect matches(gap, 180.0, 30.7794) and verdict(gap) == "reliable"
  expect gap.first == girls.total(score) and gap.second == boys.total(score)
}

test "totals from different schools can be compared, after a split by a key" {
  halves = sample_of(pupils(), method: each(Method.all)).subgroups_by(pupil => pupil.school / 10)
  gap = halves[0].compare_totals(score, halves[1], score)
  expect matches(gap, -1224.0, 6898.17) and rounds_to(gap.p_value, 0.861042)
  expect verdict(gap) == "reliable"
}

test "the confidence level sets all three intervals, and not the p-value" {
  (girls, boys) = girls_and_boys(sample_of(pupils()))
  gap = girls.compare_totals(score, boys, score, confidence: 0.9)
  expect rounds_to(gap.low, 126.778) and rounds_to(gap.high, 233.222)
  expect gap.first == girls.total(score, 0.9) and gap.second == boys.total(score, 0.9)
  expect gap.p_value == girls.compare_totals(score, boys, score).p_value
}

test "a difference whose interval rounds to a point calls for caution, though its sides don't" {
  sample = sample_of(pupils())
  gap = sample.compare_totals(score, sample, pupil => 0.999_999 * score(pupil) - 100.0, 1e-10)
  expect gap.first.grade == :reliable and gap.second.grade == :reliable
  expect gap.standard_error > 0.0 and verdict(gap) == "caution tied_values"
}

test "so does a side whose interval does, though the difference's doesn't" {
  sample = sample_of(pupils())
  gap = sample.compare_totals(
    pupil => score(pupil) + 1e9,
    sample,
    pupil => 1e9 - score(pupil),
    1e-9,
  )
  expect gap.low < gap.high and verdict(gap) == "caution tied_values"
}

test "an empty group's total can be compared, but not reliably" {
  sample = sample_of(pupils())
  gap = sample.compare_totals(score, sample.subgroup(_ => false), score)
  expect gap.difference == gap.first.value and gap.standard_error == gap.first.standard_error
  expect verdict(gap) == "unreliable few_records few_clusters no_variation few_comparisons"
}

// Each school has a pupil with no weight as well, and the last is alone in its district.
fn roll() -> List<Pupil> {
  absent = List.filled_by(20, school => Pupil { school, number: 12, weight: 0.0 })
  (pupils() + absent).map(pupil => Pupil { ..pupil, district: "{pupil.school / 19}" })
}

fn with_change(at: Int, change: fn(Pupil) -> Pupil) -> List<Pupil> {
  var records = roll()
  records[at] = change(records[at])
  records
}

test "any difference in how two samples were made keeps them from being compared" {
  others = [
    sample_of(roll(), :average),
    sample_of(roll(), :center, :jackknife),
    sample_of(roll()[..259], :center),
    sample_of(roll().reversed(), :center),
    sample_of(with_change(5, pupil => Pupil { ..pupil, weight: 1.0 + F64.epsilon() }), :center),
    sample_of(with_change(13, pupil => Pupil { ..pupil, school: 0 }), :center),
    sample_of(with_change(245, pupil => Pupil { ..pupil, school: 0 }), :center),
    sample_of(roll().map(pupil => Pupil { ..pupil, district: "{pupil.district} " }), :center),
    // The first two schools swap labels, which leaves the same set of them.
    sample_of(
      roll().map(pupil => if pupil.school < 2 {
        Pupil { ..pupil, school: 1 - pupil.school }
      } else {
        pupil
      }),
      :center,
    ),
  ]

  // It's the samples that count, and not just the members of the two groups.
  group = sample_of(roll(), :center).subgroup(pupil => pupil.number == 0)
  for other in others {
    alike = other.subgroup(pupil => pupil.number == 0)
    expect group.compare_totals(score, alike, score) fails :different_samples
    expect alike.compare_totals(_ => none, group, score, confidence: 2.0) fails :different_samples
  }

  expect "{Problem.different_samples}" == "the two groups are from different samples"
}

test "samples that were drawn alike are the same, whatever else their records hold" {
  (girls, boys) = girls_and_boys(sample_of(pupils()))
  marks = Sample<(Draw, F64?)>.new(
    pupils().map(pupil => (pupil.draw(), if pupil.is_girl() { none } else { some(score(pupil)) })),
    row => row.0,
  )
  marked = marks.subgroup(row => row.1 is not none)
  expect girls.compare_totals(score, marked, row => row.1)
    == girls.compare_totals(score, boys, score)
}

test "a comparison is refused as its first side is, and then as its second is" {
  (girls, boys) = girls_and_boys(sample_of(pupils()))
  expect boys.compare_totals(_ => none, girls, _ => none) fails :bad_value(1)
  expect boys.compare_totals(score, girls, _ => none) fails :bad_value(0)
  expect boys.compare_totals(_ => none, girls, score, confidence: 2.0) fails :bad_value(1)
  expect boys.compare_totals(score, girls, _ => none, confidence: 2.0) fails :bad_confidence
  expect boys.compare_totals(_ => 1e308, girls, _ => none) fails :overflow
}

test "a difference that doesn't fit in a float is refused, though its sides do" {
  (girls, boys) = girls_and_boys(sample_of(pupils()))
  expect girls.total(_ => 1e306) succeeds
  expect girls.compare_totals(_ => 1e306, boys, _ => -1e306) fails :overflow
}

test "so is an error that's too small for one" {
  sample = sample_of(pupils())
  expect sample.compare_totals(
    pupil => 1e-300 + 1e-312 * score(pupil),
    sample,
    _ => 1e-300,
  ) fails :overflow
}

// Compares the girls' mean score with the boys'.
fn gap_in(sample: Sample<Pupil>) -> Comparison {
  (girls, boys) = girls_and_boys(sample)
  girls.compare_means(score, boys, score)
}

test "a gap between means can be far more precise than either of them" {
  sample = sample_of(pupils(), method: each(Method.all))
  gap = gap_in(sample)
  expect gap.first.value == 126.0 and rounds_to(gap.first.standard_error, 1.39548)
  expect gap.second.value == 124.5 and rounds_to(gap.second.standard_error, 1.32288)
  expect matches(gap, 1.5, 0.256495) and gap.degrees_of_freedom == 19
  expect rounds_to(gap.low, 0.963151) and rounds_to(gap.high, 2.03685)
  expect rounds_to(gap.p_value, 1.24142e-5) and verdict(gap) == "reliable"

  girls = girls_and_boys(sample).0
  expect matches(girls.compare_means(score, sample, score), 0.75, 0.128247)
}

test "sides that are near 0 don't make their difference unreliable" {
  (girls, boys) = girls_and_boys(sample_of(pupils(), method: each(Method.all)))
  gap = girls.compare_means(pupil => score(pupil) - 124.0, boys, pupil => score(pupil) - 124.0)
  expect gap.first.concerns == [:very_large_error] and gap.second.concerns == [:very_large_error]
  expect matches(gap, 1.5, 0.256495) and rounds_to(gap.p_value, 1.24142e-5)
  expect rounds_to(gap.low, 0.963151) and rounds_to(gap.high, 2.03685)
  expect verdict(gap) == "reliable"
}

test "ratios are compared by the sample's method" {
  (method, error, p_value) =
    each((Method.linearization, 1.06768, 0.644895), (:jackknife, 1.06714, 0.644727))
  (girls, boys) = girls_and_boys(sample_of(pupils(), method: method))
  gap = girls.compare_ratios(score, hours, boys, score, hours)
  expect gap.first.value == 42.0 and gap.second.value == 41.5
  expect matches(gap, 0.5, error) and rounds_to(gap.p_value, p_value) and verdict(gap) == "reliable"
}

// Compares everyone's mean on a second test with their mean on the first.
fn retest(method: Method, gain: fn(Pupil) -> F64) -> Comparison {
  sample = sample_of(pupils(), method: method)
  sample.compare_means(pupil => score(pupil) + gain(pupil), sample, score)
}

test "a precise difference of 0 is reliable" {
  change = retest(each(Method.all), pupil => if pupil.school % 2 == 1 { 1.0 } else { -1.0 })
  expect matches(change, 0.0, 0.229416) and change.p_value == 1.0 and verdict(change) == "reliable"
}

test "a gain that's the same for everyone has no error, and no p-value" {
  change = retest(each(Method.all), _ => 0.1)
  expect matches(change, 0.1, 0.0) and change.p_value is none
  expect verdict(change) == "unreliable no_variation"
}

test "a concern that both sides have is listed once" {
  records =
    pupils().map(pupil => Pupil { ..pupil, weight: if pupil.school == 10 { 16.0 } else { 1.0 } })
  gap = gap_in(sample_of(records))
  expect matches(gap, 1.71429, 0.200396) and verdict(gap) == "unreliable dominant_clusters"
}

test "a stratum with one cluster adds to a difference's variance as the user chose" {
  (choice, error) =
    each((SingleCluster.certainty, 0.244381), (:center, 0.255631), (:average, 0.345607))
  records = pupils().map(pupil => Pupil { ..pupil, district: "{pupil.school / 19}" })
  gap = gap_in(sample_of(records, choice))
  expect matches(gap, 1.5, error) and gap.degrees_of_freedom == 18
}

test "means and ratios are refused as they would be alone, and the first side's reason wins" {
  sample = sample_of(pupils())
  (girls, nobody) = (girls_and_boys(sample).0, sample.subgroup(_ => false))
  school = sample.subgroup(pupil => pupil.school == 3)
  expect girls.compare_means(score, nobody, score) fails :no_members
  expect school.compare_means(score, nobody, score) fails :members_in_one_cluster(value)
    and value == 119.5
  expect nobody.compare_means(score, school, score) fails :no_members
  expect nobody.compare_means(score, girls, _ => none) fails :no_members
  expect girls.compare_ratios(score, _ => 0.0, nobody, score, hours) fails :zero_denominator
  expect girls.compare_ratios(score, hours, school, score, _ => none) fails :bad_value(36)
}

test "girls can only be compared with the boys of a sample that was made in the same way" {
  girls = girls_and_boys(sample_of(pupils())).0
  for other in [sample_of(pupils(), method: :jackknife), sample_of(pupils()[..239])] {
    boys = girls_and_boys(other).1
    expect girls.compare_means(score, boys, score) fails :different_samples
    expect girls.compare_ratios(score, hours, boys, score, hours) fails :different_samples
  }

  twin = girls_and_boys(sample_of(pupils())).1
  expect girls.compare_means(score, twin, score) == gap_in(sample_of(pupils()))
}

// Only the chosen pupils change, and each gains 1.
fn retest_where(method: Method, gains: fn(Pupil) -> Bool) -> Comparison {
  retest(method, pupil => if gains(pupil) { 1.0 } else { 0.0 })
}

fn Pupil.is_among_thirty(self) -> Bool { @school < 5 and @number < 6 }

test "a change in 30 records from 5 clusters is enough, and one fewer of either isn't" {
  method = each(Method.all)
  enough = retest_where(method, pupil => pupil.is_among_thirty())
  expect matches(enough, 0.125, 0.0496700) and verdict(enough) == "reliable"

  short = retest_where(method, pupil => pupil.is_among_thirty() and pupil.school + pupil.number > 0)
  expect verdict(short) == "unreliable few_differences"
  expect verdict(retest_where(method, pupil => pupil.school < 4)) == "unreliable few_differences"
  expect Concern.few_differences.reason == "the sides differ in fewer than 30 records or 5 clusters"
}

test "groups that are nearly the same have few differences" {
  sample = sample_of(pupils(), method: each(Method.all))
  gap = sample.compare_means(score, sample.subgroup(pupil => pupil.school != 19), score)
  expect verdict(gap) == "unreliable few_differences"
}

test "a record with no weight, or in neither group, doesn't tell the sides apart" {
  records = pupils().map(pupil => Pupil {
    ..pupil,
    weight: if pupil.school + pupil.number == 0 { 0.0 } else { 1.0 },
  })

  group = sample_of(records).subgroup(pupil => pupil.number < 10)
  change = group.compare_means(
    pupil => score(pupil) + if pupil.is_among_thirty() or pupil.number >= 10 { 1.0 } else { 0.0 },
    group,
    score,
  )
  expect verdict(change) == "unreliable few_differences"
}

test "a member with a value of 0 is like an outsider for a total, and 0 over 0 is for a ratio" {
  sample = sample_of(pupils())
  girls = girls_and_boys(sample).0
  expect verdict(sample.compare_totals(girls_score, girls, score))
    == "unreliable few_differences no_variation"
  expect verdict(sample.compare_ratios(girls_score, girls_score, girls, score, score))
    .contains("few_differences")
  expect verdict(sample.compare_ratios(girls_score, hours, girls, score, hours)) == "reliable"
  expect verdict(sample.compare_means(girls_score, girls, score)) == "reliable"
}

fn girls_score(pupil: Pupil) -> F64 {
  if pupil.is_girl() { score(pupil) } else { 0.0 }
}

test "a ratio's sides can differ in their denominators alone" {
  sample = sample_of(pupils())
  gap = sample.compare_ratios(score, hours, sample, score, pupil => hours(pupil) + 1.0)
  expect verdict(gap) == "reliable"
}

test "few differences are listed just after dominant clusters" {
  sample = sample_of(pupils()
    .map(pupil => Pupil { ..pupil, weight: if pupil.school == 10 { 16.0 } else { 1.0 } }))
  expect verdict(sample.compare_means(score, sample, score))
    == "unreliable dominant_clusters few_differences no_variation"
}

// Compares 600 pupils' mean height with what it was, as `recorded`. Four have grown by 1 cm.
fn growth(method: Method, recorded: fn(F64) -> F64) -> Comparison {
  records = List.filled_by(600, i => Pupil { school: i / 30, number: i % 30 })
  sample = sample_of(records, method: method)
  sample.compare_means(
    pupil => height(pupil) + if pupil.school < 4 and pupil.number == 0 { 1.0 } else { 0.0 },
    sample,
    pupil => recorded(height(pupil)),
  )
}

fn height(pupil: Pupil) -> F64 { F64(100 + pupil.school + pupil.number) }

test "heights that went through meters don't hide how few pupils grew" {
  method = each(Method.all)
  for gap in [growth(method, cm => cm), growth(method, cm => cm / 100.0 * 100.0)] {
    expect rounds_to(gap.difference, 0.00666667) and rounds_to(gap.p_value, 0.0420863)
    expect verdict(gap) == "unreliable few_differences"
  }

  expect verdict(growth(method, cm => cm + 0.000_001)) == "reliable"
}

fn can_swim(pupil: Pupil) -> F64 {
  if pupil.number < 6 + pupil.school % 2 { 1.0 } else { 0.0 }
}

fn can_sail(pupil: Pupil) -> F64 {
  if pupil.number == 0 and pupil.school < 9 { 1.0 } else { 0.0 }
}

test "a side that's nearly all zeros has few records as a total, but not as a mean" {
  sample = sample_of(pupils()[..120], method: each(Method.all))
  for (gap, difference) in [
    (sample.compare_totals(can_swim, sample, can_sail), 56.0),
    (sample.compare_totals(can_sail, sample, can_swim), -56.0),
  ] {
    expect matches(gap, difference, 2.21108) and rounds_to(gap.p_value, 1.12168e-9)
    expect verdict(gap) == "unreliable few_records"
  }

  means = sample.compare_means(can_swim, sample, can_sail)
  expect matches(means, 0.466667, 0.0184257) and rounds_to(means.p_value, 1.12168e-9)
  expect verdict(means) == "reliable"
}
