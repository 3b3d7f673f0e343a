// Comparisons whose answers are known, mostly from one survey of 20 schools with 12 pupils each.

import survey { Comparison, Draw, Method, Problem, Sample, SingleCluster }

data Pupil { district: Text = "", school: Int, number: Int, weight: F64 = 1.0 }

fn Pupil.is_girl(self) -> Bool { @number % 2 == 0 }

fn score(pupil: Pupil) -> F64 {
  F64(
    90 + pupil.school + 10 * (pupil.number / 2) + if pupil.is_girl() { pupil.school % 4 } else { 0 }
  )
}

fn pupils() -> List<Pupil> {
  List.filled_by(240, i => Pupil { school: i / 12, number: i % 12 })
}

fn draw_of(pupil: Pupil) -> Draw {
  Draw { stratum: pupil.district, cluster: "{pupil.school}", weight: pupil.weight }
}

fn sample_of(
  records: [Pupil],
  single_cluster: SingleCluster = :refuse,
  method: Method = :linearization,
) -> Sample<Pupil> {
  Sample<Pupil>.new(records, draw_of, single_cluster, method)
}

fn girls_and_boys(sample: Sample<Pupil>) -> (Sample<Pupil>, Sample<Pupil>) {
  (sample.subgroup(pupil => pupil.is_girl()), sample.subgroup(pupil => not pupil.is_girl()))
}

// Whether the number rounds to these six digits.
fn rounds_to(number: F64?, expected: F64) -> Bool {
  unit = if expected == 0.0 { 0.0 } else { F64(10).pow(expected.abs().log10().floor() - 5.0) }
  number is some(found) and found.is_near(expected, unit / 2.0)
}

fn matches(found: Comparison, difference: F64, error: F64) -> Bool {
  rounds_to(found.difference, difference) and rounds_to(found.standard_error, error)
}

fn verdict(found: Comparison) -> Text {
  ([found.grade.name] + found.concerns.map(concern => concern.name)).join(" ")
}

test "totals from the same schools are compared school by school" {
  (girls, boys) = girls_and_boys(sample_of(pupils(), method: each(Method.all)))
  gap = girls.compare_totals(score, boys, score)
  expect matches(gap, 180.0, 30.7794) and verdict(gap) == "reliable"
  expect gap.first == girls.total(score) and gap.second == boys.total(score)
}

test "totals from different schools can be compared, after a split by a key" {
  halves = sample_of(pupils(), method: each(Method.all)).subgroups_by(pupil => pupil.school / 10)
  gap = halves[0].compare_totals(score, halves[1], score)
  expect matches(gap, -1224.0, 6898.17) and rounds_to(gap.p_value, 0.861042)
  expect verdict(gap) == "reliable"
}

test "the confidence level sets all three intervals, and not the p-value" {
  (girls, boys) = girls_and_boys(sample_of(pupils()))
  gap = girls.compare_totals(score, boys, score, confidence: 0.9)
  expect rounds_to(gap.low, 126.778) and rounds_to(gap.high, 233.222)
  expect gap.first == girls.total(score, 0.9) and gap.second == boys.total(score, 0.9)
  expect gap.p_value == girls.compare_totals(score, boys, score).p_value
}

test "a difference whose interval rounds to a point calls for caution, though its sides don't" {
  sample = sample_of(pupils())
  gap = sample.compare_totals(score, sample, pupil => 0.999_999 * score(pupil) - 100.0, 1e-10)
  expect gap.first.grade == :reliable and gap.second.grade == :reliable
  expect gap.standard_error > 0.0 and verdict(gap) == "caution tied_values"
}

test "an empty group's total can be compared, but not reliably" {
  sample = sample_of(pupils())
  gap = sample.compare_totals(score, sample.subgroup(_ => false), score)
  expect gap.difference == gap.first.value and gap.standard_error == gap.first.standard_error
  expect verdict(gap) == "unreliable few_records few_clusters no_variation few_comparisons"
}

// Each school has a pupil with no weight as well, and the last is alone in its district.
fn roll() -> List<Pupil> {
  absent = List.filled_by(20, school => Pupil { school, number: 12, weight: 0.0 })
  (pupils() + absent).map(pupil => Pupil { ..pupil, district: "{pupil.school / 19}" })
}

fn with_change(at: Int, change: fn(Pupil) -> Pupil) -> List<Pupil> {
  var records = roll()
  records[at] = change(records[at])
  records
}

test "any difference in how two samples were made keeps them from being compared" {
  others = [
    sample_of(roll(), :average),
    sample_of(roll(), :center, :jackknife),
    sample_of(roll()[..259], :center),
    sample_of(roll().reversed(), :center),
    sample_of(with_change(5, pupil => Pupil { ..pupil, weight: 1.0 + F64.epsilon() }), :center),
    sample_of(with_change(13, pupil => Pupil { ..pupil, school: 0 }), :center),
    sample_of(with_change(245, pupil => Pupil { ..pupil, school: 0 }), :center),
    sample_of(roll().map(pupil => Pupil { ..pupil, district: "{pupil.district} " }), :center),
    // The first two schools swap labels, which leaves the same set of them.
    sample_of(
      roll().map(pupil => if pupil.school < 2 {
        Pupil { ..pupil, school: 1 - pupil.school }
      } else {
        pupil
      }),
      :center,
    ),
  ]

  // It's the samples that count, and not just the members of the two groups.
  group = sample_of(roll(), :center).subgroup(pupil => pupil.number == 0)
  for other in others {
    alike = other.subgroup(pupil => pupil.number == 0)
    expect group.compare_totals(score, alike, score) fails :different_samples
    expect alike.compare_totals(_ => none, group, score, confidence: 2.0) fails :different_samples
  }

  expect "{Problem.different_samples}" == "the two groups are from different samples"
}

test "samples that were drawn alike are the same, whatever else their records hold" {
  (girls, boys) = girls_and_boys(sample_of(pupils()))
  marks = Sample<(Draw, F64?)>.new(
    pupils()
      .map(pupil => (draw_of(pupil), if pupil.is_girl() { none } else { some(score(pupil)) })),
    row => row.0,
  )
  marked = marks.subgroup(row => row.1 is not none)
  expect girls.compare_totals(score, marked, row => row.1)
    == girls.compare_totals(score, boys, score)
}

test "a comparison is refused as its first side is, and then as its second is" {
  (girls, boys) = girls_and_boys(sample_of(pupils()))
  expect boys.compare_totals(_ => none, girls, _ => none) fails :bad_value(1)
  expect boys.compare_totals(score, girls, _ => none) fails :bad_value(0)
  expect boys.compare_totals(_ => none, girls, score, confidence: 2.0) fails :bad_value(1)
  expect boys.compare_totals(score, girls, _ => none, confidence: 2.0) fails :bad_confidence
  expect boys.compare_totals(_ => 1e308, girls, _ => none) fails :overflow
}

test "a difference that doesn't fit in a float is refused, though its sides do" {
  (girls, boys) = girls_and_boys(sample_of(pupils()))
  expect girls.total(_ => 1e306) succeeds
  expect girls.compare_totals(_ => 1e306, boys, _ => -1e306) fails :overflow
}

test "so is an error that's too small for one" {
  sample = sample_of(pupils())
  expect sample.compare_totals(
    pupil => 1e-300 + 1e-312 * score(pupil),
    sample,
    _ => 1e-300,
  ) fails :overflow
}
