// Samples that have counts of their strata's clusters. Most are of one survey, of 8 schools in the
// north and 12 in the south, with 12 pupils each.

import survey { Comparison, Draw, Method, Problem, Sample, SingleCluster }

data Pupil { district: Text, school: Int, number: Int, weight: F64 = 1.0 }

fn Pupil.is_girl(self) -> Bool { @number % 2 == 0 }

fn score(pupil: Pupil) -> F64 {
  F64(
    90 + pupil.school + 10 * (pupil.number / 2) + if pupil.is_girl() { pupil.school % 4 } else { 0 }
  )
}

fn pupils() -> List<Pupil> {
  List.filled_by(240, i => Pupil {
    district: if i / 12 < 8 { "North" } else { "South" },
    school: i / 12,
    number: i % 12,
  })
}

// The last school is alone in a third district.
fn with_isle() -> List<Pupil> {
  pupils()
    .map(pupil => if pupil.school == 19 { Pupil { ..pupil, district: "Isle" } } else { pupil })
}

const usual: List<(Text, Int)> = [("North", 16), ("South", 60)]

fn sample_of(
  counts: List<(Text, Int)>,
  method: Method = :linearization,
  records: List<Pupil> = pupils(),
  single_cluster: SingleCluster = :refuse,
) -> Sample<Pupil> {
  Sample<Pupil>.new(
    records,
    pupil => Draw { stratum: pupil.district, cluster: "{pupil.school}", weight: pupil.weight },
    single_cluster,
    method,
    counts: Map.of_pairs(counts),
  )
}

test "a count can't be below its stratum's sampled clusters" {
  count = each(7, 0, -1, Int.min_value())
  expect sample_of([("North", count), ("South", 60)]) fails :bad_count("North")
  expect sample_of([("North", 8), ("South", Int.max_value())]) succeeds
}

test "a cluster with no weight was still sampled" {
  records =
    pupils().map(pupil => Pupil { ..pupil, weight: if pupil.school == 0 { 0.0 } else { 1.0 } })
  expect sample_of([("North", 7), ("South", 60)], records: records) fails :bad_count("North")
}

test "a count has to be for a stratum that some record names" {
  expect sample_of([("north", each(16, 0)), ("South", 60)]) fails :bad_count("north")
  expect "{Problem.bad_count("north")}"
    == `stratum "north" has a count, but no records, or more sampled clusters than that`
}

test "of several bad counts, the first that was given is named" {
  expect sample_of([("South", 11), ("North", 7)]) fails :bad_count("South")
  expect sample_of([("South", 11), ("East", 7)]) fails :bad_count("South")
  expect sample_of([("North", 8), ("East", 7), ("South", 11)]) fails :bad_count("East")
}

test "a sample's other refusals come before a bad count" {
  counts: List<(Text, Int)> = [("North", each(16, 7)), ("South", 60), ("Isle", 4)]
  expect sample_of(counts, records: with_isle()) fails :single_cluster("Isle")
  expect sample_of(counts, records: []) fails :no_degrees_of_freedom

  negative = Pupil { district: "North", school: 0, number: 12, weight: -1.0 }
  expect sample_of(counts, records: pupils() + [negative]) fails :bad_weight(240)
}

// Compares the girls' mean score in one sample with the boys' in another.
fn gap_between(one: Sample<Pupil>, other: Sample<Pupil>) -> Comparison {
  boys = other.subgroup(pupil => not pupil.is_girl())
  one.subgroup(pupil => pupil.is_girl()).compare_means(score, boys, score)
}

test "two samples are only the same if their counts are, in any order" {
  method = each(Method.all)
  sample = sample_of(usual, method)
  expect gap_between(sample, sample_of(usual.reversed(), method)) == gap_between(sample, sample)

  others: List<List<(Text, Int)>> = [
    [],
    [("North", 16)],
    [("North", 16), ("South", 61)],
    [("North", 60), ("South", 16)],
  ]
  for counts in others {
    expect gap_between(sample, sample_of(counts, method)) fails :different_samples
    expect gap_between(sample_of(counts, method), sample) fails :different_samples
  }
}
