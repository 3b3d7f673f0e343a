// Surveys a made-up population many times, to see whether 95% intervals hold the truth 95% of the
// time. Unlike the model, this doesn't suppose that the formulas are the right ones.

import random
import survey { Draw, Estimate, Method, Sample }

const districts = 4
const schools_per_district = 200
const surveys = 1000

data Pupil { score: F64, hours: F64, is_boarder: Bool }
data Interview { pupil: Pupil, draw: Draw }
type School = List<Pupil>

// Schools differ as much as their pupils do. Half of them have no boarders.
fn population(edit rng: random.Rng) -> List<School> {
  List.filled_by(districts * schools_per_district, school => {
    level = 50.0 + 5.0 * F64(school / schools_per_district) + 10.0 * rng.normal()
    List.filled_by(rng.between(10, 20), _ => Pupil {
      score: level + 10.0 * rng.normal(),
      hours: 1.0 + 4.0 * rng.float(),
      is_boarder: school % 2 == 0 and rng.chance(0.15),
    })
  })
}

// Each district gets a different number of schools, so the weights differ too. There are 72 in
// all, times `scale`.
fn interview(schools: [School], scale: Int, edit rng: random.Rng) -> List<Interview> {
  var interviews = List<Interview>()
  for district in 0..districts {
    visits = scale * (12 + 4 * district)
    for visit in 0..visits {
      draw = Draw {
        stratum: "{district}",
        cluster: "{visit}",
        weight: F64(schools_per_district) / F64(visits),
      }

      school = schools[district * schools_per_district + rng.below(schools_per_district)]
      for pupil in school { interviews.push(Interview { pupil, draw }) }
    }
  }

  interviews
}

fn truths(pupils: [Pupil]) -> List<F64> {
  scores = pupils.map(pupil => pupil.score).sorted()
  total = scores.sum()
  [
    total,
    total / F64(scores.size),
    total / pupils.sum(pupil => pupil.hours),
    scores[scores.size / 4],
    scores[scores.size / 2],
  ]
}

fn estimates(sample: Sample<Interview>) -> List<Estimate> {
  [
    sample.total(row => row.pupil.score),
    sample.mean(row => row.pupil.score),
    sample.ratio(row => row.pupil.score, row => row.pupil.hours),
    sample.percentile(row => row.pupil.score, 25.0),
    sample.percentile(row => row.pupil.score, 50.0),
  ]
}

// Returns the share of surveys whose interval held the truth, for each statistic of all the pupils
// and then for each of the boarders.
fn coverage(
  scale: Int,
  analyze: fn(List<Interview>) -> Sample<Interview> fails survey.Problem,
) -> List<F64> {
  var rng = random.new(1)
  schools = population(edit rng)
  pupils = schools.flat_map(school => school)
  expected = truths(pupils) + truths(pupils.filter(pupil => pupil.is_boarder))
  var hits = List.filled(expected.size, 0)
  for _ in 0..surveys {
    sample = analyze(interview(schools, scale, edit rng))
    boarders = sample.subgroup(row => row.pupil.is_boarder)
    for i, found in estimates(sample) + estimates(boarders) {
      if found.low <= expected[i] <= found.high { hits[i] += 1 }
    }
  }

  hits.map(count => F64(count) / F64(surveys))
}

// Chance alone moves a share of 1,000 surveys by about 0.007.
fn are_about(shares: [F64], expected: F64) -> Bool {
  shares.all(share => share.is_near(expected, 0.025))
}

test "intervals from 288 schools hold the truth 95% of the time, for a subgroup too" {
  set_time_limit(120s)
  method = each(Method.all)
  shares = coverage(4, rows => Sample<Interview>.new(rows, row => row.draw, method: method))
  expect are_about(shares, 0.95)
}

test "intervals from 72 schools do too, but a small subgroup's fall a little short" {
  set_time_limit(120s)
  method = each(Method.all)
  shares = coverage(1, rows => Sample<Interview>.new(rows, row => row.draw, method: method))
  expect are_about(shares[..5], 0.95)

  // Some 80 boarders come from under half of the schools, yet get all 68 degrees of freedom.
  expect are_about(shares[5..], 0.935)
}

test "ignoring the schools makes the whole sample's intervals far too narrow" {
  set_time_limit(120s)
  shares = coverage(1, rows => Sample<Interview>.new(rows, row => Draw {
    ..row.draw,
    cluster: "{row.pupil.score}",
  }))

  [total, mean, ratio, quartile, median, ..] = shares else panic("there are five statistics")
  expect [total, mean, quartile, median].all(share => share < 0.7)
  expect ratio < 0.8  // Hours don't depend on the school, so the ratio is less clustered.
}

// One of 20 schools has 200 of the 238 pupils. The true mean is 100.
fn lopsided_survey(method: Method, edit rng: random.Rng) -> Estimate {
  var pupils = List<(Int, F64)>()
  for school in 0..20 {
    level = 100.0 + 10.0 * rng.normal()
    size = if school == 0 { 200 } else { 2 }
    for _ in 0..size { pupils.push((school, level + 10.0 * rng.normal())) }
  }

  sample = Sample<(Int, F64)>.new(
    pupils,
    pupil => Draw { cluster: "{pupil.0}", weight: 1.0 },
    method: method,
  )
  sample.mean(pupil => pupil.1)
}

// The grade warns of these intervals, and doesn't widen them.
test "a cluster with most of the weight fools linearization, but not the grade" {
  (method, held) = each((Method.linearization, 0.13), (:jackknife, 0.9))
  var rng = random.new(1)
  means = List.filled_by(surveys, _ => lopsided_survey(method, edit rng))
  expect are_about([F64(means.count(mean => mean.low <= 100.0 <= mean.high)) / F64(surveys)], held)
  expect means.all(mean => mean.grade == :unreliable)
}

// Keen pupils share their schools with the others, so the two sides' errors go together.
test "intervals for a difference hold the truth about 95% of the time, and p-values agree" {
  set_time_limit(120s)
  method = each(Method.all)
  var rng = random.new(1)
  schools = population(edit rng)
  pupils = schools.flat_map(school => school)
  keen = truths(pupils.filter(pupil => pupil.hours > 3.0))
  others = truths(pupils.filter(pupil => pupil.hours <= 3.0))
  var hits = List.filled(3, 0)
  for _ in 0..surveys {
    sample = Sample<Interview>.new(interview(schools, 1, edit rng), row => row.draw, method: method)
    first = sample.subgroup(row => row.pupil.hours > 3.0)
    second = sample.subgroup(row => row.pupil.hours <= 3.0)
    gaps = [
      first.compare_totals(row => row.pupil.score, second, row => row.pupil.score),
      first.compare_means(row => row.pupil.score, second, row => row.pupil.score),
      first.compare_ratios(
        row => row.pupil.score,
        row => row.pupil.hours,
        second,
        row => row.pupil.score,
        row => row.pupil.hours,
      ),
    ]

    for i, gap in gaps {
      if gap.low <= keen[i] - others[i] <= gap.high { hits[i] += 1 }
      expect gap.p_value is some(p) and (p > 0.05) == (gap.low < 0.0 < gap.high)
    }
  }

  expect are_about(hits.map(count => F64(count) / F64(surveys)), 0.95)
}

// Takes 24 different schools of each district's 30.
fn interview_most(schools: [School], edit rng: random.Rng) -> List<Interview> {
  var interviews = List<Interview>()
  for district in 0..districts {
    var order = List.filled_by(30, at => 30 * district + at)
    rng.shuffle(edit order)
    for school in order[..24] {
      draw = Draw { stratum: "{district}", cluster: "{school}", weight: 30.0 / 24.0 }
      for pupil in schools[school] { interviews.push(Interview { pupil, draw }) }
    }
  }

  interviews
}

test "where most schools are sampled, intervals need counts to hold the truth just 95% of the time" {
  set_time_limit(120s)
  (method, has_counts) =
    each((Method.linearization, true), (Method.jackknife, true), (Method.linearization, false))
  var rng = random.new(1), counts = Map<Text, Int>()
  if has_counts {
    for district in 0..districts { counts["{district}"] = 30 }
  }

  schools = population(edit rng)[..30 * districts]
  expected = truths(schools.flat_map(school => school))
  var hits = List.filled(expected.size, 0)
  for _ in 0..surveys {
    rows = interview_most(schools, edit rng)
    for i, found in estimates(
      Sample<Interview>.new(rows, row => row.draw, :refuse, method, counts)
    ) {
      if found.low <= expected[i] <= found.high { hits[i] += 1 }
    }
  }

  expect are_about(
    hits.map(count => F64(count) / F64(surveys)),
    if has_counts { 0.95 } else { 1.0 },
  )
}

// Some strata that are alike. Each has `schools` sampled schools, with `pupils` members apiece.
data Strata { count: Int = 1, schools: Int, pupils: Int = 4, weight: F64 = 1.0 }

// Every school varies as much as the others, and the true mean is 100.
fn survey_of(shape: [Strata], edit rng: random.Rng) -> Estimate {
  var pupils = List<(Draw, F64)>()
  for kind, strata in shape {
    for stratum in 0..strata.count {
      for school in 0..strata.schools {
        draw = Draw { stratum: "{kind} {stratum}", cluster: "{school}", weight: strata.weight }
        level = 100.0 + 5.0 * rng.normal()
        for _ in 0..strata.pupils { pupils.push((draw, level + 10.0 * rng.normal())) }
      }
    }
  }

  Sample<(Draw, F64)>.new(pupils, pupil => pupil.0, :average).mean(pupil => pupil.1)
}

// This knows nothing of how a grade is worked out. A warning doesn't widen an interval, so those
// that just escape one still fall short of 95%.
test "however the weight is shared among strata, reliable intervals mostly hold the truth" {
  set_time_limit(120s)
  (town, lone) = (Strata { schools: 40 }, Strata { count: 10, schools: 1, pupils: 12 })
  shapes = [
    [town, Strata { schools: 2, weight: 2.0 }],
    [town, Strata { schools: 2, weight: 4.5 }],
    [town, Strata { schools: 2, weight: 10.0 }],
    [town, Strata { schools: 5, weight: 10.0 }],
    [Strata { count: 10, schools: 2, pupils: 12 }, lone],
    [Strata { count: 10, schools: 2, pupils: 1 }, lone],
  ]

  var rng = random.new(1), published = 0
  for shape in shapes {
    means = List.filled_by(surveys, _ => survey_of(shape, edit rng))
    reliable = means.filter(mean => mean.grade == :reliable)
    expect 100 * reliable.count(mean => mean.low <= 100.0 <= mean.high) >= 85 * reliable.size
    published += reliable.size
  }

  expect published > 2 * surveys  // It wouldn't do to warn of everything.
}
