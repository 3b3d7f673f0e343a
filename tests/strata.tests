// Checks that an estimate is graded down when its error comes mostly from strata of few clusters.

import survey { Concern, Draw, Estimate, Grade, Method, Sample, SingleCluster }
import ./helpers { Drawn, sample_of, verdict }

data Pupil { stratum: Text, school: Int, number: Int, weight: F64, score: F64 }

Pupil is Drawn {
  fn draw(self) -> Draw {
    Draw { stratum: @stratum, cluster: "{@school}", weight: @weight }
  }
}

// Each school has 12 pupils. `score_of` takes a school's number and a pupil's.
fn schools(stratum: Str, count: Int, weight: F64, score_of: fn(Int, Int) -> Int) -> List<Pupil> {
  List.filled_by(12 * count, i => Pupil {
    stratum,
    school: i / 12,
    number: i % 12,
    weight,
    score: F64(score_of(i / 12, i % 12)),
  })
}

fn score(pupil: Pupil) -> F64 { pupil.score }

test "a subgroup that's mostly in lone clusters is unreliable if they borrow their variance" {
  var pupils = List<Pupil>()
  for at in 0..10 {
    pupils += schools("Town {at}", 2, 1.0, (school, _) => 99 + 2 * school)
    pupils += schools("Country {at}", 1, 1.0, (_, _) => if at < 5 { 80 } else { 120 })
  }

  (single_cluster, expected) = each(
    (SingleCluster.average, "unreliable dominant_strata"),
    (:center, "caution small_effective_size"),
    (:certainty, "reliable"),
  )
  mean = sample_of(pupils, single_cluster, each(Method.all))
    .subgroup(pupil => pupil.number == 0 or pupil.stratum.starts_with("Country"))
    .mean(score)
  expect mean.value == 100.0 and verdict(mean) == expected
  if single_cluster == :average { expect mean.standard_error.is_near(0.0638877, 1e-7) }
}

fn town_and_country(weight: F64, in_country: Int = 2, in_town: Int = 40) -> List<Pupil> {
  schools("Town", in_town, 1.0, (school, pupil) => 90 + school % 20 + pupil)
    + schools("Country", in_country, weight, (school, pupil) => 100 + 5 * school + pupil)
}

test "every estimate is unreliable if a stratum of two clusters outweighs the rest" {
  sample = sample_of(town_and_country(10.0), method: each(Method.all))
  mean = sample.mean(score)
  expect mean.low.is_near(103.906, 1e-3) and mean.high.is_near(108.094, 1e-3)
  expect mean.degrees_of_freedom == 40

  for (found, value) in [
    (mean, 106.0),
    (sample.total(score), 76_320.0),
    (sample.ratio(score, _ => 2.0), 53.0),
    (sample.percentile(score, 50.0), 106.0),
  ] {
    expect found.value == value and verdict(found) == "unreliable dominant_strata"
  }
}

test "it's reliable if that stratum is light enough, or was sampled whole" {
  // The freedoms by weight are 3.19, 3.85 and 39.
  method = each(Method.all)
  expect verdict(sample_of(town_and_country(5.0), method: method).mean(score))
    == "unreliable dominant_strata"
  expect verdict(sample_of(town_and_country(4.5), method: method).mean(score)) == "reliable"
  expect verdict(
    sample_of(town_and_country(10.0), method: method, counts: [("Country", 2)]).mean(score)
  ) == "reliable"
}

test "counts can leave all of an error to a stratum of two clusters" {
  (pupils, method) = (town_and_country(2.0), each(Method.all))
  expect verdict(sample_of(pupils, method: method).mean(score)) == "reliable"

  mean = sample_of(pupils, method: method, counts: [("Town", 40), ("Country", 4)]).mean(score)
  expect mean.value.is_near(105.273, 1e-3) and mean.standard_error.is_near(0.160706, 1e-6)
  expect verdict(mean) == "unreliable dominant_strata"

  census = sample_of(pupils, method: method, counts: [("Town", 40), ("Country", 2)]).mean(score)
  expect census.standard_error == 0.0 and verdict(census) == "caution tied_values"
}

test "five clusters are enough for such a stratum, and four aren't" {
  (sampled, expected) = each((4, "unreliable dominant_strata"), (5, "reliable"))
  counts: List<(Text, Int)> = [("Town", 40), ("Country", 2 * sampled)]
  mean =
    sample_of(town_and_country(2.0, sampled), method: each(Method.all), counts: counts).mean(score)
  expect verdict(mean) == expected
}

test "a comparison takes dominant strata from its sides" {
  (counts, error, expected): (List<(Text, Int)>, F64, Text) = each(
    ([("Town", 40), ("Country", 4)], 0.0321412, "unreliable dominant_strata"),
    ([], 0.168982, "reliable"),
  )
  sample = sample_of(town_and_country(2.0), method: each(Method.all), counts: counts)
  gap = sample
    .subgroup(pupil => pupil.number % 2 == 0)
    .compare_means(
      pupil => pupil.score + F64(pupil.school % 4),
      sample.subgroup(pupil => pupil.number % 2 == 1),
      score,
    )
  expect gap.difference.is_near(0.409091, 1e-6) and gap.standard_error.is_near(error, 1e-6)
  expect verdict(gap) == expected
}

test "one side is enough for that" {
  sample = sample_of(town_and_country(10.0), method: each(Method.all))
  town = sample.subgroup(pupil => pupil.stratum == "Town")
  expect verdict(town.mean(score)) == "reliable"
  for gap in [
    town.compare_means(score, sample, pupil => pupil.score + 1.0),
    sample.compare_means(pupil => pupil.score + 1.0, town, score),
  ] {
    expect verdict(gap) == "unreliable dominant_strata"
  }
}

test "a small sample only has dominant strata if they take over half of its freedom" {
  method = each(Method.all)
  even = [0, 1, 2].flat_map(h => schools("{h}", 2, 1.0, (school, pupil) => 90 + h + school + pupil))
  mean = sample_of(even, method: method).mean(score)
  expect mean.value == 97.0 and verdict(mean) == "caution few_comparisons"

  uneven = sample_of(town_and_country(2.0, in_town: 6), method: method, counts: [
    ("Town", 6),
    ("Country", 4),
  ]).mean(score)
  expect uneven.value == 102.0
  expect verdict(uneven) == "unreliable dominant_strata few_comparisons"
}
