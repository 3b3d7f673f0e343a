// Checks the freedom by weight, which grades an estimate down when its error comes mostly from
// strata of few clusters. Worked examples come first, and then generated surveys.

import random
import survey { Draw, Estimate, Method, Problem, SingleCluster }
import ./helpers { Drawn, rounds_to, sample_of, verdict }
import ./records { Record, any_factor, any_unit }

data Pupil { stratum: Text, school: Int, number: Int, weight: F64, score: F64 }

Pupil is Drawn {
  fn draw(self) -> Draw {
    Draw { stratum: @stratum, cluster: "{@school}", weight: @weight }
  }
}

// Each school has 12 pupils. `score_of` takes a school's number and a pupil's.
fn schools(stratum: Str, count: Int, weight: F64, score_of: fn(Int, Int) -> Int) -> List<Pupil> {
  List.filled_by(12 * count, i => Pupil {
    stratum,
    school: i / 12,
    number: i % 12,
    weight,
    score: F64(score_of(i / 12, i % 12)),
  })
}

fn score(pupil: Pupil) -> F64 { pupil.score }

test "a subgroup that's mostly in lone clusters is unreliable if they borrow their variance" {
  var pupils = List<Pupil>()
  for at in 0..10 {
    pupils += schools("Town {at}", 2, 1.0, (school, _) => 99 + 2 * school)
    pupils += schools("Country {at}", 1, 1.0, (_, _) => if at < 5 { 80 } else { 120 })
  }

  (single_cluster, expected) = each(
    (SingleCluster.average, "unreliable dominant_strata"),
    (:center, "caution small_effective_size"),
    (:certainty, "reliable"),
  )
  mean = sample_of(pupils, single_cluster, each(Method.all))
    .subgroup(pupil => pupil.number == 0 or pupil.stratum.starts_with("Country"))
    .mean(score)
  expect mean.value == 100.0 and verdict(mean) == expected
  if single_cluster == :average { expect mean.standard_error.is_near(0.0638877, 1e-7) }
}

fn town_and_country(weight: F64, in_country: Int = 2, in_town: Int = 40) -> List<Pupil> {
  schools("Town", in_town, 1.0, (school, pupil) => 90 + school % 20 + pupil)
    + schools("Country", in_country, weight, (school, pupil) => 100 + 5 * school + pupil)
}

test "every estimate is unreliable if a stratum of two clusters outweighs the rest" {
  sample = sample_of(town_and_country(10.0), method: each(Method.all))
  mean = sample.mean(score)
  expect mean.low.is_near(103.906, 1e-3) and mean.high.is_near(108.094, 1e-3)
  expect mean.degrees_of_freedom == 40

  for (found, value) in [
    (mean, 106.0),
    (sample.total(score), 76_320.0),
    (sample.ratio(score, _ => 2.0), 53.0),
    (sample.percentile(score, 50.0), 106.0),
  ] {
    expect found.value == value and verdict(found) == "unreliable dominant_strata"
  }
}

test "it's reliable if that stratum is light enough, or was sampled whole" {
  // The freedoms by weight are 3.19, 3.85 and 39.
  method = each(Method.all)
  expect verdict(sample_of(town_and_country(5.0), method: method).mean(score))
    == "unreliable dominant_strata"
  expect verdict(sample_of(town_and_country(4.5), method: method).mean(score)) == "reliable"
  expect verdict(
    sample_of(town_and_country(10.0), method: method, counts: [("Country", 2)]).mean(score)
  ) == "reliable"
}

test "counts can leave all of an error to a stratum of two clusters" {
  (pupils, method) = (town_and_country(2.0), each(Method.all))
  expect verdict(sample_of(pupils, method: method).mean(score)) == "reliable"

  mean = sample_of(pupils, method: method, counts: [("Town", 40), ("Country", 4)]).mean(score)
  expect mean.value.is_near(105.273, 1e-3) and mean.standard_error.is_near(0.160706, 1e-6)
  expect verdict(mean) == "unreliable dominant_strata"

  census = sample_of(pupils, method: method, counts: [("Town", 40), ("Country", 2)]).mean(score)
  expect census.standard_error == 0.0 and verdict(census) == "caution tied_values"
}

test "five clusters are enough for such a stratum, and four aren't" {
  (sampled, expected) = each((4, "unreliable dominant_strata"), (5, "reliable"))
  counts: List<(Text, Int)> = [("Town", 40), ("Country", 2 * sampled)]
  mean =
    sample_of(town_and_country(2.0, sampled), method: each(Method.all), counts: counts).mean(score)
  expect verdict(mean) == expected
}

test "a comparison takes dominant strata from its sides" {
  (counts, error, expected): (List<(Text, Int)>, F64, Text) = each(
    ([("Town", 40), ("Country", 4)], 0.0321412, "unreliable dominant_strata"),
    ([], 0.168982, "reliable"),
  )
  sample = sample_of(town_and_country(2.0), method: each(Method.all), counts: counts)
  gap = sample
    .subgroup(pupil => pupil.number % 2 == 0)
    .compare_means(
      pupil => pupil.score + F64(pupil.school % 4),
      sample.subgroup(pupil => pupil.number % 2 == 1),
      score,
    )
  expect gap.difference.is_near(0.409091, 1e-6) and gap.standard_error.is_near(error, 1e-6)
  expect verdict(gap) == expected
}

test "one side is enough for that" {
  sample = sample_of(town_and_country(10.0), method: each(Method.all))
  town = sample.subgroup(pupil => pupil.stratum == "Town")
  expect verdict(town.mean(score)) == "reliable"
  for gap in [
    town.compare_means(score, sample, pupil => pupil.score + 1.0),
    sample.compare_means(pupil => pupil.score + 1.0, town, score),
  ] {
    expect verdict(gap) == "unreliable dominant_strata"
  }
}

test "a small sample only has dominant strata if they take over half of its freedom" {
  method = each(Method.all)
  even = [0, 1, 2].flat_map(h => schools("{h}", 2, 1.0, (school, pupil) => 90 + h + school + pupil))
  mean = sample_of(even, method: method).mean(score)
  expect mean.value == 97.0 and verdict(mean) == "caution few_comparisons"

  uneven = sample_of(town_and_country(2.0, in_town: 6), method: method, counts: [
    ("Town", 6),
    ("Country", 4),
  ]).mean(score)
  expect uneven.value == 102.0
  expect verdict(uneven) == "unreliable dominant_strata few_comparisons"
}

fn small_town() -> List<Pupil> {
  schools("Town", 20, 1.0, (school, pupil) => 90 + school + pupil)
}

test "lone clusters that borrow their variance share a freedom of 1" {
  // The freedoms by weight are 2.38 and 4.68.
  (weight, value, error, expected) = each(
    (3.0, 105.75, 1.84877, "unreliable dominant_strata small_effective_size"),
    (2.0, 105.571, 2.11289, "caution small_effective_size"),
  )
  lone = [0, 1, 2, 3].flat_map(h => schools("{h}", 1, weight, (_, pupil) => 100 + h + pupil))
  mean = sample_of(small_town() + lone, :average, each(Method.all)).mean(score)
  expect rounds_to(mean.value, value) and rounds_to(mean.standard_error, error)
  expect verdict(mean) == expected
}

test "an error that counts take to 0 only has tied values if it has no dominant strata" {
  (counts, error, expected): (List<(Text, Int)>, F64, Text) = each(
    ([], 1.20261, "caution small_effective_size"),
    ([("Town", 20)], 0.0, "unreliable dominant_strata"),
    ([("Town", 20), ("Country", 2)], 0.0, "caution tied_values"),
  )
  pupils = small_town() + schools("Country", 2, 1.0, (_, pupil) => 100 + pupil)
  mean = sample_of(pupils, :refuse, each(Method.all), counts).mean(score)
  expect rounds_to(mean.value, 105.045) and rounds_to(mean.standard_error, error)
  expect verdict(mean) == expected
}

// A survey in whole numbers. A stratum's count is its sampled clusters times its multiple.
data Survey { records: List<Record>, single_cluster: SingleCluster, multiples: Map<Int, Int> }

// Returns shuffled records in strata of 1 to 13 clusters, of which some outweigh the rest, or have
// larger values or denominators. Some clusters have no size.
fn uneven_strata(single_cluster: SingleCluster, edit rng: random.Rng) -> Survey {
  var records = List<Record>(), multiples = Map<Int, Int>()
  for stratum in 0..rng.between(2, 9) {
    if rng.chance(0.4) { multiples[stratum] = [1, 2, 4][rng.below(3)] }
    (weight, y, x) = (any_factor(edit rng), any_factor(edit rng), any_factor(edit rng))
    for cluster in 0..if stratum == 0 { rng.between(2, 13) } else { rng.between(1, 4) } {
      for _ in 0..rng.between(1, 5) {
        records.push(Record {
          stratum,
          cluster,
          weight: F64(weight * rng.below(4)),
          y: F64(y * rng.between(-2, 9)),
          x: F64(x * rng.between(-1, 5)),
        })
      }
    }
  }

  rng.shuffle(edit records)
  Survey { records, single_cluster, multiples }
}

fn Survey.sampled_in(self, stratum: Int) -> Int {
  Set.of(@records.filter(record => record.stratum == stratum).map(record => record.cluster)).size
}

// Works out the freedom by weight in whole numbers, so it's exact. The loads are in quarters.
fn Survey.exact_freedom(self, members: [Record], size_of: fn(Record) -> F64) -> i128? {
  var loads = List<(i128, Int)>(), lone: i128 = 0
  for stratum, own in members.group_by(member => member.stratum) {
    sizes = own.group_by(member => member.cluster).map((_, cluster) => {
      size = cluster.sum(member => member.weight * size_of(member).abs())
      size.to_int() else panic("it's a whole number")
    })

    quarters = if @multiples.get(stratum) is some(multiple) { 4 - 4 / multiple } else { 4 }
    load = i128(quarters * sizes.sum(size => size * size))
    if @sampled_in(stratum) > 1 or @single_cluster == :center {
      loads.push((load, max(sizes.count(size => size > 0) - 1, 1)))
    } else if @single_cluster == :average {
      lone += load
    }
  }

  loads.push((lone, 1))
  common = 27_720  // Every freedom from 1 to 12 divides this.
  sum = loads.sum(((load, _)) => load)
  squares = loads.sum(((load, freedom)) => load * load * (common / freedom))
  if sum == 0 { none } else { (2 * common * sum * sum + squares) / (2 * squares) }
}

fn Survey.check_freedom(
  self,
  members: [Record],
  size_of: fn(Record) -> F64,
  estimate: fn() -> Estimate fails Problem,
) {
  found = estimate() catch problem {
    // These few are refused whatever they weigh. The model checks when.
    expect problem is :no_members
      | :members_in_one_cluster(_)
      | :zero_denominator
      | :zero_denominator_without(_, _)
    return
  }

  clusters = Set.of(members.map(member => (member.stratum, member.cluster))).size
  strata = Set.of(members.map(member => member.stratum)).size
  by_weight = @exact_freedom(members, size_of)
  if by_weight is some(freedom) and freedom < 4 { expect found.grade != :reliable }

  is_dominated = by_weight is some(freedom) and freedom < 4 and 2 * freedom < clusters - strata
  expect verdict(found).contains("dominant_strata") == is_dominated
  if is_dominated { expect found.grade == :unreliable }
}

test "every estimate is graded by its freedom by weight, in any units" (seed: u64, method: Method) {
  var rng = random.new(seed)
  given = uneven_strata(each(SingleCluster.certainty, :center, :average), edit rng)
  (weight, y, x) = (any_unit(edit rng), any_unit(edit rng), any_unit(edit rng))
  sample = sample_of(
    given.records.map(record => Record { ..record, weight: weight * record.weight }),
    given.single_cluster,
    method,
    given.multiples.map((at, multiple) => ("{at}", multiple * given.sampled_in(at))),
  )

  // The subgroup may lose a cluster of each stratum, which doesn't leave the other one alone.
  lost = rng.below(4)
  group = sample.subgroup(record => record.cluster != lost)
  members = given.records.filter(record => record.cluster != lost and record.weight > 0.0)
  given.check_freedom(members, _ => 1.0, () => group.mean(record => y * record.y))
  given.check_freedom(members, _ => 1.0, () => group.percentile(record => y * record.y, 50.0))
  given.check_freedom(members, record => record.y, () => group.total(record => y * record.y))
  given.check_freedom(
    members.filter(member => member.y != 0.0 or member.x != 0.0),
    record => record.x,
    () => group.ratio(record => y * record.y, record => x * record.x),
  )
}

test "a freedom of three and a half rounds up in any units, and a little less doesn't" (seed: u64) {
  // Both sets of loads add up to 14, and their squares to 56. The second has a stratum with a
  // count, which takes its load from 9 to 6. Clusters with a value of 0 give plenty of comparisons.
  (strata, counts): (List<List<Int>>, List<(Text, Int)>) = each(
    ([[2, 1], [2, 1], [1, 1], [1, 0], [1, 0]], []),
    ([[3, 0], [2, 0], [1, 0], [1, 0], [1, 0], [1, 0]], [("0", 6)]),
  )

  var rng = random.new(seed)
  var records = List.filled_by(20, cluster => Record { stratum: -1, cluster, y: 0.0 })
  (weight, y) = (any_unit(edit rng), any_unit(edit rng))
  for stratum, sizes in strata {
    for cluster, size in sizes {
      parts = rng.between(1, 100)
      for _ in 0..parts {
        records.push(Record { stratum, cluster, weight: weight * F64(size) / F64(parts), y })
      }
    }
  }

  sample = sample_of(records, counts: counts)
  for (nudge, is_dominated) in [(1.0, false), (1.0 + 1e-12, true)] {
    total = sample.total(record => record.y * if record.stratum == 0 { nudge } else { 1.0 })
    expect verdict(total).contains("dominant_strata") == is_dominated
  }
}

test "strata are weighed however far below one that was sampled whole they are" {
  (sampled, is_dominated) = each((4, true), (5, false))
  (heavy, light) = each((1.0, 1e-100), (1e100, 1e-100), (1e300, 1e-300))
  records = List.filled_by(20, cluster => Record { cluster, weight: heavy, y: 1.0 })
    + List.filled_by(sampled, cluster => Record { stratum: 1, cluster, weight: light, y: 1.0 })
  total = sample_of(records, counts: [("0", 20)]).total(record => record.y)
  expect verdict(total).contains("dominant_strata") == is_dominated
}

test "a cluster adds to its stratum's freedom however small its size is, unless that's 0" {
  (y, is_dominated) = each((1e-300, false), (0.0, true))
  records = List.filled_by(20, cluster => if cluster < 4 {
    Record { cluster, y: 1e300 }
  } else {
    Record { cluster, weight: 1e-300, y }
  })

  total = sample_of(records).total(record => record.y)
  expect verdict(total).contains("dominant_strata") == is_dominated
}
