import ./tests/helpers { Drawn, sample_of, verdict }

data Home { region: Text, village: Text, weight: F64, goats: F64, people: F64 }

fn home(place: Str, weight: F64, goats: F64, people: F64 = 1.0) -> Home {
  Home { region: place[..1], village: place[1..], weight, goats, people }
}

Home is Drawn {
  fn draw(self) -> Draw {
    Draw { stratum: @region, cluster: @village, weight: @weight }
  }
}

// Small enough to work by hand. These are the villages' weighted totals:
//
//             a1  a2 | b1  b2  b3 | all
//     homes    4   2 |  1   1   2 |  10
//     goats    8  10 |  2   4   6 |  30
//     people  10   6 |  1   1   2 |  20
fn villages() -> List<Home> {
  [
    home("a1", 2.0, 1.0, 2.0),
    home("b1", 1.0, 2.0),
    home("a2", 2.0, 5.0, 3.0),
    home("b2", 1.0, 4.0),
    home("a1", 2.0, 3.0, 3.0),
    home("b3", 2.0, 3.0),
  ]
}

fn has_value_and_variance(found: Estimate, value: F64, variance: F64) -> Bool {
  found.value.is_near(value, 1e-12) and found.standard_error.is_near(variance.sqrt(), 1e-12)
}

test "a total's variance is the sum of its strata's" {
  goats = sample_of(villages()).total(row => row.goats)
  expect has_value_and_variance(goats, 30.0, 2.0 * (1.0 + 1.0) + 1.5 * (4.0 + 0.0 + 4.0))
}

test "an interval uses t, with the clusters minus the strata as its degrees of freedom" {
  sample = sample_of(villages())
  goats = sample.total(row => row.goats)
  expect goats.degrees_of_freedom == 3
  expect goats.low.is_near(30.0 - 3.182446 * 4.0, 1e-5)
  expect goats.high.is_near(30.0 + 3.182446 * 4.0, 1e-5)
  expect sample.total(row => row.goats, confidence: 0.9).high.is_near(30.0 + 2.353363 * 4.0, 1e-5)
}

test "a stratum with one cluster is refused by default" {
  homes = villages() + [home("c1", 1.0, 12.0)]
  expect Sample<Home>.new(homes, row => Draw {
    stratum: row.region,
    cluster: row.village,
    weight: 1.0,
  }) fails :single_cluster("c")
}

test "a stratum with one cluster adds the variance that the user chose" {
  (choice, added) =
    each((SingleCluster.certainty, 0.0), (:center, 5.0 * 5.0), (:average, 16.0 / 2.0))
  sample = sample_of(villages() + [home("c1", 1.0, 12.0)], choice)
  expect has_value_and_variance(sample.total(row => row.goats), 42.0, 16.0 + added)
}

test "a record with no weight keeps its cluster in the design, and needs no value" {
  goats = sample_of(villages() + [home("a3", 0.0, F64.nan())]).total(row => row.goats)
  expect goats.degrees_of_freedom == 4
  expect has_value_and_variance(goats, 30.0, 1.5 * (4.0 + 16.0 + 36.0) + 12.0)
}

test "a bad weight is refused by its index" {
  weight = each(-1.0, F64.nan(), F64.infinity())
  expect sample_of(villages() + [home("a1", weight, 1.0)]) fails :bad_weight(6)
}

test "a missing or infinite value is refused by its index" {
  bad = each(some(F64.nan()), some(-F64.infinity()), none)
  sample = sample_of(villages())
  expect sample.total(row => if row.goats == 5.0 { bad } else { row.goats }) fails :bad_value(2)
}

test "a confidence level has to be a fraction" {
  confidence = each(0.0, 1.0, 95.0, -0.5, F64.nan())
  expect sample_of(villages()).total(row => row.goats, confidence: confidence) fails :bad_confidence
}

test "a bad value is refused before a bad percent, and that before a bad confidence level" {
  homes = List.filled_by(240, i => home("a{i / 12}", 1.0, F64(90 + i / 12 + i % 12)))
  sample = sample_of(homes, method: each(Method.all))
  expect sample.total(reported_goats, 95.0) fails :bad_value(5)
  expect sample.mean(reported_goats, 95.0) fails :bad_value(5)
  expect sample.ratio(reported_goats, row => row.people, 95.0) fails :bad_value(5)
  expect sample.percentile(reported_goats, 50.0, 95.0) fails :bad_value(5)
  expect sample.percentile(reported_goats, 0.0, 0.95) fails :bad_value(5)
  expect sample.percentile(row => row.goats, 0.0, 95.0) fails :bad_percent
}

// The sixth home of the first village didn't answer.
fn reported_goats(row: Home) -> F64? {
  if row.village == "0" and row.goats == 95.0 { none } else { row.goats }
}

test "very large and very small units work, until the answer doesn't fit" {
  sample = sample_of(villages())
  unit = each(1e-250, 1e250)
  expect (sample.total(row => row.goats * unit).standard_error / unit).is_near(4.0, 1e-12)
  expect sample.total(row => row.goats * 1e307) fails :overflow
}

test "clusters that differ only by rounding have no variation" {
  homes = [home("a1", 1.0, 0.1), home("a1", 1.0, 0.2), home("a2", 1.0, 0.3)]
  expect sample_of(homes).total(row => row.goats).standard_error == 0.0
}

test "a mean's variance comes from its residuals' totals" {
  // Those are -4, 4 | -1, 1, 0, and the weights add up to 10.
  expect has_value_and_variance(
    sample_of(villages()).mean(row => row.goats),
    3.0,
    (2.0 * 32.0 + 1.5 * 2.0) / 100.0,
  )
}

test "a ratio is one of totals" {
  // The residuals' totals are -7, 1 | 0.5, 2.5, 3, and there are 20 people.
  goats_each = sample_of(villages()).ratio(row => row.goats, row => row.people)
  expect has_value_and_variance(goats_each, 1.5, (2.0 * 32.0 + 1.5 * 3.5) / 400.0)
}

test "a ratio needs a denominator" {
  sample = sample_of(villages())
  expect sample.ratio(row => row.goats, row => row.people - 2.0) fails :zero_denominator
  expect sample.ratio(row => row.goats, _ => none) fails :bad_value(0)
  expect sample.ratio(row => row.goats, _ => 2e307) fails :overflow
}

// Each of 100 villages has three homes, whose people are 1, 2 and -3. With a weight of 0.1, those
// add up to -3e-17.
fn canceling_homes() -> List<Home> {
  List.filled_by(300, i => home("a{i / 3}", 0.1, F64(10 + i % 7), [1.0, 2.0, -3.0][i % 3]))
}

test "a denominator that only rounding keeps from zero is refused" {
  sample = sample_of(canceling_homes(), method: each(Method.all))
  expect sample.ratio(row => row.goats, row => row.people) fails :zero_denominator
}

test "so is one that the jackknife leaves" {
  sample = sample_of(canceling_homes() + [home("a7", 0.1, 1.0, 5.0)], method: :jackknife)
  expect sample.ratio(row => row.goats, row => row.people) fails :zero_denominator_without("a", "7")
}

test "a denominator that nearly cancels, or is just tiny, isn't refused" {
  sample = sample_of(villages(), method: each(Method.all))
  nearly = sample.ratio(row => row.goats, row => row.people - 2.0 + 1e-12)
  expect (nearly.value / 3e12).is_near(1.0, 1e-3)
  expect sample.ratio(row => row.goats, row => row.people * 1e-250).value.is_near(1.5e250, 1e238)
}

test "asking the same villages the same thing 50 times doesn't narrow the error bar" {
  once = sample_of(villages()).mean(row => row.goats)
  repeated = sample_of(villages().flat_map(row => List.filled(50, row))).mean(row => row.goats)
  expect repeated.standard_error.is_near(once.standard_error, 1e-12)
}

test "a constant mean or ratio has no variation, however it rounds" {
  sample = sample_of(villages().map(row => Home { ..row, weight: row.goats / 7.0 }))
  constant = F64(each(1..30)) / 10.0
  expect sample.mean(_ => constant).standard_error == 0.0
  expect not sample.mean(_ => constant).concerns.has(:beyond_the_data)
  expect sample.ratio(row => constant * row.people, row => row.people).standard_error == 0.0
}

test "nor has a constant ratio whose denominators have both signs" {
  // Every firm pays 70% of its profit, and nearly half of them make a loss.
  firms = List.filled_by(100, i => home("a{i}", 1.3, 0.0, F64(i) - 49.49))
  sample = sample_of(firms, method: each(Method.all))
  rate = sample.ratio(row => 0.7 * row.people, row => row.people)
  expect rate.standard_error == 0.0 and rate.concerns == [:no_variation]
}

test "nor if those denominators total less than 0" {
  firms = List.filled_by(100, i => home("a{i}", 1.3, 0.0, F64(i) - 49.51))
  sample = sample_of(firms, method: each(Method.all))
  rate = sample.ratio(row => 0.7 * row.people, row => row.people)
  expect rate.standard_error == 0.0 and rate.concerns == [:no_variation]
}

test "a large offset doesn't swamp the variation" {
  shifted = sample_of(villages()).mean(row => row.goats + 1e12)
  expect shifted.standard_error.is_near(F64(0.67).sqrt(), 1e-9)
}

test "a subgroup keeps the clusters where it has no members" {
  herders = sample_of(villages()).subgroup(row => row.goats >= 4.0)

  // The totals are 0, 10 | 0, 4, 0.
  goats = herders.total(row => row.goats)
  expect has_value_and_variance(goats, 14.0, 100.0 + 16.0)
  expect goats.degrees_of_freedom == 3

  // The residuals' totals are 0, 2/3 | 0, -2/3, 0.
  expect has_value_and_variance(
    herders.mean(row => row.goats),
    14.0 / 3.0,
    (4.0 / 9.0 + 4.0 / 9.0) / 9.0,
  )
}

test "a subgroup keeps the strata where it has no members" {
  goats = sample_of(villages()).subgroup(row => row.region == "a").total(row => row.goats)
  expect has_value_and_variance(goats, 18.0, 4.0) and goats.degrees_of_freedom == 3
}

test "a subgroup can be narrowed, and values outside it aren't read" {
  sample = sample_of(villages() + [home("b1", 1.0, F64.nan())])
  answered = sample.subgroup(row => not row.goats.is_nan())
  expect has_value_and_variance(
    answered.subgroup(row => row.region == "b").total(row => row.goats),
    12.0,
    12.0,
  )
}

test "splitting by a key gives the same subgroups as testing for each" {
  sample = sample_of(villages())
  groups = sample.subgroups_by(row => row.village)
  expect groups.keys() == ["1", "2", "3"]
  for village, group in groups {
    tested = sample.subgroup(row => row.village == village)
    expect group.total(row => row.goats) == tested.total(row => row.goats)
  }
}

test "an empty subgroup has a total but no mean" {
  nobody = sample_of(villages()).subgroup(_ => false)
  expect has_value_and_variance(nobody.total(row => row.goats), 0.0, 0.0)
  expect nobody.mean(row => row.goats) fails :no_members
}

test "a subgroup in one cluster has an error bar for its total, but not for its mean" {
  village = sample_of(villages()).subgroup(row => row.region == "a" and row.village == "1")
  expect has_value_and_variance(village.total(row => row.goats), 8.0, 64.0)
  expect village.mean(row => row.goats) fails :members_in_one_cluster(_)
  expect ((village.mean(row => row.goats).value) catch :members_in_one_cluster(value) { value })
    == 2.0
}

test "a mean that overflows isn't offered as the estimate of a subgroup in one cluster" {
  village = sample_of(villages()).subgroup(row => row.village == "3")
  expect village.mean(_ => 1e308) fails :overflow
}

test "the jackknife drops each village, and weights up the rest of its region" {
  in_a = [32.0 / 8.0, 28.0 / 12.0].sum(mean => (mean - 3.0).powi(2))
  in_b = [33.0 / 10.5, 30.0 / 10.5, 27.0 / 9.0].sum(mean => (mean - 3.0).powi(2))
  sample = sample_of(villages(), method: :jackknife)
  expect has_value_and_variance(sample.mean(row => row.goats), 3.0, in_a / 2.0 + in_b * 2.0 / 3.0)
  expect has_value_and_variance(sample.total(row => row.goats), 30.0, 16.0)
}

test "the jackknife names a cluster that it can't drop" {
  sample = sample_of(villages(), method: :jackknife)
  expect sample.ratio(
    row => row.people,
    row => if row.goats == 5.0 { 0.1 } else { 0.0 },
  ) fails :zero_denominator_without("a", "2")
}

test "the jackknife can drop a cluster that has nearly all of the weight" {
  // Without the heavy village the mean moves by 2.5, and without either other it hardly moves.
  homes = [
    home("a1", each(1e13, 1e15, 1e17, 1e200), 1000.0),
    home("a2", 0.7, 1002.0),
    home("a3", 0.7, 1003.0),
  ]
  goats = sample_of(homes, method: :jackknife).mean(row => row.goats)
  expect goats.standard_error.is_near(2.5 * F64(2.0 / 3.0).sqrt(), 1e-9)
}

test "the jackknife refuses a denominator that overflows when the rest is weighted up" {
  homes = [
    home("a1", 1.0, 1e300, 1e308),
    home("a2", 1.0, 2e300, 5e307),
    home("a3", 1.0, 9e300, 1e307),
  ]
  sample = sample_of(homes, method: :jackknife)
  expect sample.ratio(row => row.goats, row => row.people) fails :overflow
}

test "the jackknife adds up changes that are each too small to tell from rounding" {
  homes = List.filled_by(100, i => home("a{i}", 1.0, 1e15 + F64(i)))
  goats = sample_of(homes, method: :jackknife).mean(row => row.goats)
  expect goats.standard_error.is_near(2.901149, 1e-6)
}

test "the jackknife measures each change from the whole sample's mean, and not from its rounding" {
  homes = [home("a1", 1.0, 1e15), home("a2", 1.0, 1e15 + 5.0), home("a3", 1.0, 1e15 + 8.0)]
  goats = sample_of(homes, method: :jackknife).mean(row => row.goats)
  expect goats.standard_error.is_near(7.0 / 3.0, 1e-9)
}

// Homes with 1 to `count` goats, each in a village of its own.
fn simple_sample(count: Size, weight: F64 = 1.0) -> Sample<Home> {
  sample_of(List.filled_by(count, i => home("a{i}", weight, F64(count - i))))
}

test "a percentile is the least value with that much of the weight at or below it" {
  // The values 1 to 5 have 20, 10, 40, 10 and 20 percent of the weight.
  (percent, goats) =
    each((0.1, 1.0), (20.0, 1.0), (20.1, 2.0), (50.0, 3.0), (80.0, 4.0), (99.9, 5.0))
  expect sample_of(villages()).percentile(row => row.goats, percent).value == goats
}

test "rounding doesn't move a percentile that falls exactly on a value" {
  sample = simple_sample(1000, each(1.0, 0.1, 1.0 / 3.0))
  for rank in 1..1000 {
    expect sample.percentile(row => row.goats, F64(rank) / 10.0).value == F64(rank)
  }
}

test "a percentile's interval is that of its share, read back as values" {
  // The share's margin is 1.984217 * 0.0503, or 9.97 percent.
  median = simple_sample(100).percentile(row => row.goats, 50.0)
  expect (median.low, median.value, median.high) == (41.0, 50.0, 60.0)
  expect median.standard_error.is_near(9.5 / 1.984217, 1e-6)
}

test "a median that only just falls on the largest value isn't taken to be exact" {
  median = simple_sample(100).percentile(row => if row.goats > 49.0 { 1.0 } else { 0.0 }, 50.0)
  expect (median.low, median.value, median.high) == (0.0, 1.0, 1.0)
}

test "a percentile is refused when a mean would be, or when it's out of range" {
  sample = sample_of(villages())
  percent = each(0.0, 100.0, -1.0, F64.nan())
  expect sample.percentile(row => row.goats, percent) fails :bad_percent
  expect sample.subgroup(_ => false).percentile(row => row.goats, 50.0) fails :no_members

  village = sample.subgroup(row => row.village == "3")
  expect village.percentile(row => row.goats, 50.0) fails :members_in_one_cluster(_)
  median = (village.percentile(row => row.goats, 50.0).value) catch :members_in_one_cluster(value) {
    value
  }

  expect median == 3.0
}

fn is_worth(found: Estimate, records: F64) -> Bool {
  found.effective_size is some(size) and size.is_near(records, 1e-9)
}

test "a simple random sample is worth its own size, for every statistic and subgroup" {
  count = each(100, 37)
  group = simple_sample(100, 2.5).subgroup(row => row.goats <= F64(count))
  estimates = [
    group.total(row => row.goats),
    group.mean(row => row.goats),
    group.ratio(row => row.people, row => row.goats),
    group.percentile(row => row.goats, 25.0),
  ]

  for found in estimates {
    expect found.sample_size == count and is_worth(found, F64(count))
  }
}

test "villages whose homes are all alike are worth about one home each" {
  homes = List.filled_by(1000, i => home("a{i / 50}", 1.0, F64(i / 50)))
  expect is_worth(sample_of(homes).mean(row => row.goats), 19.0 * 1000.0 / 999.0)
}

test "there's no effective size without variation" {
  sample = sample_of(villages())
  expect sample.mean(_ => 1.0).effective_size is none
  expect sample.subgroup(row => row.goats == 5.0).total(row => row.goats).effective_size is none
}

test "a mean is refused if its weights times its values are too small for a float" {
  sample = simple_sample(100, each(1e-160, 1e-200))
  expect sample.mean(row => 1e-163 * (99.0 + row.goats)) fails :overflow
}

test "so is one where that's true of what the jackknife leaves" {
  (weight, unit) = each((5e-324, 1.0), (1e-160, 1e-163))
  homes = [home("a1", 1.0, 1.0), home("a2", weight, 1.3), home("a3", weight, 1.4)]
  expect sample_of(homes, method: :jackknife).mean(row => unit * row.goats) fails :overflow
}

test "a few values or weights that are too small for a float don't get the rest refused" {
  homes = villages() + [home("a1", 5e-324, 3.0), home("a2", 0.5, 5e-324, 0.0)]
  expect has_value_and_variance(sample_of(homes).total(row => row.goats), 30.0, 16.0)
  expect sample_of(homes).ratio(row => row.goats, row => row.people).value == 1.5
}

test "an effective size doesn't depend on how large the weights are beside the values" {
  expect is_worth(simple_sample(100, 1e200).mean(row => 1e-163 * row.goats), 100.0)
}

test "a large, well spread sample is reliable, and a small subgroup of it isn't" {
  sample = simple_sample(200)
  expect sample.total(row => row.goats).grade == :reliable
  expect sample.mean(row => row.goats).grade == :reliable
  expect sample.ratio(row => row.people, row => row.goats).grade == :reliable
  expect sample.percentile(row => row.goats, 50.0).grade == :reliable
  expect sample.subgroup(row => row.goats > 180.0).mean(row => row.goats).grade == :unreliable
}

test "a subgroup is graded by its own clusters and strata, however many the design has" {
  // There are 20 regions of two villages, and `people` numbers the villages.
  homes = List.filled_by(2000, i => Home {
    region: "{i / 100}",
    village: "{i / 50}",
    weight: 1.0,
    goats: F64(i % 7),
    people: F64(i / 50),
  })

  (count, grade) =
    each((4.0, Grade.unreliable), (5.0, :caution), (15.0, :caution), (16.0, :reliable))
  expect sample_of(homes).subgroup(row => row.people < count).mean(row => row.goats).grade == grade
}

test "a ratio is graded by the records that bear on it" {
  sample = simple_sample(1000)
  rare = sample.ratio(
    row => if row.goats > 997.0 { row.goats } else { 0.0 },
    row => if row.goats > 997.0 { 1.0 } else { 0.0 },
  )
  expect rare.sample_size == 3 and rare.grade == :unreliable
  expect sample.ratio(_ => 0.0, _ => 0.0) fails :zero_denominator
}

test "a precise count of the population is reliable" {
  homes = List.filled_by(1000, i => home("a{i % 70}", 1.0, 0.0))
  expect sample_of(homes).total(_ => 1.0).grade == :reliable
}

test "an interval that runs past the sampled values is unreliable" {
  sample = simple_sample(100)
  extreme = sample.percentile(row => row.goats + 1000.0, each(0.1, 2.0, 98.0, 99.9))
  expect extreme.concerns.has(:beyond_the_data) and extreme.grade == :unreliable

  usual = each(1.0, -1.0)
  nearly_all = sample.mean(row => if row.goats > 2.0 { usual } else { 0.0 })
  expect nearly_all.concerns == [:beyond_the_data]
}

test "a median among many ties calls for caution" {
  median = simple_sample(299).percentile(row => (row.goats / 100.0).floor(), 50.0)
  expect median.value == 1.0 and median.concerns == [:tied_values]
}

// Takes pairs of a count and an age. Each pupil is a cluster, with a weight of 1.
fn pupils(counts: [(Size, F64)], method: Method) -> Sample<(Int, F64)> {
  ages = counts.flat_map(((count, age)) => List.filled(count, age))
  Sample<(Int, F64)>.new(
    List.filled_by(ages.size, i => (i, ages[i])),
    row => Draw { cluster: "{row.0}", weight: 1.0 },
    method: method,
  )
}

fn summary(found: Estimate) -> Text {
  "{found.value} ({found.low} to {found.high}) {verdict(found)}"
}

test "a high percentile is reliable if it stops short of the largest value" {
  sample = pupils([(20, 9.0), (80, 10.0), (92, 11.0), (6, 12.0), (2, 13.0)], each(Method.all))
  age = sample.percentile(row => row.1, 95.0)
  expect age.standard_error.is_near(0.253555, 1e-6)
  expect summary(age) == "11 (11 to 12) reliable"
}

test "a low percentile is reliable if it stops short of the smallest value" {
  sample = pupils([(2, 7.0), (6, 8.0), (92, 9.0), (80, 10.0), (20, 11.0)], each(Method.all))
  expect summary(sample.percentile(row => row.1, 5.0)) == "9 (8 to 9) reliable"
}

test "ties just short of the largest value only call for caution" {
  sample = pupils([(20, 9.0), (80, 10.0), (98, 11.0), (2, 12.0)], each(Method.all))
  expect summary(sample.percentile(row => row.1, 95.0)) == "11 (11 to 11) caution tied_values"
}

test "a limit can fall on the smallest value without running past it" {
  sample = pupils([(89, 10.0), (10, 11.0), (1, 12.0)], each(Method.all))
  expect summary(sample.percentile(row => row.1, 95.0)) == "11 (10 to 11) reliable"
}

test "a subgroup's percentile runs past its own values, whatever others were sampled" {
  sample = pupils([(20, 9.0), (80, 10.0), (92, 11.0), (6, 12.0), (2, 13.0)], each(Method.all))
  age = sample.subgroup(row => row.1 < 13.0).percentile(row => row.1, 95.0)
  expect summary(age) == "11 (11 to 12) unreliable beyond_the_data"
}

test "a percentile that had to stop at either end of the values is unreliable" {
  sample = pupils(List.filled_by(100, i => (Size(1), F64(1001 + i))), each(Method.all))
  (percent, interval) =
    each((2.0, "1002 (1001 to 1005)"), (98.0, "1098 (1095 to 1100)"), (99.9, "1100 (1098 to 1100)"))
  expect summary(sample.percentile(row => row.1, percent))
    == "{interval} unreliable beyond_the_data"
}

test "a margin that only equals the percent doesn't run past the values, however it rounds" {
  // At 80%, t is 4/3 of the root of 2 and the share's error is 3/16 of it, so the margin is 50.
  homes = [home("a1", 0.0, 0.0), home("a2", 1.0, 2.0), home("b1", 3.0, 1.0), home("b2", 0.0, 0.0)]
  sample = sample_of(homes)
  sign = each(1.0, -1.0)
  expect not sample.percentile(row => sign * row.goats, 50.0, 0.8).concerns.has(:beyond_the_data)
  expect sample.percentile(row => sign * row.goats, 50.0, 0.800001).concerns.has(:beyond_the_data)
}

test "an interval that rounds to a single point isn't reliable, though it has a standard error" {
  sample = pupils(List.filled_by(100, i => (Size(1), F64(1001 + i))), each(Method.all))
  confidence = each(1e-17, 1e-15)
  mean = sample.mean(row => row.1, confidence)
  expect mean.standard_error.is_near(2.901149, 1e-6)
  expect summary(mean) == "1050.5 (1050.5 to 1050.5) caution tied_values"
  expect sample.total(row => row.1, confidence).concerns == [:tied_values]
  expect sample.ratio(row => row.1, _ => 2.0, confidence).concerns == [:tied_values]
  expect sample.percentile(row => row.1, 50.0, confidence).concerns == [:tied_values]
}

test "a large offset can round an interval to a point too" {
  sample = simple_sample(100)
  expect sample.mean(row => row.goats + 1e15, confidence: 0.01).concerns == [:tied_values]
  expect sample.mean(row => row.goats + 1e15, confidence: 0.1).grade == :reliable
}

// Takes how many of each village's homes have a goat. The rest have none.
fn goat_owners(
  owners: [Int],
  homes: Int,
  method: Method,
  weight: F64 = 1.0,
  counts: List<(Text, Int)> = [],
) -> Sample<Home> {
  rows = List.filled_by(
    homes * owners.size,
    i => home("a{i / homes}", weight, if i % homes < owners[i / homes] { 1.0 } else { 0.0 }),
  )
  sample_of(rows, :refuse, method, counts)
}

test "a total of nine records is unreliable, even if the rest are given as 0" {
  sample = goat_owners([1, 1, 1, 1, 1, 1, 1, 1, 1, 0], 30, each(Method.all))
  total = sample.total(row => row.goats)
  expect has_value_and_variance(total, 9.0, 1.0) and total.sample_size == 300
  expect total.concerns == [:few_records] and total.grade == :unreliable
  expect summary(total) == summary(sample.subgroup(row => row.goats > 0.0).total(row => row.goats))

  mean = sample.mean(row => row.goats)
  expect mean.value == 0.03 and mean.grade == :reliable
}

test "a total needs 30 values other than 0" {
  method = each(Method.all)
  short = goat_owners([3, 3, 3, 3, 3, 3, 3, 3, 3, 2], 30, method).total(row => row.goats)
  expect short.value == 29.0 and short.concerns == [:few_records]

  enough = goat_owners([3, 3, 3, 3, 3, 3, 3, 3, 2, 4], 30, method).total(row => row.goats)
  expect enough.value == 30.0 and enough.grade == :reliable
}

test "it needs them even if every village was sampled" {
  (owners, value, expected) = each(
    ([3, 3, 3, 3, 3, 3, 3, 3, 3, 2], 29.0, "unreliable few_records"),
    ([3, 3, 3, 3, 3, 3, 3, 3, 2, 4], 30.0, "caution tied_values"),
  )
  total = goat_owners(owners, 12, each(Method.all), counts: [("a", 10)]).total(row => row.goats)
  expect total.value == value and total.standard_error == 0.0 and total.sample_size == 120
  expect verdict(total) == expected
}

test "an error of exactly 15% or 30% gets the better grade, whatever the weights" {
  (method, weight) = (each(Method.all), each(1.0, 10.0))
  at_15 = goat_owners([1, 1, 3, 3, 4, 4, 4, 5, 5], 6, method, weight).mean(row => row.goats)
  expect has_value_and_variance(at_15, 5.0 / 9.0, 1.0 / 144.0) and at_15.grade == :reliable

  at_30 = goat_owners([0, 0, 1, 1, 1, 2, 2, 4, 4], 6, method, weight).mean(row => row.goats)
  expect has_value_and_variance(at_30, 5.0 / 18.0, 1.0 / 144.0)
  expect at_30.concerns == [:large_error, :small_effective_size]
}
