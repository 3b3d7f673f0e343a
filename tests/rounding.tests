// Checks that rounding neither makes up an error bar nor hides one. The samples are made of whole
// numbers, so the right answer is known, and are passed in units that floats can't hold exactly.

import random
import survey { Comparison, Draw, Estimate, Method, Problem, Sample, SingleCluster }
import ./helpers { Drawn, sample_of }

data Record { stratum: Int, cluster: Int, weight: Int, y: Int, x: Int }

Record is Drawn {
  fn draw(self) -> Draw {
    Draw { stratum: "{@stratum}", cluster: "{@cluster}", weight: 1.3 * F64(@weight) }
  }
}

fn ratio_in(sample: Sample<Record>) -> Estimate {
  sample.ratio(record => 0.7 * F64(record.y), record => 0.1 * F64(record.x))
}

// Returns the stratum of each of at most 40 clusters. The first is alone in its own.
fn strata(edit rng: random.Rng) -> List<Int> {
  List.filled_by(rng.between(5, 40), cluster => if cluster == 0 { 3 } else { rng.below(3) })
}

// Returns clusters whose totals all have the same ratio, though their records don't. Denominators
// have both signs, and may nearly cancel within each cluster, or else between them. What's left of
// them is on the side of `sign`.
fn clusters_alike(sign: Int, edit rng: random.Rng) -> List<Record> {
  ratio = rng.between(-9, 9)
  (within, between) = (Int(10).pow(rng.below(6)), rng.between(0, 1) * Int(10).pow(rng.below(4)))
  var records = List<Record>(), owed = 0
  for cluster, stratum in strata(edit rng) {
    // Each total is `sign` more than a multiple of the prime 41, so that no denominator comes to 0,
    // even in the jackknife.
    owed = if cluster % 2 == 0 { rng.between(-between, between) } else { -owed }
    total = 41 * owed + sign
    (weight, y, x) = (rng.between(1, 3), rng.between(-9, 9), rng.between(-within, within))
    first = Record { stratum, cluster, weight, y, x }
    records.push(first)
    records.push(Record {
      ..first,
      weight: 1,
      y: ratio * total - weight * y,
      x: total - weight * x,
    })
  }

  records
}

test "a ratio has an error bar just when its clusters differ" (seed: u64, method: Method) {
  var rng = random.new(seed), records = clusters_alike(each(1, -1), edit rng)
  single_cluster = each(SingleCluster.certainty, :center, :average)
  alike = ratio_in(sample_of(records, single_cluster, method))
  expect alike.standard_error == 0.0 and alike.effective_size is none
  expect alike.concerns.has(:no_variation)

  // One more in any cluster that has another to be compared with is a real difference.
  compared = records.filter(record => records.count(other => other.stratum == record.stratum) > 2)
  records.push(Record { ..compared[rng.below(compared.size)], weight: 1, y: 1, x: 0 })
  unlike = ratio_in(sample_of(records, single_cluster, method))
  expect unlike.standard_error > 0.0 and not unlike.concerns.has(:no_variation)
}

// Returns clusters of which a few outweigh the rest by up to 1e18, or have denominators that do.
fn lopsided_clusters(edit rng: random.Rng) -> List<Record> {
  var records = List<Record>()
  for cluster, stratum in strata(edit rng) {
    heavy = if rng.chance(0.1) { Int(10).pow(rng.below(19)) } else { 1 }
    large = if rng.chance(0.03) { Int(10).pow(rng.below(19)) } else { 1 }
    for _ in 0..rng.between(1, 3) {
      (weight, x) = (heavy * rng.between(1, 3), large * rng.between(1, 3))
      records.push(Record { stratum, cluster, weight, y: rng.between(1000, 1009), x })
    }
  }

  records
}

// The jackknife for a ratio, which sums the records again without each cluster. Every term is above
// 0, so plain sums lose nothing. A cluster that's alone is compared with the whole sample.
fn slow_error(records: [Record], x_of: fn(Record) -> F64) -> F64 {
  slow_deviations(records, x_of).sum(deviation => deviation.powi(2)).sqrt()
}

fn slow_deviations(records: [Record], x_of: fn(Record) -> F64) -> List<F64> {
  clusters = Set.of(records.map(record => (record.stratum, record.cluster))).keys()
  whole = reweighted(records, x_of, _ => 1.0)
  var deviations = List<F64>()
  for (stratum, cluster) in clusters {
    in_stratum = clusters.count(other => other.0 == stratum)
    is_alone = in_stratum == 1
    n = F64(if is_alone { clusters.size } else { in_stratum })
    replicate = reweighted(records, x_of, record => {
      if record.cluster == cluster { return 0.0 }
      if is_alone or record.stratum == stratum { n / (n - 1.0) } else { 1.0 }
    })

    deviations.push(((n - 1.0) / n).pow(if is_alone { 1.0 } else { 0.5 }) * (replicate - whole))
  }

  deviations
}

fn reweighted(records: [Record], x_of: fn(Record) -> F64, factor: fn(Record) -> F64) -> F64 {
  records.sum(record => factor(record) * F64(record.weight) * F64(record.y))
    / records.sum(record => factor(record) * F64(record.weight) * x_of(record))
}

fn has_error(found: Estimate, expected: F64) -> Bool {
  found.standard_error.is_near(expected, 1e-12 * (found.value + expected))
}

test "the jackknife is exact however unequal the clusters are" (seed: u64) {
  var rng = random.new(seed)
  records = lopsided_clusters(edit rng)
  sample = sample_of(records, :center, :jackknife)
  expect has_error(sample.mean(record => F64(record.y)), slow_error(records, _ => 1.0))
  expect has_error(
    sample.ratio(record => F64(record.y), record => F64(record.x)),
    slow_error(records, record => F64(record.x)),
  )

  // It mustn't take the rounding in a large cluster for variation, either.
  expect sample.mean(_ => 0.7).standard_error == 0.0
  expect sample.ratio(record => 0.7 * F64(record.x), record => F64(record.x)).standard_error == 0.0
}

// The values are still exact as floats, and so are their residuals, since each denominator is 1 or
// 2. But the estimate is rounded by about a hundredth.
test "adding a large number to a mean or a ratio doesn't change the jackknife's error" (seed: u64) {
  var rng = random.new(seed), records = List<Record>()
  for cluster, stratum in strata(edit rng) {
    (weight, x) = (rng.between(1, 3), Int(2).pow(rng.below(2)))
    records.push(Record { stratum, cluster, weight, y: 10 * cluster + rng.below(10), x })
  }

  sample = sample_of(records, :center, :jackknife)
  large = each(1e12, -1e13, 1e14)
  mean = sample.mean(record => F64(record.y) + large)
  expect (mean.standard_error / slow_error(records, _ => 1.0)).is_near(1.0, 1e-11)

  ratio = sample.ratio(record => F64(record.y) + large * F64(record.x), record => F64(record.x))
  expect (ratio.standard_error / slow_error(records, record => F64(record.x))).is_near(1.0, 1e-11)
}

// Compares a ratio with itself in other units, plus `gain`. Only what `extra_of` adds to the second
// side's numerators can make the clusters' effects differ.
fn against_itself(sample: Sample<Record>, gain: F64, extra_of: fn(Record) -> F64) -> Comparison {
  sample.compare_ratios(
    record => 0.7 * F64(record.y),
    record => 0.1 * F64(record.x),
    sample,
    record => 2.1 * F64(record.y) + 0.3 * gain * F64(record.x) + extra_of(record),
    record => 0.3 * F64(record.x),
  )
}

test "a difference has an error bar just when the clusters' effects differ" (
  seed: u64,
  method: Method,
) {
  var rng = random.new(seed), records = clusters_alike(each(1, -1), edit rng)

  // Each side gets an error of its own, and its numerators may cancel too.
  largest_change = Int(10).pow(rng.below(7))
  for at in 0..records.size / 4 {
    change = rng.between(-largest_change, largest_change)
    records[4 * at + 1].y += change
    records[4 * at + 3].y -= change
  }

  sample = sample_of(records, each(SingleCluster.certainty, :center, :average), method)
  alike = against_itself(sample, each(0.0, 0.1), _ => 0.0)
  expect alike.standard_error == 0.0 and alike.p_value is none
  expect alike.concerns.has(:no_variation)

  compared = records.filter(record => records.count(other => other.stratum == record.stratum) > 2)
  odd = compared[rng.below(compared.size)]
  unlike =
    against_itself(sample, 0.0, record => if record == odd { F64(largest_change) } else { 0.0 })
  expect unlike.standard_error > 0.0 and unlike.p_value is not none
}

test "unequal clusters give a constant difference no error, and the jackknife stays exact" (
  seed: u64,
) {
  var rng = random.new(seed)
  records = lopsided_clusters(edit rng)
  for method in Method.all {
    sample = sample_of(records, :center, method)
    expect against_itself(sample, 0.1, _ => 0.0).standard_error == 0.0
    expect sample.compare_means(
      record => F64(record.y) + 0.1,
      sample,
      record => F64(record.y),
    ).standard_error == 0.0
    expect sample.compare_totals(
      record => 0.1 * F64(record.y),
      sample,
      record => F64(record.y) / 10.0,
    ).standard_error == 0.0
  }

  sample = sample_of(records, :center, :jackknife)
  gap = sample.compare_ratios(
    record => F64(record.y),
    _ => 1.0,
    sample,
    record => F64(record.y),
    record => F64(record.x),
  )
  (first, second) =
    (slow_deviations(records, _ => 1.0), slow_deviations(records, record => F64(record.x)))
  expected = List.filled_by(first.size, at => (first[at] - second[at]).powi(2)).sum().sqrt()
  expect gap.standard_error.is_near(
    expected,
    1e-12 * (gap.first.value + gap.second.value + expected),
  )
}

fn one_each(ys: [Int], xs: [Int]) -> List<Record> {
  List.filled_by(ys.size, at => Record { stratum: 0, cluster: at, weight: 1, y: ys[at], x: xs[at] })
}

test "the jackknife's changes can cancel where the linearized effects don't" {
  // On both sides, dropping each cluster in turn moves the ratio by 1, 0 and -1, times the unit.
  (method, unit) = (each(Method.all), F64(each(1..30)) / 7.0)
  first = sample_of(one_each([1, 3, 5], [1, 1, 1]), :refuse, method)
  second = sample_of(one_each([2, 10, 8], [1, 2, 1]), :refuse, method)
  gap = first.compare_ratios(
    record => unit * F64(record.y),
    record => F64(record.x),
    second,
    record => unit * F64(record.y),
    record => F64(record.x),
  )
  expect (gap.standard_error == 0.0) == (method == :jackknife)
}

test "rounding that repeats in many clusters doesn't add up to an error bar" {
  records = List.filled_by(30_000, i => Record {
    stratum: 0,
    cluster: i / 2,
    weight: 1,
    y: [-9, -2, 7, 4][i % 4],
    x: 1,
  })

  sample = sample_of(records, :refuse, each(Method.all))
  for gain in [0.1, 0.2, 0.3, 0.7] {
    expect against_itself(sample, gain, _ => 0.0).standard_error == 0.0
  }
}

test "a large offset doesn't hide a difference's error, however small each cluster's effect is" {
  records = List.filled_by(1000, i => Record { stratum: 0, cluster: i, weight: 1, y: i, x: 1 })
  sample = sample_of(records, :refuse, each(Method.all))
  gap = sample.compare_means(
    record => 1e15 + F64(2 * record.y),
    sample,
    record => 1e15 + F64(record.y),
  )
  expect gap.standard_error.is_near(F64(1001.0 / 12.0).sqrt(), 1e-9)
}

// The denominators nearly cancel, either in the whole sample or once its last cluster is dropped.
test "two constant ratios differ with no error, though their denominators have both signs" {
  xs = List.filled_by(100, i => 100 * i - 4949) + [each(0, 1_000_000)]
  sample = sample_of(one_each(xs, xs), :refuse, each(Method.all))
  expect against_itself(sample, F64(each(1..10)) / 10.0, _ => 0.0).standard_error == 0.0
}

// These clusters differ, and are all that stratum 4 has. They add nothing to a ratio's two totals.
fn sampled_whole(edit rng: random.Rng) -> List<Record> {
  (y, x) = (rng.between(1, 9), 41 * rng.below(2))
  one = Record { stratum: 4, cluster: 100, weight: 1, y, x }
  [one, Record { ..one, cluster: 101, y: -y, x: -x }]
}

test "rounding makes no error bar beside a stratum that was sampled whole" (
  seed: u64,
  method: Method,
) {
  var rng = random.new(seed), records = clusters_alike(each(1, -1), edit rng)
  compared = records.filter(record => records.count(other => other.stratum == record.stratum) > 2)
  records += sampled_whole(edit rng)
  counts: List<(Text, Int)> = [("4", 2)]
  sample = sample_of(records, :certainty, method, counts)
  alike = ratio_in(sample)
  expect alike.standard_error == 0.0 and not alike.concerns.has(:no_variation)

  gap = against_itself(sample, 0.1, record => if record.stratum == 4 { F64(record.y) } else { 0.0 })
  expect gap.standard_error == 0.0 and gap.p_value is none

  // A real difference elsewhere still counts.
  records.push(Record { ..compared[rng.below(compared.size)], weight: 1, y: 1, x: 0 })
  expect ratio_in(sample_of(records, :certainty, method, counts)).standard_error > 0.0
}

test "nor does it for a total" {
  one = Record { stratum: 0, cluster: 0, weight: 1, y: 1, x: 1 }
  var rng = random.new(1)
  records =
    [one, Record { ..one, y: 2 }, Record { ..one, cluster: 1, y: 3 }] + sampled_whole(edit rng)
  sample = sample_of(records, :refuse, :linearization, [("4", 2)])
  unit = F64(each(1..30)) / 10.0
  expect sample.total(record => unit * F64(record.y)).standard_error == 0.0
}

test "an error that's only just more than rounding isn't lost when counts shrink it" {
  records = List.filled_by(100, i => Record { stratum: 0, cluster: i, weight: 1, y: i, x: 1 })
  sample = sample_of(records, :refuse, each(Method.all), [("0", 101)])
  mean = sample.mean(record => 1e15 + F64(record.y))
  expect mean.standard_error.is_near(F64(1.0 / 12.0).sqrt(), 1e-9)
}

test "the jackknife stays exact when any of its lopsided strata were sampled whole" (seed: u64) {
  var rng = random.new(seed)
  records = lopsided_clusters(edit rng)
  clusters = Set.of(records.map(record => (record.stratum, record.cluster))).keys()
  counts = Map
    .of(clusters, ((stratum, _)) => ("{stratum}", clusters.count(other => other.0 == stratum)))
    .filter((_, _) => rng.chance(0.5))
  sample = sample_of(records, :center, :jackknife, counts.map((stratum, count) => (stratum, count)))
  gap = sample.compare_ratios(
    record => F64(record.y),
    _ => 1.0,
    sample,
    record => F64(record.y),
    record => F64(record.x),
  )

  (first, second) =
    (slow_deviations(records, _ => 1.0), slow_deviations(records, record => F64(record.x)))
  others = List.filled_by(clusters.size, at => at).filter(at => not counts.has("{clusters[at].0}"))
  expect has_error(gap.first, others.sum(at => first[at].powi(2)).sqrt())
  expect has_error(gap.second, others.sum(at => second[at].powi(2)).sqrt())
  expected = others.sum(at => (first[at] - second[at]).powi(2)).sqrt()
  expect gap.standard_error.is_near(
    expected,
    1e-12 * (gap.first.value + gap.second.value + expected),
  )
}

// Dropping the first cluster makes the ratio 1e15 times as large, and rounds it by as much.
test "the jackknife's rounding in a stratum that was sampled whole hides no error elsewhere" {
  large = Record { stratum: 4, cluster: 100, weight: 1, y: 1, x: Int(10).pow(16) }
  records = one_each([1, 3, 8], [1, 1, 1]) + [large, Record { ..large, cluster: 101, x: 1 }]
  sample = sample_of(records, :refuse, :jackknife, [("4", 2)])
  gap = against_itself(sample, 0.0, record => 2.1 * F64(record.y))
  expect gap.first.standard_error > 0.0
  expect (gap.standard_error / gap.first.standard_error).is_near(1.0, 1e-12)
}

// The number that two sides may differ in.
type Field = value_of_total | value_of_mean | numerator | denominator

fn have_few_differences(field: Field, first: [F64], second: [F64]) -> Bool {
  sample = Sample<Int>.new(List.filled_by(first.size, row => row), row => Draw {
    cluster: "{row % 10}",
    weight: 1.0,
  })

  gap = match field {
    :value_of_total => sample.compare_totals(row => first[row], sample, row => second[row])
    :value_of_mean => sample.compare_means(row => first[row], sample, row => second[row])
    :numerator =>
      sample.compare_ratios(row => first[row], _ => 1.0, sample, row => second[row], _ => 1.0)
    :denominator =>
      sample.compare_ratios(_ => 1.0, row => first[row], sample, _ => 1.0, row => second[row])
  }

  gap.concerns.has(:few_differences)
}

// The changes and the noise each come as close to 1e-12 as floats can be trusted to.
test "only real changes tell two sides apart, whatever noise the other records have" (seed: u64) {
  var rng = random.new(seed)
  (records, clusters) = each((30, 5), (29, 5), (30, 4))
  unit = each(1.0, -1.0).ldexp(rng.between(-800, 800))
  before = List.filled_by(100, _ => unit * (0.5 + rng.float()).ldexp(rng.between(-20, 20)))
  var after = before.map(value => value * (1.0 + 0.999e-12 * (2.0 * rng.float() - 1.0)))
  for change in 0..records {
    row = 10 * (change / clusters) + change % clusters
    after[row] = before[row] * [1.0 + 1.001e-12, 1.0 - 1.001e-12, 2.0, 0.0][rng.below(4)]
  }

  for field in Field.all {
    expect have_few_differences(field, before, after) == (records < 30 or clusters < 5)
    expect have_few_differences(field, after, before) == (records < 30 or clusters < 5)
  }
}

test "two values are alike up to exactly 1e-12 of the larger, however large or small they are" {
  (one, other, are_alike) = each(
    (1e12, 1e12 - 1.0, true),
    (1e12 - 1.0, 1e12 - 2.0, false),
    (0.0, -0.0, true),
    (0.0, 5e-324, false),
    (3e-312, 3e-312 + 5e-324, false),
    (1.0, -1.0, false),
    (1e300, 1e300 + 1e287, true),
    (1e300, 2e300, false),
  )

  // These two decide it, since just 29 other records differ.
  first = [one] + List.filled(29, 1.0)
  second = [other] + List.filled(29, 2.0)
  for field in [Field.value_of_total, :value_of_mean, :numerator] {
    expect have_few_differences(field, first, second) == are_alike
    expect have_few_differences(field, second, first) == are_alike
  }
}

// `estimate` takes how much to add to the estimate, which mustn't change its error. That's used to
// put the error on each limit, and then just inside and just outside the allowance.
fn check_limits(estimate: fn(F64) -> Estimate fails Problem) {
  plain = estimate(0.0)
  for (share, expected) in [
    (0.15, ""),
    (0.15 * (1.0 + 0.9e-12), ""),
    (0.15 * (1.0 + 1.1e-12), "large_error"),
    (0.3, "large_error"),
    (0.3 * (1.0 + 0.9e-12), "large_error"),
    (0.3 * (1.0 + 1.1e-12), "very_large_error"),
  ] {
    for sign in [1.0, -1.0] {
      found = estimate(sign * plain.standard_error / share - plain.value)
      names = found.concerns.map(concern => concern.name)
      expect names.filter(name => name.ends_with("large_error")).join(" ") == expected
    }
  }
}

test "an error within 1e-12 of a limit isn't above it, for any estimate in any units" (
  seed: u64,
  method: Method,
) {
  var rng = random.new(seed)
  (weight, unit) = (0.1 + 100.0 * rng.float(), (0.5 + rng.float()).ldexp(rng.between(-500, 500)))
  values = List.filled_by(60, _ => unit * rng.normal())
  sample = Sample<Int>.new(
    List.filled_by(values.size, row => row),
    row => Draw { cluster: "{row % 12}", weight },
    method: method,
    counts: Map.of_pairs([("", each(24, 1000))]),
  )

  check_limits(shift => sample.total(row => values[row] + shift / (60.0 * weight)))
  check_limits(shift => sample.mean(row => values[row] + shift))
  check_limits(
    shift => sample.ratio(row => values[row] + shift * F64(1 + row % 5), row => F64(1 + row % 5))
  )
  check_limits(shift => sample.percentile(row => values[row] + shift, 50.0))
}
