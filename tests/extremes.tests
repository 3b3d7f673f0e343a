// Gives the package floats of every size, where the model's plain arithmetic can't follow.

import random
import survey { Comparison, Concern, Draw, Estimate, Grade, Method, Problem, Sample, SingleCluster }
import ./helpers { Drawn, sample_of }

type Small = Int where 0 <= it <= 5
type Fraction = F64 where 0.0 < it < 1.0

data Record { is_urban: Bool, cluster: Small, weight: F64, y: F64, x: F64 }

Record is Drawn {
  fn draw(self) -> Draw {
    Draw { stratum: "{@is_urban}", cluster: "{@cluster}", weight: @weight.abs() }
  }
}

// Any refusal will do, but no number that comes back may be infinite or out of order.
fn check(estimate: fn() -> Estimate fails Problem) {
  found = estimate() catch problem {
    if problem is :members_in_one_cluster(value) { expect value.is_finite() }
    return
  }

  expect [found.low, found.high, found.standard_error, found.effective_size else 0.0].all(
    number => number.is_finite()
  )
  expect found.low <= found.value <= found.high
}

test "no floats cause a panic, or an answer that isn't finite" (
  records: List<Record>,
  single_cluster: SingleCluster,
  method: Method,
  confidence: Fraction,
  share: Fraction,
) {
  is_stratified = each(false, true)
  sample = Sample<Record>.new(
    records,
    record => Draw {
      stratum: "{is_stratified and record.is_urban}",
      cluster: "{record.cluster}",
      weight: record.weight.abs(),
    },
    single_cluster,
    method,
  ) catch _ {
    return
  }

  for group in [sample, sample.subgroup(record => record.y.is_finite() and record.x.is_finite())] {
    for (level, percent) in [(0.95, 50.0), (confidence, 100.0 * share)] {
      check(() => group.total(record => record.y, level))
      check(() => group.mean(record => record.y, level))
      check(() => group.ratio(record => record.y, record => record.x, level))
      check(() => group.percentile(record => record.y, percent, level))
    }
  }
}

// The powers of two that weights, values and denominators are given in. Whole numbers below 256 are
// exact in any of them.
data Units { weight: Int, y: Int, x: Int }

// Estimates the same thing in plain units and in others, where its size is 2 to the `power` times
// as much. It may only be refused if one of the `powers` that it's made from is near a float's
// limit.
fn check_units(
  units: Units,
  power: Int,
  powers: [Int],
  estimate: fn(Units) -> Estimate fails Problem,
) {
  plain = estimate(Units { weight: 0, y: 0, x: 0 })
  found = estimate(units) catch :overflow {
    expect powers.any(other => other.abs() > 1000)
    return
  }

  for (number, expected) in [
    (found.value, plain.value),
    (found.standard_error, plain.standard_error),
    (found.low, plain.low),
    (found.high, plain.high),
  ] {
    expect number.ldexp(-power).is_near(expected, 1e-12 * plain.value)
  }

  expect found.effective_size is some(size)
    and plain.effective_size is some(expected)
    and size.is_near(expected, 1e-9 * expected)
  expect found.concerns == plain.concerns
}

test "other units give the same estimate, unless they take it to the limits of a float" (
  seed: u64,
  method: Method,
) {
  var rng = random.new(seed)
  records = whole_numbers(edit rng)
  units = Units { weight: any_power(edit rng), y: any_power(edit rng), x: any_power(edit rng) }
  Units { weight, y, x } = units
  check_units(
    units,
    weight + y,
    [weight, y, weight + y],
    given => group_in(records, given, method).total(record => record.y),
  )
  check_units(
    units,
    y,
    [weight, y, weight + y],
    given => group_in(records, given, method).mean(record => record.y),
  )
  check_units(
    units,
    y - x,
    [weight, y, x, weight + y, weight + x, y - x],
    given => group_in(records, given, method).ratio(record => record.y, record => record.x),
  )
  for percent in [5.1, 50.1, 95.1] {
    check_units(
      units,
      y,
      [weight, y],
      given => group_in(records, given, method).percentile(record => record.y, percent),
    )
  }
}

// With so few clusters, weighting up the rest can overflow a total that only just fits.
test "a ratio whose totals only just fit in a float is right, or else refused" (
  seed: u64,
  method: Method,
) {
  var rng = random.new(seed)
  records = List.filled_by(rng.between(3, 4), cluster => Record {
    is_urban: true,
    cluster,
    weight: F64(rng.between(1, 9)),
    y: F64(64 * cluster + rng.between(1, 63)),
    x: F64(rng.between(1, 255)),
  })

  y = largest_power(records.sum(record => record.weight * record.y)) - each(0, 1, 30)
  x = largest_power(records.sum(record => record.weight * record.x)) - each(0, 1, 30)
  check_units(
    Units { weight: 0, y, x },
    y - x,
    [y, x],
    given => group_in(records, given, method).ratio(record => record.y, record => record.x),
  )
}

// Returns the largest unit that this total fits in.
fn largest_power(total: F64) -> Int { 1024 - total.frexp().1 }

// Half of these are near a limit, either alone or as one of a pair.
fn any_power(edit rng: random.Rng) -> Int {
  match rng.below(6) {
    0 => rng.between(-1074, -1000)
    1 => rng.between(-540, -500)
    2 => rng.between(1000, 1015)
    else => rng.between(-1000, 1000)
  }
}

// A subgroup, so that the weight of the others matters too.
fn group_in(records: [Record], units: Units, method: Method) -> Sample<Record> {
  sample = Sample<Record>.new(
    records.map(record => Record {
      ..record,
      y: record.y.ldexp(units.y),
      x: record.x.ldexp(units.x),
    }),
    record => Draw {
      stratum: "{record.is_urban}",
      cluster: "{record.cluster}",
      weight: record.weight.ldexp(units.weight),
    },
    method: method,
  )

  sample.subgroup(record => record.is_urban or record.cluster > 0)
}

type Kind = total | mean | ratio

fn alone(kind: Kind, group: Sample<Record>, confidence: F64) -> Estimate fails Problem {
  match kind {
    :total => group.total(record => record.y, confidence)
    :mean => group.mean(record => record.y, confidence)
    :ratio => group.ratio(record => record.y, record => record.x, confidence)
  }
}

fn between(
  kind: Kind,
  first: Sample<Record>,
  second: Sample<Record>,
  confidence: F64 = 0.95,
) -> Comparison fails Problem {
  match kind {
    :total => first.compare_totals(record => record.y, second, record => record.y, confidence)
    :mean => first.compare_means(record => record.y, second, record => record.y, confidence)
    :ratio => first.compare_ratios(
      record => record.y,
      record => record.x,
      second,
      record => record.y,
      record => record.x,
      confidence,
    )
  }
}

// If both sides can be estimated, a comparison may only be refused as an overflow.
fn check_both_ways(kind: Kind, first: Sample<Record>, second: Sample<Record>, confidence: F64) {
  sides = (alone(kind, first, confidence), alone(kind, second, confidence)) catch reason {
    expect between(kind, first, second, confidence) fails problem and problem == reason
    return
  }

  found = between(kind, first, second, confidence) catch problem {
    expect problem == :overflow
    expect between(kind, second, first, confidence) fails :overflow
    return
  }

  expect (found.first, found.second) == sides
  expect [found.low, found.high, found.standard_error].all(number => number.is_finite())
  expect found.low <= found.difference <= found.high
  expect (found.p_value is some(p) and 0.0 <= p <= 1.0) == (found.standard_error > 0.0)

  swapped = between(kind, second, first, confidence)
  expect (swapped.difference, swapped.low, swapped.high)
    == (-found.difference, -found.high, -found.low)
  expect (swapped.standard_error, swapped.p_value) == (found.standard_error, found.p_value)
  expect (swapped.grade, swapped.concerns) == (found.grade, found.concerns)
}

test "whatever the floats, swapping the sides of a comparison only mirrors it" (
  records: List<Record>,
  single_cluster: SingleCluster,
  method: Method,
  confidence: Fraction,
) {
  first = sample_of(records, single_cluster, method) catch _ { return }
  flipped = sample_of(
    records.map(record => Record { ..record, y: record.x, x: record.y }),
    single_cluster,
    method,
  )
  usable = first.subgroup(record => record.y.is_finite() and record.x.is_finite())
  for kind in Kind.all {
    check_both_ways(kind, first, flipped, 0.95)
    check_both_ways(
      kind,
      usable,
      flipped.subgroup(record => record.y.is_finite() and record.x > 0.0),
      confidence,
    )
  }
}

fn whole_numbers(edit rng: random.Rng) -> List<Record> {
  List.filled_by(40, i => Record {
    is_urban: i < 20,
    cluster: i % 4,
    weight: F64(rng.between(1, 9)),
    y: F64(rng.between(1, 255)),
    x: F64(rng.between(1, 9)),
  })
}

test "other units give the same comparison, unless they take it to the limits of a float" (
  seed: u64,
  method: Method,
  kind: Kind,
) {
  var rng = random.new(seed)
  before = whole_numbers(edit rng)
  after = before.map(record => Record { ..record, y: F64(rng.between(1, 255)), x: 10.0 - record.x })
  units = Units { weight: any_power(edit rng), y: any_power(edit rng), x: any_power(edit rng) }
  (first, second) = (group_in(before, units, method), group_in(after, units, method))
  check_both_ways(kind, first, second, 0.95)

  Units { weight, y, x } = units
  (power, powers) = match kind {
    :total => (weight + y, [weight, y, weight + y][..])
    :mean => (y, [weight, y, weight + y][..])
    :ratio => (y - x, [weight, y, x, weight + y, weight + x, y - x][..])
  }

  found = between(kind, first, second) catch :overflow {
    expect powers.any(other => other.abs() > 1000)
    return
  }

  ones = Units { weight: 0, y: 0, x: 0 }
  plain = between(kind, group_in(before, ones, method), group_in(after, ones, method))
  for (number, expected) in [
    (found.difference, plain.difference),
    (found.standard_error, plain.standard_error),
    (found.low, plain.low),
    (found.high, plain.high),
  ] {
    expect number.ldexp(-power).is_near(expected, 1e-12 * plain.first.value)
  }

  expect found.p_value is some(p)
    and plain.p_value is some(expected)
    and p.is_near(expected, 1e-9 * expected)
  expect found.concerns == plain.concerns
}

// The last count is so large that it only changes the rounding.
type Coverage = uncounted | whole | all_but_one | next_to_none

fn counts_for(records: [Record], urban: Coverage, rural: Coverage) -> List<(Text, Int)> {
  var counts = List<(Text, Int)>()
  for is_urban, members in records.group_by(record => record.is_urban) {
    sampled = Set.of(members.map(record => record.cluster)).size
    match if is_urban { urban } else { rural } {
      :uncounted => {}
      :whole => counts.push(("{is_urban}", sampled))
      :all_but_one => counts.push(("{is_urban}", sampled + 1))
      :next_to_none => counts.push(("{is_urban}", Int.max_value()))
    }
  }

  counts
}

data Verdict { grade: Grade, concerns: List<Concern>, is_point: Bool }

fn Verdict.about_the_sample(self) -> List<Concern> {
  @concerns.filter(
    concern => concern is not :large_error | :very_large_error | :small_effective_size
      | :beyond_the_data | :dominant_strata
  )
}

// Counts may only add a concern, or lower a grade, to keep a point from being called reliable, or
// by leaving the error to a few strata. The model checks when they do that.
fn Verdict.check_against(self, plain: Verdict) {
  if @is_point and plain.about_the_sample().is_empty() and @concerns == [:tied_values] { return }
  expect @about_the_sample() == plain.about_the_sample()
  expect Int(@grade) <= Int(plain.grade) or @concerns.has(:dominant_strata)
  expect not (@is_point and @grade == :reliable)
}

// Counts can shrink an error to about 1e-16 of its values. That can only take its effective size
// past a float's limit if the weights are nearly that far apart.
fn are_far_apart(records: [Record]) -> Bool {
  weights = records.map(record => record.weight.abs()).filter(weight => weight > 0.0)
  weights.any(heavy => weights.any(light => heavy / light > 1e260))
}

fn check_counts(
  records: [Record],
  counted: Sample<Record>,
  plain: Sample<Record>,
  ask: fn(Sample<Record>) -> Estimate fails Problem,
) {
  before = ask(plain) catch reason {
    if reason != :overflow { expect ask(counted) fails problem and problem == reason }
    return
  }

  after = ask(counted) catch :overflow {
    expect are_far_apart(records) or records.any(record => 0.0 < record.y.abs() < 1e-270)
    return
  }

  expect (after.value, after.sample_size, after.degrees_of_freedom)
    == (before.value, before.sample_size, before.degrees_of_freedom)
  expect after.standard_error <= before.standard_error
  expect before.low <= after.low and after.high <= before.high
  Verdict {
    grade: after.grade,
    concerns: after.concerns,
    is_point: after.low == after.high,
  }.check_against(Verdict { grade: before.grade, concerns: before.concerns, is_point: false })
}

fn check_counts_between(
  records: [Record],
  kind: Kind,
  counted: Sample<Record>,
  plain: Sample<Record>,
  confidence: F64,
) {
  others = counted.subgroup(record => record.x > 3.0)
  check_both_ways(kind, counted, others, confidence)

  before = between(kind, plain, plain.subgroup(record => record.x > 3.0), confidence) catch _ {
    return
  }

  after = between(kind, counted, others, confidence) catch :overflow {
    expect are_far_apart(records)
      or max(before.first.value.abs(), before.second.value.abs()) < 1e-280
    return
  }

  expect (after.difference, after.degrees_of_freedom)
    == (before.difference, before.degrees_of_freedom)
  expect after.standard_error <= before.standard_error
  Verdict {
    grade: after.grade,
    concerns: after.concerns,
    is_point: after.low == after.high,
  }.check_against(Verdict { grade: before.grade, concerns: before.concerns, is_point: false })
}

data Choices { single_cluster: SingleCluster, method: Method, urban: Coverage, rural: Coverage }

fn Choices.check(self, records: [Record], confidence: F64, percent: F64) {
  plain = sample_of(records, @single_cluster, @method) catch _ { return }
  counted = sample_of(records, @single_cluster, @method, counts_for(records, @urban, @rural))
  check_counts(
    records,
    counted,
    plain,
    group => group.percentile(record => record.y, percent, confidence),
  )
  for kind in Kind.all {
    check_counts(records, counted, plain, group => alone(kind, group, confidence))
    check_counts_between(records, kind, counted, plain, confidence)
  }
}

test "whatever the floats, counts only narrow an error bar" (
  records: List<Record>,
  choices: Choices,
  confidence: Fraction,
  share: Fraction,
) {
  finite =
    records.filter(record => [record.weight, record.y, record.x].all(number => number.is_finite()))
  for given in [records, finite] {
    choices.check(given, 0.95, 50.0)
    choices.check(given, confidence, 100.0 * share)
  }
}

// These have enough records and clusters to be reliable, and their values may have many ties.
test "counts only lower a grade where they leave dominant strata, or an interval of no width" (
  seed: u64,
  choices: Choices,
) {
  var rng = random.new(seed)
  (level, range) = (rng.between(-20, 100), rng.between(1, 60))
  records = List.filled_by(120, i => Record {
    is_urban: i < 60,
    cluster: i % 6,
    weight: F64(rng.between(1, 9)),
    y: F64(level + rng.between(0, range)),
    x: F64(rng.between(1, 9)),
  })

  choices.check(records, each(0.95, 1e-15), F64(rng.between(1, 99)))
}

test "an effective size that counts take past a float's limit is refused" {
  heavy = Record { is_urban: true, cluster: 0, weight: 3e242, y: 0.0, x: 0.0 }
  light = Record { is_urban: false, cluster: 0, weight: 3.1e-66, y: 1.7e66, x: 0.0 }
  records =
    [heavy, light].flat_map(record => [record, Record { ..record, cluster: 1, weight: 0.0 }])
  expect sample_of(records, :refuse, :jackknife).mean(record => record.y) succeeds

  counted = sample_of(records, :refuse, :jackknife, counts_for(records, :whole, :uncounted))
  expect counted.mean(record => record.y) fails :overflow
}
