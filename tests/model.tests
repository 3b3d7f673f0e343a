// Checks the package against the textbook's formulas, written the slow way. The jackknife here
// really does reweight every record and estimate again.

import math { pi }
import random
import survey { Comparison, Concern, Draw, Estimate, Method, Problem, Sample, SingleCluster }

type Small = Int where 0 <= it <= 3

data Record { stratum: Small, cluster: Small, weight: Small, y: i8, x: Small, is_member: Bool }

// A ratio's denominator is x plus a shift.
type Question = total | mean | ratio(shift: Int) | share_below(F64) | share_above(F64)

data Model {
  records: List<Record>,
  single_cluster: SingleCluster,
  method: Method,
  // For each stratum that has a count, how far that's above its sampled clusters.
  unsampled: Map<Small, Small> = Map(),
}

fn Model.without_counts(self) -> Model { Model { ..self, unsampled: Map() } }

// Returns the model as it is, and with counts for most of its strata.
fn Model.and_with_counts(self, edit rng: random.Rng) -> List<Model> {
  var counted = self
  for stratum in @strata() {
    if rng.chance(0.8) { counted.unsampled[stratum] = rng.below(4) }
  }

  [self, counted]
}

// Returns the record's numerator and denominator, which are 0 outside the subgroup.
fn Record.answer(self, question: Question) -> (F64, F64) {
  if not @is_member { return (0.0, 0.0) }
  y = F64(@y)
  match question {
    :total | :mean => (y, 1.0)
    :ratio(shift) => (y, F64(@x + shift))
    :share_below(limit) => (if y < limit { 1.0 } else { 0.0 }, 1.0)
    :share_above(limit) => (if y > limit { 1.0 } else { 0.0 }, 1.0)
  }
}

fn Model.strata(self) -> List<Small> { Set.of(@records.map(record => record.stratum)).keys() }

fn Model.clusters_in(self, stratum: Int) -> List<Small> {
  Set.of(@records.filter(record => record.stratum == stratum).map(record => record.cluster)).keys()
}

fn Model.cluster_count(self) -> Int { @strata().sum(stratum => @clusters_in(stratum).size) }

fn Model.count_of(self, stratum: Small) -> Int? {
  @clusters_in(stratum).size + (try @unsampled.get(stratum))
}

fn Model.reweighted(self, question: Question, factor: fn(Record) -> F64) -> F64 {
  top = @records.sum(record => factor(record) * F64(record.weight) * record.answer(question).0)
  bottom = @records.sum(record => factor(record) * F64(record.weight) * record.answer(question).1)
  if question is :total { top } else { top / bottom }
}

fn Model.value(self, question: Question) -> F64 { @reweighted(question, _ => 1.0) }

// Returns each record's first-order effect on the estimate, for each unit of its weight.
fn Model.linearized(self, question: Question) -> List<(Record, F64)> {
  value = @value(question)
  bottom = @records.sum(record => F64(record.weight) * record.answer(question).1)
  @records.map(record => {
    (y, x) = record.answer(question)
    (record, if question is :total { y } else { (y - value * x) / bottom })
  })
}

// Adds up the linearized values of the chosen records.
fn Model.score(self, question: Question, is_chosen: fn(Record) -> Bool) -> F64 {
  @linearized(question)
    .sum(((record, z)) => if is_chosen(record) { F64(record.weight) * z } else { 0.0 })
}

// Returns one cluster's effect on the estimate, whose square is its part of the variance.
fn Model.effect(self, question: Question, stratum: Int, cluster: Int) -> F64 {
  is_alone = @clusters_in(stratum).size == 1
  if is_alone and @single_cluster != :center { return 0.0 }

  // A cluster that's alone is compared with the whole sample.
  n = F64(if is_alone { @cluster_count() } else { @clusters_in(stratum).size })
  factor = if is_alone { 1.0 } else { n / (n - 1.0) }
  if @method == :linearization {
    own = @score(question, record => record.stratum == stratum and record.cluster == cluster)
    pool = @score(question, record => is_alone or record.stratum == stratum)
    return factor.sqrt() * (own - pool / n)
  }

  replicate = @reweighted(question, record => {
    if record.stratum == stratum and record.cluster == cluster { return 0.0 }
    if is_alone or record.stratum == stratum { n / (n - 1.0) } else { 1.0 }
  })

  factor.sqrt() * (n - 1.0) / n * (replicate - @value(question))
}

fn Model.standard_error(self, question: Question) -> F64 {
  @error_from((stratum, cluster) => @effect(question, stratum, cluster))
}

fn Model.error_from(self, effect: fn(Int, Int) -> F64) -> F64 {
  strata = @strata()
  parts =
    strata.map(stratum => @clusters_in(stratum).sum(cluster => effect(stratum, cluster).powi(2)))
  average = parts.sum() / F64(strata.count(stratum => @clusters_in(stratum).size > 1))
  var variance = 0.0
  for at, stratum in strata {
    sampled = @clusters_in(stratum).size
    part = if sampled == 1 and @single_cluster == :average { average } else { parts[at] }
    variance += part * (@count_of(stratum).map(count => 1.0 - F64(sampled) / F64(count)) else 1.0)
  }

  variance.sqrt()
}

fn Model.members(self) -> List<Record> {
  @records.filter(record => record.is_member and record.weight > 0)
}

fn Model.member_clusters(self) -> Int {
  Set.of(@members().map(record => (record.stratum, record.cluster))).size
}

fn Model.values(self) -> List<F64> { @members().map(record => F64(record.y)).sorted() }

// Divides the number of members by the design effect. That compares the variance with a simple
// random sample's, which draws from the whole population until it can expect as many members.
fn Model.effective_size(self, question: Question) -> F64? {
  members = @members()
  error = @standard_error(question)
  if error < 1e-9 or members.size < 2 { return none }

  population = F64(@records.sum(record => record.weight))
  draws = F64(members.size) * population / F64(members.sum(record => record.weight))
  average = @score(question, _ => true) / population
  squares = @linearized(question).sum(((record, z)) => F64(record.weight) * (z - average).powi(2))
  simple_variance = population * squares / (draws - 1.0)
  F64(members.size) * simple_variance / error.powi(2)
}

fn Model.quantile(self, share: F64) -> F64 {
  values = @values()
  values.first_where(value => 1.0 - @value(:share_above(value)) >= share - 1e-12)
    else values[values.size - 1]
}

fn Model.sample(self) -> Sample<Record> {
  counts = @strata().filter_map(stratum => @count_of(stratum).map(count => ("{stratum}", count)))
  Sample<Record>.new(
    @records,
    record => Draw {
      stratum: "{record.stratum}",
      cluster: "{record.cluster}",
      weight: F64(record.weight),
    },
    @single_cluster,
    @method,
    Map.of_pairs(counts),
  )
}

fn Model.check_sizes(self, effective_size: F64?, found: Estimate) {
  expect found.degrees_of_freedom == @cluster_count() - @strata().size
  expect found.sample_size == @members().size
  match effective_size {
    some(expected) => {
      expect found.effective_size is some(size) and size.is_near(expected, 1e-9 * (1.0 + expected))
    }
    none => { expect found.effective_size is none }
  }
}

// Adds up each cluster's size in whole numbers, so a half is exact.
fn Model.sizes_in(self, stratum: Int, question: Question) -> List<Int> {
  if @single_cluster == :certainty and @clusters_in(stratum).size == 1 { return [] }
  var sizes = Map<Int, Int>()
  for record in @members().filter(record => record.stratum == stratum) {
    sizes.get_or_insert(record.cluster, 0) += record.weight * match question {
      :total => Int(record.y).abs()
      :ratio(shift) => (record.x + shift).abs()
      :mean | :share_below(_) | :share_above(_) => 1
    }
  }

  sizes.values()
}

fn Model.count_by_weight(self, question: Question) -> Int? {
  sizes = @strata().flat_map(stratum => @sizes_in(stratum, question))
  (sum, squares) = (sizes.sum(), sizes.sum(size => size * size))
  if sum == 0 { none } else { sum.mul_div(sum, squares, :half_up) }
}

// Every count divides 420, and every freedom divides 6, so this is exact too.
fn Model.freedom_by_weight(self, question: Question) -> i128? {
  var loads = List<(i128, Int)>(), lone: i128 = 0
  for stratum in @strata() {
    (sizes, sampled) = (@sizes_in(stratum, question), @clusters_in(stratum).size)
    factor = @count_of(stratum).map(count => 420 - 420 * sampled / count) else 420
    load = i128(factor * sizes.sum(size => size * size))
    if sampled == 1 and @single_cluster == :average {
      lone += load
    } else {
      loads.push((load, max(sizes.count(size => size > 0) - 1, 1)))
    }
  }

  loads.push((lone, 1))
  sum = loads.sum(((load, _)) => load)
  squares = loads.sum(((load, freedom)) => load * load * (6 / freedom))
  if sum == 0 { none } else { (12 * sum * sum + squares) / (2 * squares) }
}

fn is_above(error: F64, limit: F64) -> Bool { error - limit > 1e-12 * limit }

// Applies the README's table of concerns. It reads the package's own numbers, once they've been
// checked, so that a number on a threshold can't round one way there and the other way here.
// `varies` and `is_tied` are about the estimate without counts.
fn Model.check_grade(
  self,
  found: Estimate,
  question: Question,
  varies: Bool,
  is_tied: Bool,
  is_beyond: Bool,
) {
  members = @members()
  clusters = @member_clusters()
  strata = Set.of(members.map(record => record.stratum)).size
  by_weight = @count_by_weight(question)
  is_total = question is :total
  (error, magnitude) = (found.standard_error, found.value.abs())

  serious: List<(Concern, Bool)> = [
    (:few_records, members.count(record => not is_total or record.y != 0) < 30),
    (:few_clusters, clusters < 5),
    (:dominant_clusters, by_weight is some(count) and count < 5 and clusters >= 5),
    (
      :dominant_strata,
      @freedom_by_weight(question) is some(freedom)
        and freedom < 4
        and 2 * freedom < clusters - strata,
    ),
    (:no_variation, not varies),
    (:beyond_the_data, is_beyond),
    (:very_large_error, is_above(error, 0.3 * magnitude)),
  ]

  var mild: List<(Concern, Bool)> = [
    (:large_error, is_above(error, 0.15 * magnitude) and not is_above(error, 0.3 * magnitude)),
    (:small_effective_size, not is_total and found.effective_size is some(size) and size < 29.5),
    (:few_comparisons, clusters - strata < 8),
    (:uneven_clusters, by_weight is some(count) and 5 <= count <= 8 and clusters - strata >= 8),
    (:tied_values, varies and is_tied),
  ]

  if found.low == found.high and not (serious + mild).any(row => row.1) {
    mild.push((:tied_values, true))
  }

  expect found.concerns == (serious + mild).filter(row => row.1).map(row => row.0)
  expect found.grade
    == if serious.any(row => row.1) {
      :unreliable
    } else if mild.any(row => row.1) {
      :caution
    } else {
      :reliable
    }
}

// Checks every field of a total, a mean or a ratio.
fn Model.check_estimate(self, question: Question, critical: F64, found: Estimate) {
  value = @value(question)
  error = @standard_error(question)
  expect found.value.is_near(value, 1e-9)
  expect found.standard_error.is_near(error, 1e-9)
  expect found.low.is_near(value - critical * error, 1e-9 * (1.0 + error))
  expect found.high.is_near(value + critical * error, 1e-9 * (1.0 + error))
  @check_sizes(@effective_size(question), found)

  values = @values()
  varies = @without_counts().standard_error(question) >= 1e-9
  is_beyond = question is :mean
    and error >= 1e-9
    and (found.low < values[0] or found.high > values[values.size - 1])
  @check_grade(found, question, varies, false, is_beyond)
}

// Student's t for 1 to 12 degrees of freedom, from mpmath.
const t_at_95 = [
  12.706204736174705, 4.302652729749464, 3.1824463052837095, 2.7764451051977943, 2.5705818356363155,
  2.44691185114497, 2.3646242515927853, 2.3060041352041667, 2.2621571627982053, 2.228138851986275,
  2.2009851600916397, 2.178812829667229,
]

const t_at_80 = [
  3.0776835371752536, 1.8856180831641267, 1.6377443536962102, 1.5332062740589438, 1.475884048824481,
  1.4397557472651483, 1.4149239276505086, 1.3968153097438647, 1.3830287383966322,
  1.3721836411103356, 1.3634303180205407, 1.3562173340232053,
]

// Returns each confidence level that's tried, with its critical value.
fn Model.levels(self) -> List<(F64, F64)> {
  index = @cluster_count() - @strata().size - 1
  [(0.95, t_at_95[index]), (0.8, t_at_80[index])]
}

// Whether one share is more than another, and not just by rounding.
fn exceeds(share: F64, other: F64) -> Bool { share > other + 1e-12 }

fn Model.check_percentile(self, share: F64, critical: F64, found: Estimate) {
  value = @quantile(share)
  lower_margin = critical * @standard_error(:share_below(value))
  upper_margin = critical * @standard_error(:share_above(value))
  expect found.value == value
  expect found.low == @quantile(share - lower_margin)
  expect found.high == @quantile(share + upper_margin)
  expect found.standard_error.is_near((found.high - found.low) / (2.0 * critical), 1e-9)

  shares = [Question.share_below(value), :share_above(value)]
  @check_sizes(shares.filter_map(question => @effective_size(question)).min(), found)

  values = @values()
  (smallest, largest) = (values[0], values[values.size - 1])
  is_beyond = found.concerns.has(:beyond_the_data)

  // Whatever the rule is, it mustn't give a false reason, or pass an interval that was cut short.
  if smallest < found.low and found.high < largest { expect not is_beyond }
  if exceeds(0.0, share - lower_margin) or exceeds(share + upper_margin, 1.0) {
    expect is_beyond and found.grade == :unreliable
  }

  margin = max(lower_margin, upper_margin)
  runs_below = found.low == smallest and exceeds(margin, share)
  runs_above = found.high == largest and exceeds(margin, 1.0 - share)
  below = critical * @without_counts().standard_error(:share_below(value))
  above = critical * @without_counts().standard_error(:share_above(value))
  is_tied = @quantile(share - below) == @quantile(share + above)
  @check_grade(
    found,
    :share_below(value),
    max(below, above) >= 1e-9,
    is_tied,
    runs_below or runs_above,
  )
}

// Whether the jackknife is left with a denominator of 0 when it drops a record's cluster. This uses
// whole numbers, so it's exact.
fn Model.cancels_without(self, dropped: Record, shift: Int) -> Bool {
  is_alone = @clusters_in(dropped.stratum).size == 1
  if @method != :jackknife or (is_alone and @single_cluster != :center) { return false }

  n = if is_alone { @cluster_count() } else { @clusters_in(dropped.stratum).size }
  0 == @members().sum(record => {
    if record.stratum == dropped.stratum and record.cluster == dropped.cluster { return 0 }
    factor = if is_alone or record.stratum == dropped.stratum { n } else { n - 1 }
    factor * record.weight * (record.x + shift)
  })
}

// Both parts are given to the package times `unit`. That leaves the ratio as it was, but tenths
// don't cancel exactly as floats.
fn Model.check_ratio(self, group: Sample<Record>, shift: Int, unit: F64) {
  // A record of 0 over 0 isn't a member.
  model = Model {
    ..self,
    records: @records.map(record => Record {
      ..record,
      is_member: record.is_member and (record.y != 0 or record.x + shift != 0),
    }),
  }

  for (confidence, critical) in @levels() {
    if @members().is_empty() {
      expect ratio_of(group, shift, unit, confidence) fails :no_members
    } else if @members().sum(record => record.weight * (record.x + shift)) == 0 {
      expect ratio_of(group, shift, unit, confidence) fails :zero_denominator
    } else if model.member_clusters() == 1 {
      expect ratio_of(group, shift, unit, confidence) fails :members_in_one_cluster(value)
        and value.is_near(model.value(:ratio(shift)), 1e-9)
    } else if @records.any(record => @cancels_without(record, shift)) {
      expect ratio_of(group, shift, unit, confidence) fails :zero_denominator_without(
        stratum, cluster,
      )
        and @records.any(
          record => "{record.stratum}" == stratum
            and "{record.cluster}" == cluster
            and @cancels_without(record, shift)
        )
    } else {
      model.check_estimate(:ratio(shift), critical, ratio_of(group, shift, unit, confidence))
    }
  }
}

fn ratio_of(group: Sample<Record>, shift: Int, unit: F64, confidence: F64) -> Estimate {
  group.ratio(record => unit * F64(record.y), record => unit * F64(record.x + shift), confidence)
}

fn Model.check_everything(self) {
  if @single_cluster == :refuse and @strata().any(stratum => @clusters_in(stratum).size == 1) {
    expect @sample() fails :single_cluster(_)
    return
  }

  if @cluster_count() == @strata().size {
    expect @sample() fails :no_degrees_of_freedom
    return
  }

  group = @sample().subgroup(record => record.is_member)
  for (confidence, critical) in @levels() {
    @check_estimate(:total, critical, group.total(record => F64(record.y), confidence))
  }

  // A shift of 1 keeps each denominator above 0. The others bring in 0, and then both signs.
  for shift in [1, 0, -1] {
    for unit in [1.0, 0.1] { @check_ratio(group, shift, unit) }
  }

  match @member_clusters() {
    0 => { expect group.mean(record => F64(record.y)) fails :no_members }
    1 => {
      expect group.mean(record => F64(record.y)) fails :members_in_one_cluster(_)
    }
    else => {
      for (confidence, critical) in @levels() {
        @check_estimate(:mean, critical, group.mean(record => F64(record.y), confidence))
        for percent in [10.0, 50.0, 75.0, 95.0] {
          found = group.percentile(record => F64(record.y), percent, confidence)
          @check_percentile(percent / 100.0, critical, found)
        }
      }
    }
  }
}

test "small and odd samples agree with the model" (model: Model) {
  model.without_counts().check_everything()
  if not model.unsampled.is_empty() { model.check_everything() }
}

test "fuller samples agree with the model" {
  var rng = random.new(each(0..25))
  records = List.filled_by(rng.between(8, 60), _ => Record {
    stratum: rng.below(4),
    cluster: rng.below(4),
    weight: rng.below(4),
    y: i8(rng.below(60) - 10),
    x: rng.below(4),
    is_member: rng.chance(0.7),
  })

  plain = Model { records, single_cluster: each(SingleCluster.all), method: each(Method.all) }
  for model in plain.and_with_counts(edit rng) { model.check_everything() }
}

// Ties make a percentile's two margins differ, and the rare values put its limits near the ends.
test "samples of a few whole numbers, such as ages, agree with the model" {
  var rng = random.new(each(0..100))
  records = List.filled_by(rng.between(30, 120), _ => Record {
    stratum: rng.below(2),
    cluster: rng.below(4),
    weight: rng.below(4),
    y: i8(if rng.chance(0.2) { rng.between(8, 13) } else { rng.between(10, 11) }),
    x: 0,
    is_member: rng.chance(0.7),
  })

  plain = Model { records, single_cluster: :center, method: each(Method.all) }
  for model in plain.and_with_counts(edit rng) { model.check_everything() }
}

// These fall on both sides of each limit in the README's table of concerns.
test "samples that come close to being reliable agree with the model" (seed: u64, method: Method) {
  var rng = random.new(seed)
  (strata, level) = (rng.between(1, 4), rng.below(40))
  records = List.filled_by(rng.between(30, 100), _ => Record {
    stratum: rng.below(strata),
    cluster: rng.below(4),
    weight: rng.below(4),
    y: i8(level + rng.between(-20, 20)),
    x: rng.below(4),
    is_member: rng.chance(0.9),
  })

  plain = Model { records, single_cluster: :average, method }
  for model in plain.and_with_counts(edit rng) { model.check_everything() }
}

// The two sides of a comparison. Their records have the same strata, clusters and weights.
data Sides { first: Model, second: Model }

fn Model.group(self) -> Sample<Record> { @sample().subgroup(record => record.is_member) }

fn Model.alone(self, question: Question, confidence: F64) -> Estimate fails Problem {
  match question {
    :total => @group().total(record => F64(record.y), confidence)
    :ratio(shift) => ratio_of(@group(), shift, 1.0, confidence)
    else => @group().mean(record => F64(record.y), confidence)
  }
}

fn Sides.ask(self, question: Question, confidence: F64) -> Comparison fails Problem {
  (first, second) = (@first.group(), @second.group())
  match question {
    :total =>
      first.compare_totals(record => F64(record.y), second, record => F64(record.y), confidence)
    :ratio(shift) => first.compare_ratios(
      record => F64(record.y),
      record => F64(record.x + shift),
      second,
      record => F64(record.y),
      record => F64(record.x + shift),
      confidence,
    )
    else =>
      first.compare_means(record => F64(record.y), second, record => F64(record.y), confidence)
  }
}

fn Sides.differing(self, question: Question) -> List<Record> {
  var records = List<Record>()
  for row, one in @first.records {
    other = @second.records[row]
    differs = match question {
      :total => one.answer(question).0 != other.answer(question).0
      :ratio(_) => one.answer(question) != other.answer(question)
      else => one.is_member != other.is_member or (one.is_member and one.y != other.y)
    }

    if one.weight > 0 and differs { records.push(one) }
  }

  records
}

// The share of Student's t that's beyond -t and t, by a finite series (Abramowitz and Stegun,
// 26.7.3 and 26.7.4).
fn slow_p_value(t: F64, degrees: Int) -> F64 {
  angle = (t.abs() / F64(degrees).sqrt()).atan()
  var sum = 0.0, term = angle.sin() * angle.cos().powi(degrees % 2)
  for power in degrees % 2..degrees - 1 by 2 {
    sum += term
    term *= angle.cos().powi(2) * F64(power + 1) / F64(power + 2)
  }

  1.0 - if degrees % 2 == 0 { sum } else { 2.0 / pi * (angle + sum) }
}

fn mirrors(one: Comparison, other: Comparison) -> Bool {
  (one.difference, one.low, one.high) == (-other.difference, -other.high, -other.low)
    and (one.standard_error, one.p_value) == (other.standard_error, other.p_value)
    and (one.grade, one.concerns) == (other.grade, other.concerns)
}

fn Sides.error(self, question: Question) -> F64 {
  @first.error_from(
    (stratum, cluster) => @first.effect(question, stratum, cluster)
      - @second.effect(question, stratum, cluster)
  )
}

// Checks every field of a comparison, or else its refusal.
fn Sides.check(self, question: Question, confidence: F64, critical: F64) {
  (first, second) = (
    @first.alone(question, confidence),
    @second.alone(question, confidence),
  ) catch reason {
    expect @ask(question, confidence) fails problem and problem == reason
    return
  }

  found = @ask(question, confidence)
  expect found.first == first and found.second == second
  expect mirrors(found, Sides { first: @second, second: @first }.ask(question, confidence))

  difference = @first.value(question) - @second.value(question)
  error = @error(question)
  degrees = @first.cluster_count() - @first.strata().size
  expect found.difference.is_near(difference, 1e-9) and found.degrees_of_freedom == degrees
  expect found.standard_error.is_near(error, 1e-9)
  expect found.low.is_near(difference - critical * error, 1e-9 * (1.0 + error))
  expect found.high.is_near(difference + critical * error, 1e-9 * (1.0 + error))
  if error < 1e-9 {
    expect found.standard_error == 0.0 and found.p_value is none
  } else {
    expect found.p_value is some(p) and p.is_near(slow_p_value(difference / error, degrees), 1e-9)
  }

  differing = @differing(question)
  clusters = Set.of(differing.map(record => (record.stratum, record.cluster))).size
  var concerns = Set.of(first.concerns + second.concerns)
  concerns.remove_all(Set.of([Concern.large_error, :very_large_error]))

  // At these confidence levels, only counts can tie a side.
  if not @first.unsampled.is_empty() { concerns.remove_all(Set.of([Concern.tied_values])) }
  if differing.size < 30 or clusters < 5 { concerns.add(:few_differences) }
  plain = Sides { first: @first.without_counts(), second: @second.without_counts() }
  if plain.error(question) < 1e-9 { concerns.add(:no_variation) }
  if error < 1e-9 and concerns.is_empty() { concerns.add(:tied_values) }
  expect found.concerns == concerns.keys().sorted_by(concern => Int(concern))
  expect Int(found.grade) == (concerns.map(concern => Int(concern.grade)).max() else 0)
}

fn Sides.check_everything(self) {
  _ = @first.sample() catch _ { return }  // The tests above check these refusals.
  for (confidence, critical) in @first.levels() {
    for question in [Question.total, :mean, :ratio(1), :ratio(0), :ratio(-1)] {
      @check(question, confidence, critical)
    }
  }
}

// The second side has the first's records, but these replace some of their answers.
data Change { y: i8, x: Small, is_member: Bool }

fn Model.against(self, changes: [Change?]) -> Sides {
  var second = self
  for row, edit record in second.records {
    if row < changes.size and changes[row] is some(change) {
      record = Record { ..record, y: change.y, x: change.x, is_member: change.is_member }
    }
  }

  Sides { first: self, second }
}

test "comparisons in small and odd samples agree with the model" (
  model: Model,
  changes: List<Change?>,
) {
  model.without_counts().against(changes).check_everything()
  if not model.unsampled.is_empty() { model.against(changes).check_everything() }
}

// The changes reach from none of the records to all, and are in some or all of the clusters.
test "comparisons that come close to being reliable agree with the model" (
  seed: u64,
  method: Method,
) {
  var rng = random.new(seed)
  strata = rng.between(2, 4)
  records = List.filled_by(rng.between(60, 130), _ => Record {
    stratum: rng.below(strata),
    cluster: rng.below(4),
    weight: rng.below(4),
    y: i8(rng.between(-3, 9)),
    x: rng.below(4),
    is_member: rng.chance(0.8),
  }) + [Record { stratum: 3, cluster: 0, weight: 2, y: 5, x: 2, is_member: true }]

  (share, reach) = (rng.float().sqrt(), rng.between(3, 12))
  changes = records.map(record => {
    if 4 * record.stratum + record.cluster >= reach or not rng.chance(share) { return none }
    some(Change { y: i8(rng.between(-3, 9)), x: rng.below(4), is_member: rng.chance(0.8) })
  })

  single_cluster = [SingleCluster.certainty, :center, :average][rng.below(3)]
  plain = Model { records, single_cluster, method }
  for model in plain.and_with_counts(edit rng) { model.against(changes).check_everything() }
}
