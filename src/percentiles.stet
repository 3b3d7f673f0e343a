// Percentiles, with Woodruff's intervals. A percentile is a step function of the weights, so it
// can't be linearized, and dropping one cluster at a time misjudges it. But the share of the
// population below it is a mean, so that gets an interval, whose ends are then read back as values.

import ./estimate { Interval }
import ./estimators { Statistic }
import ./observation { Observation }
import ./plan { Plan }
import ./problem { Problem }
import ./reliability { Spread }
import ./student { is_unsigned }
import ./sums { Sum, is_magnitude }
import ./variance { Errors }

pub data Percentile { statistic: Statistic, interval: Interval }

// `share` is the percentile as a fraction, and `critical` is the interval's critical value.
pub fn woodruff(plan: Plan, observations: [Observation], share: F64, critical: F64) -> Percentile
    fails Problem {
  claim if succeeds and result.interval.is_beyond_the_data {
    not result.interval.is_inside(observations)
  }

  claim if succeeds and is_unsigned(critical) and 0.0 <= share <= 1.0 {
    result.interval.holds(result.statistic.value)
      and is_magnitude(result.statistic.errors.corrected)
  }

  claim never fails :bad_value(_)

  distribution = Distribution.new(observations)
  value = distribution.value_at(share)

  // Each end uses the share on its own side of the estimate. If both used the share at or below
  // it, an estimate that ties with the largest value would always seem to be exact.
  below = share_where(plan, observations, other => other < value) catch :members_in_one_cluster(_) {
    fail :members_in_one_cluster(value)
  }

  above = share_where(plan, observations, other => other > value)
  lower = critical * below.errors.corrected
  upper = critical * above.errors.corrected
  if not (lower.is_finite() and upper.is_finite()) { fail :overflow }

  // A percentile among ties has no error, but its shares still vary.
  full_low = distribution.value_at(share - critical * below.errors.uncorrected)
  full_high = distribution.value_at(share + critical * above.errors.uncorrected)
  varies = below.errors.uncorrected != 0.0 or above.errors.uncorrected != 0.0
  spread = Spread.of(varies, full_low, full_high)

  interval = distribution.interval(share, Margins { lower, upper }, spread)
  Interval { low, high, .. } = interval
  errors = Errors {
    corrected: error_between(low, high, critical),
    uncorrected: error_between(full_low, full_high, critical),
  }

  if low < high and errors.corrected < F64.smallest_normal() { fail :overflow }
  effective_size = [below, above].filter_map(side => side.effective_size).min()
  Percentile { statistic: Statistic { value, errors, effective_size }, interval }
}

fn error_between(low: F64, high: F64, critical: F64) -> F64 {
  if low == high { 0.0 } else { (high - low) / (2.0 * critical) }
}

// How far the interval's shares reach below and above the one that was asked for.
type Margins { lower: F64, upper: F64 } where lower.is_finite() and upper.is_finite()

fn share_where(plan: Plan, observations: [Observation], is_included: fn(F64) -> Bool) -> Statistic
    fails Problem {
  indicators = observations.map(one => Observation {
    ..one,
    value: if is_included(one.value) { 1.0 } else { 0.0 },
  })

  estimators.ratio(plan, indicators)
}

// The values in rising order, each with the weight of all those up to and including it.
type Distribution { steps: List<Step> } where steps.size > 0
  claim every step in @steps { step.weight >= 0.0 and step.weight.is_finite() }
  claim every j in 0..@steps.size {
    every i in 0..j {
      @steps[i].weight <= @steps[j].weight and not (@steps[i].value > @steps[j].value)
    }
  }

type Step { value: F64, weight: F64 }

fn Distribution.new(observations: [Observation]) -> Distribution fails Problem {
  claim if succeeds { not observations.any(one => one.value < result.smallest()) }
  claim if succeeds { not observations.any(one => one.value > result.largest()) }

  if observations.is_empty() { fail :no_members }
  var steps = observations.map(one => Step { value: one.value, weight: one.weight })
  steps.sort_by(step => step.value)
  var so_far = Sum.new(), reached = 0.0
  spec sorted = steps
  for at, edit step in steps {
    invariant reached >= 0.0 and reached.is_finite() and steps.size == sorted.size

    // Only the weights change, so the values stay sorted.
    invariant every i in 0..steps.size { identical(steps[i].value, sorted[i].value) }
    invariant every i in 0..at { 0.0 <= steps[i].weight <= reached }
    invariant every j in 0..at {
      every i in 0..j { steps[i].weight <= steps[j].weight }
    }

    so_far.add(step.weight)
    if not so_far.value().is_finite() { fail :overflow }

    // The search needs weights that never fall, which a compensated sum doesn't promise.
    reached = max(reached, so_far.value())
    step.weight = reached
  }

  Distribution { steps }
}

fn Distribution.smallest(self) -> F64 { @steps[0].value }

fn Distribution.largest(self) -> F64 { @steps[@steps.size - 1].value }

fn Distribution.total_weight(self) -> F64 { @steps[@steps.size - 1].weight }

// Returns the least value that has this share of the weight at or below it. An interval's end can
// have a share outside 0 to 1, and then gets the smallest or the largest value.
fn Distribution.value_at(self, share: F64) -> F64 {
  index = @steps_below(share)
  if index < @steps.size { @steps[index].value } else { @largest() }
}

fn Distribution.steps_below(self, share: F64) -> Int {
  claim 0 <= result <= @steps.size
  claim every i, step in @steps { (i < result) == (step.weight < @weight_of(share)) }

  target = @weight_of(share)
  @steps.partition_point(step => step.weight < target)
}

// Without the allowance, rounding could pass over a value that has exactly the share.
fn Distribution.weight_of(self, share: F64) -> F64 {
  share * @total_weight() * (1.0 - 4.0 * F64.epsilon())
}

// Reads the ends of a share's interval back as values.
fn Distribution.interval(self, share: F64, margins: Margins, spread: Spread) -> Interval {
  claim if 0.0 <= share <= 1.0 and is_magnitude(margins.lower) and is_magnitude(margins.upper) {
    result.holds(@value_at(share)) and not (result.low > result.high)
  }

  // A limit whose share is clearly outside 0 to 1 had to stop at the end of the data. `report`
  // refuses a NaN.
  claim if 0.0 <= share <= 1.0 and share - margins.lower < -1e-9 {
    result.is_beyond_the_data or result.low.is_nan()
  }

  claim if 0.0 <= share <= 1.0
      and share + margins.upper > 1.0 + 1e-9
      and 1e-50 <= @total_weight() <= 1e50 {
    result.is_beyond_the_data or result.high.is_nan()
  }

  low = @value_at(share - margins.lower)
  high = @value_at(share + margins.upper)
  proof value_rises_with_share(self, share - margins.lower, share)
  proof value_rises_with_share(self, share, share + margins.upper)
  proof value_rises_with_share(self, share - margins.lower, share + margins.upper)

  // Among ties, a wide margin can leave both limits well inside the data, so it only counts at an
  // end that the interval reaches. The allowance keeps rounding from turning "equal" into "more".
  margin = max(margins.lower, margins.upper) * (1.0 - 1e-12)
  proof stops_at_the_largest(self, share + margins.upper)
  prove if 0.0 <= share <= 1.0 and share + margins.upper > 1.0 + 1e-9 { margin > 1.0 - share }
  is_beyond_the_data =
    (low == @smallest() and margin > share) or (high == @largest() and margin > 1.0 - share)
  Interval { low, high, spread, is_beyond_the_data }
}

proof fn value_rises_with_share(distribution: Distribution, less: F64, more: F64) {
  claim if less <= more and less.is_finite() and more.is_finite() {
    not (distribution.value_at(less) > distribution.value_at(more))
  } by {
    prove distribution.weight_of(less) <= distribution.weight_of(more)
    prove distribution.steps_below(less) <= distribution.steps_below(more)
  }
}

proof fn stops_at_the_largest(distribution: Distribution, share: F64) {
  claim if share > 1.0 + 1e-9 and 1e-50 <= distribution.total_weight() <= 1e50 {
    identical(distribution.value_at(share), distribution.largest())
  } by {
    prove distribution.total_weight() < distribution.weight_of(share)
  }
}
