// Percentiles, with Woodruff's intervals. A percentile is a step function of the weights, so it
// can't be linearized, and dropping one cluster at a time misjudges it. But the share of the
// population below it is a mean, so that gets an interval, whose ends are then read back as values.

import ./estimate { Interval }
import ./estimators { Observation, Plan, Statistic }
import ./problem { Problem }
import ./sums { Sum }

pub data Percentile { statistic: Statistic, interval: Interval }

// `share` is the percentile as a fraction, and `critical` is the interval's critical value.
pub fn woodruff(plan: Plan, observations: [Observation], share: F64, critical: F64) -> Percentile
    fails Problem {
  claim if succeeds and result.interval.is_beyond_the_data {
    not result.interval.is_inside(observations)
  }

  claim never fails :bad_value(_)

  distribution = Distribution.new(observations)
  value = distribution.value_at(share)

  // Each end uses the share on its own side of the estimate. If both used the share at or below
  // it, an estimate that ties with the largest value would always seem to be exact.
  below = share_where(plan, observations, other => other < value) catch :members_in_one_cluster(_) {
    fail :members_in_one_cluster(value)
  }

  above = share_where(plan, observations, other => other > value)
  low = distribution.value_at(share - critical * below.standard_error)
  high = distribution.value_at(share + critical * above.standard_error)
  standard_error = if low == high { 0.0 } else { (high - low) / (2.0 * critical) }
  effective_size = [below, above].filter_map(side => side.effective_size).min()

  // Among ties, a wide margin can leave both limits well inside the data, so it only counts at an
  // end that the interval reaches. The allowance keeps rounding from turning "equal" into "more".
  margin = critical * max(below.standard_error, above.standard_error) * (1.0 - 1e-12)
  is_beyond_the_data = (low == distribution.smallest() and margin > share)
    or (high == distribution.largest() and margin > 1.0 - share)
  Percentile {
    statistic: Statistic { value, standard_error, effective_size },
    interval: Interval { low, high, is_beyond_the_data },
  }
}

fn share_where(plan: Plan, observations: [Observation], counts: fn(F64) -> Bool) -> Statistic
    fails Problem {
  indicators =
    observations.map(one => Observation { ..one, value: if counts(one.value) { 1.0 } else { 0.0 } })
  estimators.ratio(plan, indicators)
}

// The values in rising order, each with the weight of all those up to and including it.
type Distribution { steps: List<Step> } where steps.size > 0
type Step { value: F64, weight: F64 }

fn Distribution.new(observations: [Observation]) -> Distribution fails Problem {
  claim if succeeds { not observations.any(one => one.value < result.smallest()) }
  claim if succeeds { not observations.any(one => one.value > result.largest()) }

  if observations.is_empty() { fail :no_members }
  var steps = observations.map(one => Step { value: one.value, weight: one.weight })
  steps.sort_by(step => step.value)
  var so_far = Sum.new()
  for edit step in steps {
    so_far.add(step.weight)
    step.weight = so_far.value()
  }

  Distribution { steps }
}

fn Distribution.smallest(self) -> F64 { @steps[0].value }

fn Distribution.largest(self) -> F64 { @steps[@steps.size - 1].value }

// Returns the least value that has this share of the weight at or below it. An interval's end can
// have a share outside 0 to 1, and then gets the smallest or the largest value.
fn Distribution.value_at(self, share: F64) -> F64 {
  last = @steps[@steps.size - 1]

  // Without the allowance, rounding could pass over a value that has exactly the share.
  target = share * last.weight * (1.0 - 4.0 * F64.epsilon())
  index = @steps.partition_point(step => step.weight < target)
  if index < @steps.size { @steps[index].value } else { last.value }
}
