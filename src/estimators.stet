// Turns the members of a sample into a statistic and its standard error.

import ./effects { Effects }
import ./jackknife
import ./linearization { Ratio }
import ./observation { Observation, checked_sum, is_too_small, rounding_in, weighted_sum }
import ./plan { Plan }
import ./problem { Problem }
import ./sums { is_magnitude, norm, sum_of }
import ./variance { Errors }

pub data Statistic { value: F64, errors: Errors, effective_size: F64? }

pub fn total(plan: Plan, observations: [Observation]) -> Statistic fails Problem {
  claim if succeeds {
    is_magnitude(result.errors.corrected) and result.errors.are_only_narrowed_by_counts(plan.design)
  }

  claim succeeds or fails :overflow

  value = checked_sum(observations, one => one.value)
  errors = linearization.effects_on_total(plan.design, observations).errors(plan.design)
  Statistic {
    value,
    errors,
    effective_size: effective_size(plan, observations, errors.corrected, one => one.value),
  }
}

pub fn ratio(plan: Plan, observations: [Observation]) -> Statistic fails Problem {
  // The residuals add up to 0, so a group that's all in one cluster would seem to have no error.
  claim if succeeds {
    any one in observations { one.cluster != observations[0].cluster }
  }

  claim if succeeds {
    is_magnitude(result.errors.corrected) and result.errors.are_only_narrowed_by_counts(plan.design)
  }

  claim if fails :members_in_one_cluster(estimate) { estimate.is_finite() }
  claim never fails :bad_value(_)

  first = observations.first() else fail :no_members
  denominator = checked_sum(observations, one => one.denominator)
  if denominator.abs() <= rounding_in(observations, one => one.denominator) {
    fail :zero_denominator
  }

  value = checked_sum(observations, one => one.value) / denominator
  if not value.is_finite() or is_too_small(observations, one => one.value, denominator.abs()) {
    fail :overflow
  }

  if observations.all(one => one.cluster == first.cluster) { fail :members_in_one_cluster(value) }

  found = Ratio { value, denominator }
  errors = match plan.method {
    :linearization => linearization.errors_of_ratio(plan.design, observations, found)
    :jackknife => jackknife.errors_of_ratio(plan.design, observations, found)
  }

  Statistic {
    value,
    errors,
    effective_size: effective_size(
      plan,
      observations,
      errors.corrected,
      one => one.residual(value),
      denominator,
    ),
  }
}

// `value` is what `ratio` gave for these observations, so no denominator here is 0.
pub fn effects_on_ratio(plan: Plan, observations: [Observation], value: F64) -> Effects {
  found = Ratio { value, denominator: weighted_sum(observations, one => one.denominator) }
  match plan.method {
    :linearization => linearization.effects_on_ratio(plan.design, observations, found)
    :jackknife => jackknife.effects_on_ratio(plan.design, observations, found)
  }
}

// Returns how many members a simple random sample would need for the same standard error.
// A member's effect on the estimate is its weight times `influence`, over `divisor`. The division
// comes last, since it could make the effect of one unit of weight too small for a float.
fn effective_size(
  plan: Plan,
  observations: [Observation],
  standard_error: F64,
  influence: fn(Observation) -> F64,
  divisor: F64 = 1.0,
) -> F64? {
  if standard_error == 0.0 or observations.size < 2 { return none }

  count = F64(observations.size)
  weight = sum_of(observations, one => one.weight)
  average = weighted_sum(observations, influence) / weight
  standard_deviation =
    norm(observations.map(one => (one.weight / weight).sqrt() * (influence(one) - average)))

  // The simple sample is drawn from the whole population, and is large enough to expect `count`
  // members. How many it gets varies, which adds to the error of a subgroup's total.
  share = min(weight / plan.total_weight, 1.0)  // Only rounding could take it above 1.
  simple_error =
    weight * standard_deviation.hypot((1.0 - share).sqrt() * average) / (count - share).sqrt()
  count * (simple_error / divisor / standard_error).powi(2)
}
