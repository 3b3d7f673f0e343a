// Turns the members of a sample into a statistic and its standard error.

import ./design { Design }
import ./effects { Effects }
import ./linearization { Ratio }
import ./observation {
  Observation, checked_sum, cluster_totals, is_too_small, rounding_in, rounding_of, weighted_sum,
}
import ./plan { Plan }
import ./problem { Problem }
import ./sums { is_magnitude, norm, sum_of }
import ./variance { Errors, no_errors }

pub data Statistic { value: F64, errors: Errors, effective_size: F64?, is_total: Bool = false }

pub fn total(plan: Plan, observations: [Observation]) -> Statistic fails Problem {
  claim if succeeds {
    is_magnitude(result.errors.corrected) and result.errors.suit(plan.design)
  }

  claim succeeds or fails :overflow

  value = checked_sum(observations, one => one.value)
  errors = linearization.effects_on_total(plan.design, observations).errors(plan.design)
  Statistic {
    value,
    errors,
    effective_size: effective_size(plan, observations, errors.corrected, one => one.value),
    is_total: true,
  }
}

pub fn ratio(plan: Plan, observations: [Observation]) -> Statistic fails Problem {
  // The residuals add up to 0, so a group that's all in one cluster would seem to have no error.
  claim if succeeds {
    any one in observations { one.cluster != observations[0].cluster }
  }

  claim if succeeds {
    is_magnitude(result.errors.corrected) and result.errors.suit(plan.design)
  }

  claim if fails :members_in_one_cluster(estimate) { estimate.is_finite() }
  claim never fails :bad_value(_)

  first = observations.first() else fail :no_members
  denominator = checked_sum(observations, one => one.denominator)
  if denominator.abs() <= rounding_in(observations, one => one.denominator) {
    fail :zero_denominator
  }

  value = checked_sum(observations, one => one.value) / denominator
  if not value.is_finite() or is_too_small(observations, one => one.value, denominator.abs()) {
    fail :overflow
  }

  if observations.all(one => one.cluster == first.cluster) { fail :members_in_one_cluster(value) }

  found = Ratio { value, denominator }
  errors = match plan.method {
    :linearization => linearization.errors_of_ratio(plan.design, observations, found)
    :jackknife => jackknife_errors(plan.design, observations, found)
  }

  Statistic {
    value,
    errors,
    effective_size: effective_size(
      plan,
      observations,
      errors.corrected,
      one => one.residual(value),
      denominator,
    ),
  }
}

// `value` is what `ratio` gave for these observations, so no denominator here is 0.
pub fn effects_on_ratio(plan: Plan, observations: [Observation], value: F64) -> Effects {
  found = Ratio { value, denominator: weighted_sum(observations, one => one.denominator) }
  match plan.method {
    :linearization => linearization.effects_on_ratio(plan.design, observations, found)
    :jackknife => jackknife_effects(plan.design, observations, found)
  }
}

// Returns how many members a simple random sample would need for the same standard error.
// A member's effect on the estimate is its weight times `influence`, over `divisor`. The division
// comes last, since it could make the effect of one unit of weight too small for a float.
fn effective_size(
  plan: Plan,
  observations: [Observation],
  standard_error: F64,
  influence: fn(Observation) -> F64,
  divisor: F64 = 1.0,
) -> F64? {
  if standard_error == 0.0 or observations.size < 2 { return none }

  count = F64(observations.size)
  weight = sum_of(observations, one => one.weight)
  average = weighted_sum(observations, influence) / weight
  spread = norm(observations.map(one => (one.weight / weight).sqrt() * (influence(one) - average)))

  // The simple sample is drawn from the whole population, and is large enough to expect `count`
  // members. How many it gets varies, which adds to the error of a subgroup's total.
  share = min(weight / plan.total_weight, 1.0)  // Only rounding could take it above 1.
  simple_error = weight * spread.hypot((1.0 - share).sqrt() * average) / (count - share).sqrt()
  count * (simple_error / divisor / standard_error).powi(2)
}

// Dropping a cluster moves a ratio by exactly the residuals that remain, over the denominator that
// remains. So the records needn't be weighted and summed again for each cluster. Rounding is judged
// by what remains too, since the cluster that's dropped may dwarf it.
fn jackknife_errors(design: Design, observations: [Observation], found: Ratio) -> Errors
    fails Problem {
  claim if succeeds { is_magnitude(result.corrected) and result.suit(design) }

  denominators = sums_without_each(design, observations, one => one.denominator)
  if not denominators.all(denominator => denominator.is_finite()) { fail :overflow }
  roundings = sums_without_each(design, observations, one => rounding_of(one.denominator))
  for cluster, rounding in roundings {
    if denominators[cluster].abs() <= rounding {
      dropped = design.clusters.key_at(cluster)
      fail :zero_denominator_without(dropped.stratum, dropped.label)
    }
  }

  // What remains can be too small for a float, even though the whole sample wasn't.
  least = F64(observations.size) * F64.smallest_normal()
  unit = if found.value == 0.0 { 1.0 } else { min(found.value.abs(), 1.0) }
  if denominators.any(denominator => unit * denominator.abs() < least) { fail :overflow }

  // The residuals would add up to 0, if the ratio hadn't been rounded.
  offset = weighted_sum(observations, one => one.residual(found.value)) / found.denominator
  residuals = sums_without_each(design, observations, one => one.residual(found.value))
  changes =
    List.filled_by(residuals.size, cluster => residuals[cluster] / denominators[cluster] - offset)
  linearized = linearization.errors_of_ratio(design, observations, found)
  if linearized.uncorrected == 0.0
      and are_rounding(design, observations, found, changes, denominators, _ => true) {
    return no_errors
  }

  by_cluster = variance.jackknife_deviations(design, changes)
  are_contributing_flat = design.counts is some(counts)
    and (variance.norm_of_contributing(counts, by_cluster) == 0.0
      or (linearized.corrected == 0.0
        and are_rounding(
          design,
          observations,
          found,
          changes,
          denominators,
          cluster => counts.is_contributing(cluster),
        )))
  variance.errors(design, by_cluster, are_contributing_flat)
}

// Whether rounding could account for each of the chosen clusters' changes. That isn't enough to
// show that there's no variation, since among many clusters every real change is small too.
fn are_rounding(
  design: Design,
  observations: [Observation],
  found: Ratio,
  changes: [F64],
  denominators: [F64],
  is_chosen: fn(Int) -> Bool,
) -> Bool {
  in_whole = rounding_in(observations, one => one.magnitude(found.value)) / found.denominator.abs()
  roundings =
    sums_without_each(design, observations, one => rounding_of(one.magnitude(found.value)))
  for cluster, rounding in roundings {
    if is_chosen(cluster)
        and not (changes[cluster].abs() <= in_whole + rounding / denominators[cluster].abs()) {
      return false
    }
  }

  true
}

// These are the changes of `jackknife_errors`, but its test for rounding won't do for a comparison,
// since two estimates' changes can cancel where their linearized effects don't.
fn jackknife_effects(design: Design, observations: [Observation], found: Ratio) -> Effects {
  totals = cluster_totals(design, observations, one => one.residual(found.value))
  residuals = variance.totals_without_each(design, totals)
  denominators = sums_without_each(design, observations, one => one.denominator)

  // This adds up the same rounded totals, or every change would share an error, and those add up.
  offset = sum_of(totals, total => total) / found.denominator
  changes =
    List.filled_by(residuals.size, cluster => residuals[cluster] / denominators[cluster] - offset)

  // The rounding in what remains is in the whole sample's estimate too. So it only reaches a change
  // as far as the two denominators differ.
  in_whole = rounding_in(observations, one => one.magnitude(found.value)) / found.denominator.abs()
  in_residuals =
    sums_without_each(design, observations, one => rounding_of(one.magnitude(found.value)))
  in_denominators = sums_without_each(design, observations, one => rounding_of(one.denominator))
  in_changes = List.filled_by(changes.size, cluster => {
    remaining = denominators[cluster]
    (in_residuals[cluster] / remaining * (1.0 - remaining / found.denominator)).abs()
      + (in_denominators[cluster] / remaining * changes[cluster]).abs()
  })

  in_deviations = variance.jackknife_deviations(design, in_changes)
  in_all = norm(in_deviations)
  in_contributing = if design.counts is some(counts) {
    variance.norm_of_contributing(counts, in_deviations)
  } else {
    in_all
  }

  Effects {
    by_cluster: variance.jackknife_deviations(design, changes),
    rounding: in_whole + in_all,
    rounding_in_contributing: in_whole + in_contributing,
  }
}

fn sums_without_each(
  design: Design,
  observations: [Observation],
  term: fn(Observation) -> F64,
) -> List<F64> {
  claim result.size == design.clusters.size

  variance.totals_without_each(design, cluster_totals(design, observations, term))
}
