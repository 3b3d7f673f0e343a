// Turns the members of a sample into a statistic and its standard error.

import ./design { Design }
import ./problem { Problem }
import ./sums { Sum, is_magnitude, norm, running_sum, sum_of }
import ./variance { Method }

// One member's answer. `cluster` is its cluster's number in the design. A mean is a ratio whose
// denominators are all 1.
pub data Observation { cluster: Int, weight: F64, value: F64, denominator: F64 }

// What a sample shares with all of its subgroups.
pub data Plan { design: Design, method: Method, total_weight: F64 }

pub data Statistic { value: F64, standard_error: F64, effective_size: F64?, is_total: Bool = false }

pub fn total(plan: Plan, observations: [Observation]) -> Statistic {
  claim is_magnitude(result.standard_error)

  deviations = residual_deviations(plan.design, observations, one => one.value)
  standard_error = variance.standard_error(plan.design, deviations)
  Statistic {
    value: weighted_sum(observations, one => one.value),
    standard_error,
    effective_size: effective_size(plan, observations, standard_error, one => one.value),
    is_total: true,
  }
}

// To first order, a ratio's error is the total of its residuals over the total of its denominators.
pub fn ratio(plan: Plan, observations: [Observation]) -> Statistic fails Problem {
  // The residuals add up to 0, so a group that's all in one cluster would seem to have no error.
  claim if succeeds {
    any one in observations { one.cluster != observations[0].cluster }
  }

  claim if succeeds { is_magnitude(result.standard_error) }
  claim if fails :members_in_one_cluster(estimate) { estimate.is_finite() }
  claim never fails :bad_value(_)

  first = observations.first() else fail :no_members
  denominator = weighted_sum(observations, one => one.denominator)
  if not denominator.is_finite() { fail :overflow }
  rounding = rounding_in(observations, one => one.denominator)
  if denominator.abs() <= rounding { fail :zero_denominator }
  value = weighted_sum(observations, one => one.value) / denominator
  if not value.is_finite() { fail :overflow }
  if observations.all(one => one.cluster == first.cluster) { fail :members_in_one_cluster(value) }

  deviations = residual_deviations(plan.design, observations, one => one.residual(value))
  changes = match plan.method {
    :linearization => deviations.map(deviation => deviation / denominator)
    :jackknife => jackknife_changes(plan.design, observations, deviations, rounding)
  }

  standard_error = variance.standard_error(plan.design, changes)
  Statistic {
    value,
    standard_error,
    effective_size: effective_size(
      plan,
      observations,
      standard_error,
      one => one.residual(value) / denominator,
    ),
  }
}

fn Observation.residual(self, estimate: F64) -> F64 { @value - estimate * @denominator }

// Returns how many members a simple random sample would need for the same standard error.
// `influence` is a member's effect on the estimate, for each unit of its weight.
fn effective_size(
  plan: Plan,
  observations: [Observation],
  standard_error: F64,
  influence: fn(Observation) -> F64,
) -> F64? {
  if standard_error == 0.0 or observations.size < 2 { return none }

  count = F64(observations.size)
  weight = sum_of(observations, one => one.weight)
  average = weighted_sum(observations, influence) / weight
  spread = norm(observations.map(one => (one.weight / weight).sqrt() * (influence(one) - average)))

  // The simple sample is drawn from the whole population, and is large enough to expect `count`
  // members. How many it gets varies, which adds to the error of a subgroup's total.
  share = min(weight / plan.total_weight, 1.0)  // Only rounding could take it above 1.
  simple_error = weight * spread.hypot((1.0 - share).sqrt() * average) / (count - share).sqrt()
  count * (simple_error / standard_error).powi(2)
}

// Dropping a cluster moves a ratio by exactly the change in its residuals' total, over the
// denominator that remains. So the records needn't be weighted and summed again for each cluster.
// A denominator that's within `rounding` of 0 is refused.
fn jackknife_changes(
  design: Design,
  observations: [Observation],
  deviations: [F64],
  rounding: F64,
) -> List<F64> fails Problem {
  claim if succeeds { result.size == design.clusters.size }

  denominators = cluster_totals(design, observations, one => one.denominator)
  remaining = variance.totals_without_each(design, denominators)
  if not remaining.all(denominator => denominator.is_finite()) { fail :overflow }
  if remaining.find_where(denominator => denominator.abs() <= rounding) is some(number) {
    dropped = design.clusters.key_at(number)
    fail :zero_denominator_without(dropped.stratum, dropped.label)
  }

  List.filled_by(remaining.size, cluster => deviations[cluster] / remaining[cluster])
}

// Returns each cluster's deviation, or zeros if rounding could account for them all. Otherwise
// answers that are all the same would seem to have a tiny standard error, and not none.
fn residual_deviations(
  design: Design,
  observations: [Observation],
  residual: fn(Observation) -> F64,
) -> List<F64> {
  claim result.size == design.clusters.size

  deviations = variance.deviations(design, cluster_totals(design, observations, residual))
  rounding = rounding_in(observations, one => one.value)
  if norm(deviations) <= rounding { List.filled(deviations.size, 0.0) } else { deviations }
}

fn cluster_totals(
  design: Design,
  observations: [Observation],
  term: fn(Observation) -> F64,
) -> List<F64> {
  // A cluster that has no members is kept, with a total of 0.
  claim result.size == design.clusters.size
  claim every cluster, sum in result {
    sum == 0.0 or observations.any(one => one.cluster == cluster)
  }

  // Each total is the sum of just that cluster's members, each times its own weight.
  claim every cluster, sum in result {
    identical(sum, running_sum(terms_in(cluster, observations, term)).value())
  }

  var totals = List.filled(design.clusters.size, Sum.new())
  for at, one in observations {
    invariant every cluster, sum in totals {
      identical(sum, running_sum(terms_in(cluster, observations[..at], term)))
    }

    totals[one.cluster].add(one.weight * term(one))
  }

  totals.map(sum => sum.value())
}

spec fn terms_in(cluster: Int, observations: [Observation], term: fn(Observation) -> F64) -> [F64] {
  observations.filter(one => one.cluster == cluster).map(one => one.weight * term(one))
}

fn weighted_sum(observations: [Observation], term: fn(Observation) -> F64) -> F64 {
  sum_of(observations, one => one.weight * term(one))
}

// Returns how far rounding could move a weighted sum of these terms.
fn rounding_in(observations: [Observation], term: fn(Observation) -> F64) -> F64 {
  weighted_sum(observations, one => 4.0 * F64.epsilon() * term(one).abs())
}
