// Finds each cluster's effect from its totals. That's exact for a total. To first order, a ratio's
// error is the total of its residuals over the total of its denominators.

import ./design { Design }
import ./effects { Effects }
import ./observation { Observation, cluster_totals, rounding_in }
import ./sums { is_magnitude, norm }
import ./variance { Errors, no_errors }

// A ratio's estimate, and the weighted total that it was divided by.
pub data Ratio { value: F64, denominator: F64 }

// The jackknife would give just the same, so both methods use these.
pub fn effects_on_total(design: Design, observations: [Observation]) -> Effects {
  by_cluster = deviations_in(design, observations, one => one.value)
  rounding = rounding_in(observations, one => one.value)
  Effects { by_cluster, rounding, rounding_in_contributing: rounding }
}

// Rounding is judged before the division, which could take the effects out of a float's range.
pub fn errors_of_ratio(design: Design, observations: [Observation], ratio: Ratio) -> Errors {
  claim is_magnitude(result.corrected) and result.are_only_narrowed_by_counts(design)

  residuals = effects_on_residuals(design, observations, ratio)
  if residuals.are_rounding() { return no_errors }
  residuals.over(ratio.denominator).measure(design)
}

// Rounding the denominator scales every effect alike. That can't give one estimate an error bar,
// but it can keep two estimates' effects from canceling, so it's allowed for here.
pub fn effects_on_ratio(design: Design, observations: [Observation], ratio: Ratio) -> Effects {
  effects = effects_on_residuals(design, observations, ratio).over(ratio.denominator)
  in_scale = rounding_in(observations, one => one.denominator) / ratio.denominator.abs()
  rounding = effects.rounding + in_scale * norm(effects.by_cluster)
  Effects { ..effects, rounding, rounding_in_contributing: rounding }
}

fn effects_on_residuals(design: Design, observations: [Observation], ratio: Ratio) -> Effects {
  by_cluster = deviations_in(design, observations, one => one.residual(ratio.value))
  rounding = rounding_in_deviations(design, observations, ratio)
  Effects { by_cluster, rounding, rounding_in_contributing: rounding }
}

// Returns how far rounding could move the residuals' deviations. The ratio is rounded too, and that
// reaches each cluster by its share of the denominator, which takes both signs to exceed 1.
fn rounding_in_deviations(design: Design, observations: [Observation], ratio: Ratio) -> F64 {
  rounding = rounding_in(observations, one => one.magnitude(ratio.value))
  if observations.all(one => one.denominator >= 0.0) { return rounding }
  error_of_denominator = norm(deviations_in(design, observations, one => one.denominator))
  rounding * max(error_of_denominator / ratio.denominator.abs(), 1.0)
}

fn deviations_in(
  design: Design,
  observations: [Observation],
  term: fn(Observation) -> F64,
) -> List<F64> {
  claim result.size == design.clusters.size

  variance.deviations(design, cluster_totals(design, observations, term))
}
