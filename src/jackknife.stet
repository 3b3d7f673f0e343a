// Finds each cluster's effect on a ratio by dropping it. That moves the ratio by exactly the
// residuals that remain, over the denominator that remains. So the records needn't be weighted and
// summed again for each cluster. Rounding is judged by what remains too, since the cluster that's
// dropped may dwarf it.

import ./design { Design }
import ./effects { Effects }
import ./linearization { Ratio }
import ./observation { Observation, cluster_totals, rounding_in, rounding_of, weighted_sum }
import ./problem { Problem }
import ./sums { is_magnitude, norm, sum_of }
import ./variance { Errors, no_errors }

// What comes of dropping each cluster, by its number.
type Replicates {
  // The estimate with no cluster dropped.
  ratio: Ratio,
  // What remains of its denominator.
  denominators: List<F64>,
  // How far it moves.
  changes: List<F64>,
  // Each change, scaled so that its square is the cluster's part of the variance.
  deviations: List<F64>,
}

// The residuals would add up to 0 if the ratio hadn't been rounded, so each change is offset by
// what they do add up to. There are two ways to find that, which differ in their last digits.
type Offset =
  // The closest to the true sum, for an estimate alone.
  | from_records
  // The sum of the same rounded totals that the changes come from, for a comparison. Otherwise
  // every change would share an error, and those would add up to more than its allowance.
  | from_clusters

pub fn errors_of_ratio(design: Design, observations: [Observation], ratio: Ratio) -> Errors
    fails Problem {
  claim if succeeds {
    is_magnitude(result.corrected) and result.are_only_narrowed_by_counts(design)
  }

  replicates = Replicates.new(design, observations, ratio, :from_records)
  replicates.check_denominators(design, observations)

  linearized = linearization.errors_of_ratio(design, observations, ratio)
  if replicates.are_flat(design, observations, linearized.uncorrected, _ => true) {
    return no_errors
  }

  are_contributing_flat = design.counts is some(counts)
    and replicates.are_flat(
      design,
      observations,
      linearized.corrected,
      cluster => counts.is_contributing(cluster),
    )
  variance.errors(design, replicates.deviations, are_contributing_flat)
}

// A comparison can't judge rounding by `are_flat`, since two estimates' changes can cancel where
// their linearized effects don't. So these come with an allowance for it.
pub fn effects_on_ratio(design: Design, observations: [Observation], ratio: Ratio) -> Effects {
  replicates = Replicates.new(design, observations, ratio, :from_clusters)
  in_ratio = rounding_in_ratio(observations, ratio)
  in_deviations =
    variance.jackknife_deviations(design, replicates.rounding_in_changes(design, observations))
  in_all = norm(in_deviations)
  in_contributing = if design.counts is some(counts) {
    counts.norm_of_contributing(in_deviations)
  } else {
    in_all
  }

  Effects {
    by_cluster: replicates.deviations,
    rounding: in_ratio + in_all,
    rounding_in_contributing: in_ratio + in_contributing,
  }
}

fn Replicates.new(
  design: Design,
  observations: [Observation],
  ratio: Ratio,
  offset: Offset,
) -> Replicates {
  claim result.deviations.size == design.clusters.size

  totals = cluster_totals(design, observations, one => one.residual(ratio.value))
  total_residual = match offset {
    :from_records => weighted_sum(observations, one => one.residual(ratio.value))
    :from_clusters => sum_of(totals, total => total)
  }

  shift = total_residual / ratio.denominator
  residuals = variance.totals_without_each(design, totals)
  denominators = sums_without_each(design, observations, one => one.denominator)
  changes =
    List.filled_by(residuals.size, cluster => residuals[cluster] / denominators[cluster] - shift)
  deviations = variance.jackknife_deviations(design, changes)
  Replicates { ratio, denominators, changes, deviations }
}

// Fails unless every denominator that remains can be divided by.
fn Replicates.check_denominators(self, design: Design, observations: [Observation]) fails Problem {
  if not @denominators.all(denominator => denominator.is_finite()) { fail :overflow }
  for cluster, rounding in rounding_without_each(design, observations, one => one.denominator) {
    if @denominators[cluster].abs() <= rounding {
      dropped = design.clusters.key_at(cluster)
      fail :zero_denominator_without(dropped.stratum, dropped.label)
    }
  }

  // What remains can be too small for a float, even though the whole sample wasn't.
  least = F64(observations.size) * F64.smallest_normal()
  unit = if @ratio.value == 0.0 { 1.0 } else { min(@ratio.value.abs(), 1.0) }
  if @denominators.any(denominator => unit * denominator.abs() < least) { fail :overflow }
}

// Whether the chosen clusters differ by no more than rounding. Among many clusters every real
// change is small too, so small changes only pass for rounding if their linearized error is 0.
fn Replicates.are_flat(
  self,
  design: Design,
  observations: [Observation],
  linearized_error: F64,
  is_chosen: fn(Int) -> Bool,
) -> Bool {
  if @are_zero(is_chosen) { return true }
  if linearized_error != 0.0 { return false }

  in_ratio = rounding_in_ratio(observations, @ratio)
  in_residuals = rounding_without_each(design, observations, one => one.magnitude(@ratio.value))
  for cluster, rounding in in_residuals {
    allowance = in_ratio + rounding / @denominators[cluster].abs()
    if is_chosen(cluster) and not (@changes[cluster].abs() <= allowance) { return false }
  }

  true
}

fn Replicates.are_zero(self, is_chosen: fn(Int) -> Bool) -> Bool {
  for cluster, deviation in @deviations {
    if deviation != 0.0 and is_chosen(cluster) { return false }
  }

  true
}

// The rounding in what remains is in the whole sample's estimate too. So it only reaches a change
// as far as the two denominators differ.
fn Replicates.rounding_in_changes(self, design: Design, observations: [Observation]) -> List<F64> {
  claim result.size == design.clusters.size

  in_residuals = rounding_without_each(design, observations, one => one.magnitude(@ratio.value))
  in_denominators = rounding_without_each(design, observations, one => one.denominator)
  List.filled_by(design.clusters.size, cluster => {
    remaining = @denominators[cluster]
    (in_residuals[cluster] / remaining * (1.0 - remaining / @ratio.denominator)).abs()
      + (in_denominators[cluster] / remaining * @changes[cluster]).abs()
  })
}

fn rounding_in_ratio(observations: [Observation], ratio: Ratio) -> F64 {
  rounding_in(observations, one => one.magnitude(ratio.value)) / ratio.denominator.abs()
}

// Returns how far rounding could move each of `sums_without_each`.
fn rounding_without_each(
  design: Design,
  observations: [Observation],
  term: fn(Observation) -> F64,
) -> List<F64> {
  sums_without_each(design, observations, one => rounding_of(term(one)))
}

fn sums_without_each(
  design: Design,
  observations: [Observation],
  term: fn(Observation) -> F64,
) -> List<F64> {
  claim result.size == design.clusters.size

  variance.totals_without_each(design, cluster_totals(design, observations, term))
}
