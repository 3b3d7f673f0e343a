// How each cluster moves an estimate, and whether that's more than rounding could.

import ./design { Design }
import ./sums { is_magnitude, norm }
import ./variance { Errors, no_errors }

pub data Effects {
  // Each cluster's effect, scaled so that its square is the cluster's part of the variance.
  by_cluster: List<F64>,
  // How far rounding could move them all, as a norm.
  rounding: F64,
  // The same, for just the clusters that contribute to a corrected error.
  rounding_in_contributing: F64,
}

pub fn Effects.are_rounding(self) -> Bool { norm(@by_cluster) <= @rounding }

// Returns the standard errors, which are 0 if rounding could account for the effects.
pub fn Effects.errors(self, design: Design) -> Errors {
  proved require @by_cluster.size == design.clusters.size

  claim is_magnitude(result.corrected) and result.are_only_narrowed_by_counts(design)

  if @are_rounding() { no_errors } else { @measure(design) }
}

// Returns the standard errors of effects that were found to be more than rounding. That may only be
// so in strata that were sampled whole, so the contributing clusters are judged again.
pub fn Effects.measure(self, design: Design) -> Errors {
  proved require @by_cluster.size == design.clusters.size

  claim is_magnitude(result.corrected) and result.are_only_narrowed_by_counts(design)

  are_contributing_flat = design.counts is some(counts)
    and counts.norm_of_contributing(@by_cluster) <= @rounding_in_contributing
  variance.errors(design, @by_cluster, are_contributing_flat)
}

// Returns the effects on this estimate over a constant.
pub fn Effects.over(self, divisor: F64) -> Effects {
  Effects {
    by_cluster: @by_cluster.map(effect => effect / divisor),
    rounding: @rounding / divisor.abs(),
    rounding_in_contributing: @rounding_in_contributing / divisor.abs(),
  }
}

// Returns the effects on this estimate minus another.
pub fn Effects.minus(self, other: Effects, design: Design) -> Effects {
  Effects {
    by_cluster: List.filled_by(design.clusters.size, at => @by_cluster[at] - other.by_cluster[at]),
    rounding: @rounding + other.rounding,
    rounding_in_contributing: @rounding_in_contributing + other.rounding_in_contributing,
  }
}
