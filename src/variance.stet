// Measures the variation between the clusters of each stratum. Every list here has one item for
// each cluster of the design, by its number.

import ./design { Design }
import ./sums { Sum, is_magnitude, norm, sum_of }

// How a standard error is worked out. For a total, the two give the same answer.
pub type Method =
  // Treat the estimate as a total of the clusters' first-order effects on it.
  | linearization
  // Drop each cluster in turn, and see how far the estimate moves.
  | jackknife

// A standard error, and what it would be without the user's counts.
pub data Errors { corrected: F64, uncorrected: F64 }

// Counts never make an error larger, and without them it's left as it is.
pub spec fn Errors.are_only_narrowed_by_counts(self, design: Design) -> Bool {
  not (@corrected > @uncorrected)
    and (identical(@corrected, @uncorrected) or design.counts is not none)
}

pub const no_errors = Errors { corrected: 0.0, uncorrected: 0.0 }

// Returns how far each cluster's total is from its stratum's average, scaled so that its square is
// the cluster's part of the variance of the grand total.
pub fn deviations(design: Design, totals: [F64]) -> List<F64> {
  // A cluster can't be left out, even by a subgroup that has no members there.
  proved require totals.size == design.clusters.size

  claim result.size == totals.size

  overall_average = sum_of(totals, total => total) / F64(totals.size)
  var scaled = List.filled(totals.size, 0.0)
  for _, clusters in design.strata {
    if clusters.size > 1 {
      count = F64(clusters.size)
      average = sum_of(clusters, cluster => totals[cluster]) / count
      scale = (count / (count - 1.0)).sqrt()
      for cluster in clusters { scaled[cluster] = scale * (totals[cluster] - average) }
    } else if design.single_cluster == :center {
      scaled[clusters[0]] = totals[clusters[0]] - overall_average
    }
  }

  scaled
}

// Returns what the grand total becomes when each cluster is dropped, and the rest of its stratum is
// weighted up to stand in for it. Under `center`, the whole sample stands in for a cluster that's
// alone in its stratum. Otherwise such a cluster is never dropped.
pub fn totals_without_each(design: Design, totals: [F64]) -> List<F64> {
  proved require totals.size == design.clusters.size

  claim result.size == totals.size

  grand_total = Sum.of(totals, total => total)
  var remaining = List.filled(totals.size, grand_total.value())
  for _, clusters in design.strata {
    if clusters.size > 1 {
      stratum_total = Sum.of(clusters, cluster => totals[cluster])
      for cluster in clusters {
        stand_in = stratum_total.without(totals[cluster]) / F64(clusters.size - 1)
        remaining[cluster] = grand_total.without(totals[cluster]) + stand_in
      }
    } else if design.single_cluster == :center {
      others = grand_total.without(totals[clusters[0]])
      remaining[clusters[0]] = others + others / F64(totals.size - 1)
    }
  }

  remaining
}

// Takes how far dropping each cluster moves an estimate, and scales that so that its square is the
// cluster's part of the variance.
pub fn jackknife_deviations(design: Design, changes: [F64]) -> List<F64> {
  proved require changes.size == design.clusters.size

  claim result.size == changes.size

  var scaled = List.filled(changes.size, 0.0)
  for _, clusters in design.strata {
    if clusters.size > 1 {
      scale = (F64(clusters.size - 1) / F64(clusters.size)).sqrt()
      for cluster in clusters { scaled[cluster] = scale * changes[cluster] }
    } else if design.single_cluster == :center {
      scaled[clusters[0]] = F64(changes.size - 1) / F64(changes.size) * changes[clusters[0]]
    }
  }

  scaled
}

// Combines the clusters' deviations into a standard error. The corrected one is 0 if the caller
// found that the contributing clusters only differ by rounding.
pub fn errors(design: Design, by_cluster: [F64], are_contributing_flat: Bool) -> Errors {
  proved require by_cluster.size == design.clusters.size

  claim is_magnitude(result.corrected) and result.are_only_narrowed_by_counts(design)

  uncorrected = uncorrected_error(design, by_cluster)
  counts = design.counts else return Errors { corrected: uncorrected, uncorrected }
  if are_contributing_flat { return Errors { corrected: 0.0, uncorrected } }
  corrected = norm(counts.correct(by_cluster))

  // Only rounding could make it larger, but that would be enough to lower a grade.
  Errors { corrected: min(corrected, uncorrected), uncorrected }
}

fn uncorrected_error(design: Design, by_cluster: [F64]) -> F64 {
  claim is_magnitude(result)

  error = norm(by_cluster)
  if design.single_cluster != :average { return error }
  measured_strata = design.strata.count((_, clusters) => clusters.size > 1)
  error * (F64(design.strata.size) / F64(measured_strata)).sqrt()
}
