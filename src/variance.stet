// Measures the variation between the clusters of each stratum. Every list here has one item for
// each cluster of the design, by its number.

import ./design { Design }
import ./sums { norm, sum_of }

// Returns how far each cluster's total is from its stratum's average, scaled so that its square is
// the cluster's part of the variance of the grand total.
pub fn deviations(design: Design, totals: [F64]) -> List<F64> {
  // A cluster can't be left out, even by a subgroup that has no members there.
  proved require totals.size == design.clusters.size

  claim result.size == totals.size

  overall_average = sum_of(totals, total => total) / F64(totals.size)
  var scaled = List.filled(totals.size, 0.0)
  for _, clusters in design.strata {
    if clusters.size > 1 {
      count = F64(clusters.size)
      average = sum_of(clusters, cluster => totals[cluster]) / count
      scale = (count / (count - 1.0)).sqrt()
      for cluster in clusters { scaled[cluster] = scale * (totals[cluster] - average) }
    } else if design.single_cluster == :center {
      scaled[clusters[0]] = totals[clusters[0]] - overall_average
    }
  }

  scaled
}

// Combines the clusters' deviations into a standard error.
pub fn standard_error(design: Design, by_cluster: [F64]) -> F64 {
  proved require by_cluster.size == design.clusters.size

  error = norm(by_cluster)
  if design.single_cluster != :average { return error }
  measured_strata = design.strata.count((_, clusters) => clusters.size > 1)
  error * (F64(design.strata.size) / F64(measured_strata)).sqrt()
}
