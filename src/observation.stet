// The members' answers, their weighted sums, and how far rounding could move those.

import ./design { Design }
import ./problem { Problem }
import ./sums { Sum, running_sum, sum_of }

// One member's answer. `cluster` is its cluster's number in the design. A mean is a ratio whose
// denominators are all 1.
pub data Observation { cluster: Int, weight: F64, value: F64, denominator: F64 }

pub fn Observation.residual(self, estimate: F64) -> F64 { @value - estimate * @denominator }

// The larger of a residual's two parts, which is what its rounding error goes by.
pub fn Observation.magnitude(self, estimate: F64) -> F64 {
  max(@value.abs(), (estimate * @denominator).abs())
}

pub fn cluster_totals(
  design: Design,
  observations: [Observation],
  term: fn(Observation) -> F64,
) -> List<F64> {
  // A cluster that has no members is kept, with a total of 0.
  claim result.size == design.clusters.size
  claim every cluster, sum in result {
    sum == 0.0 or observations.any(one => one.cluster == cluster)
  }

  // Each total is the sum of just that cluster's members, each times its own weight.
  claim every cluster, sum in result {
    identical(sum, running_sum(terms_in(cluster, observations, term)).value())
  }

  var totals = List.filled(design.clusters.size, Sum.new())
  for at, one in observations {
    invariant every cluster, sum in totals {
      identical(sum, running_sum(terms_in(cluster, observations[..at], term)))
    }

    totals[one.cluster].add(one.weight * term(one))
  }

  totals.map(sum => sum.value())
}

spec fn terms_in(cluster: Int, observations: [Observation], term: fn(Observation) -> F64) -> [F64] {
  observations.filter(one => one.cluster == cluster).map(one => one.weight * term(one))
}

pub fn weighted_sum(observations: [Observation], term: fn(Observation) -> F64) -> F64 {
  sum_of(observations, one => one.weight * term(one))
}

// Returns a weighted sum, or fails if it's too large for a float, or if its terms are too small
// either before or after they're weighted.
pub fn checked_sum(observations: [Observation], term: fn(Observation) -> F64) -> F64 fails Problem {
  claim succeeds or fails :overflow

  sum = weighted_sum(observations, term)
  weight = sum_of(observations, one => one.weight)
  if not sum.is_finite() or is_too_small(observations, term, max(weight, F64(observations.size))) {
    fail :overflow
  }

  sum
}

// Whether these terms' weighted magnitudes, over `divisor`, come to so little that a float starts
// to lose digits. A few tiny terms among larger ones do no harm.
pub fn is_too_small(
  observations: [Observation],
  term: fn(Observation) -> F64,
  divisor: F64,
) -> Bool {
  weighted_sum(observations, one => term(one).abs()) / divisor < F64.smallest_normal()
    and observations.any(one => term(one) != 0.0)
}

// Returns how far rounding could move a weighted sum of these terms. Clusters that differ by no
// more than that get no error bar, or answers that are all the same would seem to have a tiny one.
pub fn rounding_in(observations: [Observation], term: fn(Observation) -> F64) -> F64 {
  weighted_sum(observations, one => rounding_of(term(one)))
}

pub fn rounding_of(number: F64) -> F64 { 4.0 * F64.epsilon() * number.abs() }
