// Counts how many clusters an estimate really rests on, when some weigh more than others.

import ./design { Design }
import ./estimators { Observation }
import ./sums { sum_of }

// What one member adds to its cluster's size, which is `fraction` times 2 to the `exponent`. It's
// kept in two parts, since a size can be out of a float's range even when the estimate isn't.
type Part { cluster: Int, fraction: F64, exponent: Int }

// Returns how many clusters of one size would share the estimate as evenly as these do, or none if
// no cluster has a size. A cluster that was sure to be chosen is left out.
pub fn count_by_weight(design: Design, observations: [Observation], is_total: Bool) -> Int? {
  var parts = observations.filter_map(one => {
    // The denominators of a mean and a percentile are all 1.
    amount = if is_total { one.value } else { one.denominator }
    if amount == 0.0 or design.is_certain(one.cluster) { return none }
    (weight, factor) = (one.weight.frexp(), amount.abs().frexp())
    Part { cluster: one.cluster, fraction: weight.0 * factor.0, exponent: weight.1 + factor.1 }
  })

  unit = (try parts.max_by(part => part.exponent)).exponent

  // A list of all the design's clusters would slow down each small subgroup.
  parts.sort_by_int(part => part.cluster)
  sizes = parts
    .chunks_by(part => part.cluster)
    .map(cluster => sum_of(cluster, part => part.fraction.ldexp(part.exponent - unit)))
  count = sum_of(sizes, size => size).powi(2) / sum_of(sizes, size => size.powi(2))

  // Without the allowance, rounding could take a half down.
  (count * (1.0 + 16.0 * F64.epsilon())).round().to_int() else panic("the sizes are finite")
}
