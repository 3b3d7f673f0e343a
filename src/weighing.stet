// Counts how many clusters and degrees of freedom an estimate really rests on, when some clusters
// weigh more than others.

import ./design { Design }
import ./kind { Kind }
import ./observation { Observation }
import ./sums { Sum, sum_of }

pub data ByWeight {
  // How many clusters of one size would share the estimate as evenly as these do. It's none if no
  // cluster has a size.
  clusters: Int?,
  // The degrees of freedom that its error would have, if each cluster varied in proportion to its
  // size. It's none if no stratum has a load.
  freedom: Int?,
}

// Some or all of a cluster's size, which is `fraction` times 2 to the `exponent`. It's kept in two
// parts, since a size can be out of a float's range even when the estimate isn't.
type Part { cluster: Int, fraction: F64, exponent: Int }

// A stratum's part of that error's variance, and the degrees of freedom that it's measured with.
type Load { amount: F64, freedom: Int }

// A cluster that was sure to be chosen is left out.
pub fn weigh(design: Design, observations: [Observation], kind: Kind) -> ByWeight {
  sizes = cluster_sizes(design, observations, kind)
  ByWeight { clusters: count_by_weight(sizes), freedom: freedom_by_weight(design, sizes) }
}

// Returns the size of each cluster whose size is above 0.
fn cluster_sizes(design: Design, observations: [Observation], kind: Kind) -> List<Part> {
  var parts = observations.filter_map(one => {
    amount = kind.size_of(one)
    if amount == 0.0 or design.is_certain(one.cluster) { return none }
    (weight, factor) = (one.weight.frexp(), amount.frexp())
    Part { cluster: one.cluster, fraction: weight.0 * factor.0, exponent: weight.1 + factor.1 }
  })

  // A list of all the design's clusters would slow down each small subgroup.
  parts.sort_by_int(part => part.cluster)
  parts.chunks_by(part => part.cluster).map(members => {
    exponent = unit_for(members) else panic("no chunk is empty")
    Part { ..members[0], fraction: sum_of(members, part => part.in_unit(exponent)), exponent }
  })
}

fn count_by_weight(sizes: [Part]) -> Int? {
  unit = try unit_for(sizes)
  sum = sum_of(sizes, size => size.in_unit(unit))
  rounded(sum.powi(2) / sum_of(sizes, size => size.in_unit(unit).powi(2)))
}

// This is Satterthwaite's formula, with loads in place of the strata's variances.
fn freedom_by_weight(design: Design, take sizes: List<Part>) -> Int? {
  // A stratum that was sampled whole has no load. It may dwarf others, so it can't set the unit.
  sizes.retain(size => design.unsampled_share_at(size.cluster) > 0.0)
  unit = try unit_for(sizes)

  sizes.sort_by_int(size => design.stratum_numbers[size.cluster])
  var loads = List<Load>(), borrowed = Sum.new()
  for clusters in sizes.chunks_by(size => design.stratum_numbers[size.cluster]) {
    stratum = design.stratum_numbers[clusters[0].cluster]
    squares = sum_of(clusters, size => size.in_unit(unit).powi(2))
    amount = design.unsampled_share_at(clusters[0].cluster) * squares
    if design.borrows_variance(stratum) {
      borrowed.add(amount)
    } else {
      loads.push(Load { amount, freedom: max(clusters.size - 1, 1) })
    }
  }

  // Lone clusters all borrow one variance, so having more of them tells nothing more about it.
  loads.push(Load { amount: borrowed.value(), freedom: 1 })
  sum = sum_of(loads, load => load.amount)
  rounded(sum.powi(2) / sum_of(loads, load => load.amount.powi(2) / F64(load.freedom)))
}

// Returns a power of 2 that brings the largest of these near 1, or none if there are none.
fn unit_for(parts: [Part]) -> Int? { (try parts.max_by(part => part.exponent)).exponent }

fn Part.in_unit(self, unit: Int) -> F64 { @fraction.ldexp(@exponent - unit) }

// Without the allowance, rounding could take a half down.
fn rounded(count: F64) -> Int {
  (count * (1.0 + 16.0 * F64.epsilon())).round().to_int() else panic("the sizes are finite")
}
