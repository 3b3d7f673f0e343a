// Which clusters were sampled, and from which strata.

import ./problem { Problem }
import ./sums { norm, sum_of }

// A cluster's label only has to be unique in its stratum, since many surveys number the clusters
// of each stratum from 1.
pub data Cluster { stratum: Text, label: Text }

// What to do about a stratum with one sampled cluster, which has no other to be compared with.
pub type SingleCluster =
  | refuse
  // The cluster was sure to be chosen, so it adds no variance.
  | certainty
  // Compare it with the average cluster of the whole sample, which tends to overstate the error.
  | center
  // Suppose that its stratum adds as much variance as the others do on average.
  | average

pub type Design {
  // A cluster's position in this set is its number.
  pub readonly clusters: Set<Cluster>,
  // The numbers of each stratum's clusters. A stratum's position in this map is its own number.
  pub readonly strata: Map<Text, List<Int>>,
  // The number of each cluster's stratum, which is much faster to go by than its label.
  pub readonly stratum_numbers: List<Int>,
  pub readonly single_cluster: SingleCluster,
  // This is none if the user gave no count.
  pub readonly counts: Counts? = none,
}
  claim @clusters.size > @strata.size
  // A cluster is only ever compared with the others of its own stratum.
  claim are_grouped(@clusters.keys(), @clusters.size, @strata)
  claim @stratum_numbers.size == @clusters.size and every cluster, number in @stratum_numbers {
    @strata.position(@clusters.key_at(cluster).stratum) == number
  }
  claim if @counts is some(counts) {
    not counts.given.is_empty() and counts.corrections.size == @clusters.size
  }

pub type Counts {
  // How many clusters the population has, in each stratum that the user gave a count for.
  given: Map<Text, Int>,
  // What that means for each cluster, by its number.
  corrections: List<Correction>,
}

type Correction {
  // The share of its stratum's clusters that weren't sampled, or 1 if that has no count.
  unsampled_share: F64,
  // What its deviation is multiplied by.
  factor: F64,
}

// `sampled` has the cluster of each record, in any order.
pub fn Design.new(sampled: [Cluster], single_cluster: SingleCluster) -> Design fails Problem {
  // The design has just the clusters and strata that the records name.
  claim if succeeds {
    every cluster: Cluster { result.clusters.has(cluster) == sampled.has(cluster) }
  }

  claim if succeeds {
    every cluster in sampled { result.strata.has(cluster.stratum) }
  }

  claim if succeeds {
    every stratum, _ in result.strata {
      any cluster in sampled { cluster.stratum == stratum }
    }
  }

  claim if succeeds { result.single_cluster == single_cluster }
  claim if fails { fails :single_cluster(_) or fails :no_degrees_of_freedom }

  // A cluster that's alone in its stratum gets in by the user's choice, and in no other way.
  claim if succeeds and single_cluster == :refuse {
    every cluster in sampled { has_partner(sampled, cluster) }
  }

  claim if fails and any cluster in sampled { has_partner(sampled, cluster) } {
    single_cluster == :refuse and any cluster in sampled { not has_partner(sampled, cluster) }
  }

  clusters = Set.of(sampled)
  distinct = clusters.keys()
  strata = numbers_by_stratum(distinct)
  prove every cluster in sampled {
    strata.has(cluster.stratum)
      and has_partner(sampled, cluster) == (strata[cluster.stratum].size > 1)
  } by {
    partners_share_a_list(sampled, distinct, strata, cluster)
  }

  if single_cluster == :refuse {
    for stratum, numbers in strata {
      if numbers.size == 1 { fail :single_cluster(stratum) }
    }
  }

  if clusters.size <= strata.size { fail :no_degrees_of_freedom }
  stratum_numbers =
    distinct.map(cluster => strata.position(cluster.stratum) else panic("every stratum is listed"))
  Design { clusters, strata, stratum_numbers, single_cluster }
}

// Fails for the first count that can't be right.
pub fn Design.with_counts(take self, counts: Map<Text, Int>) -> Design fails Problem {
  claim succeeds == @allows_all(counts)
  claim if fails {
    fails :bad_count(stratum) and @refuses_first(counts, stratum)
  }

  claim if succeeds {
    identical(result, Design { ..self, counts: result.counts }) and result.has_just(counts)
  }

  for stratum, count in counts {
    if not (@strata.get(stratum) is some(sampled) and sampled.size <= count) {
      fail :bad_count(stratum)
    }
  }

  if counts.is_empty() { return Design { ..self, counts: none } }
  corrections = @corrections_for(counts)
  Design { ..self, counts: Counts { given: counts, corrections } }
}

pub spec fn Design.has_just(self, counts: Map<Text, Int>) -> Bool {
  if @counts is some(kept) { identical(kept.given, counts) } else { counts.is_empty() }
}

spec fn Design.allows(self, stratum: Text, count: Int) -> Bool {
  @strata.has(stratum) and count >= @strata[stratum].size
}

pub spec fn Design.allows_all(self, counts: Map<Text, Int>) -> Bool {
  every stratum, count in counts { @allows(stratum, count) }
}

// Whether this stratum's count is bad, and none that was given before it is.
pub spec fn Design.refuses_first(self, counts: Map<Text, Int>, stratum: Text) -> Bool {
  counts.position(stratum) is some(at)
    and not @allows(stratum, counts[stratum])
    and every earlier in 0..at { @allows(counts.key_at(earlier), counts.value_at(earlier)) }
}

// A stratum's part of a variance is multiplied by the share of its clusters that weren't sampled.
// Under `average`, each lone cluster's stratum borrows an equal slice of every measured one's part,
// and multiplies that by its own share.
fn Design.corrections_for(self, counts: Map<Text, Int>) -> List<Correction> {
  shares = @strata.map((stratum, sampled) => unsampled_share(sampled.size, counts.get(stratum)))
  lone =
    List.filled_by(shares.size, stratum => stratum).filter(stratum => @borrows_variance(stratum))
  borrowed = sum_of(lone, stratum => shares[stratum]) / F64(@strata.size - lone.size)
  @stratum_numbers.map(stratum => Correction {
    unsampled_share: shares[stratum],
    factor: (shares[stratum] + borrowed).sqrt(),
  })
}

// Subtracting whole numbers first keeps every digit, even if nearly all were sampled.
fn unsampled_share(sampled: Size, count: Int?) -> F64 {
  if count is some(all) { F64(all - sampled) / F64(all) } else { 1.0 }
}

pub fn Design.degrees_of_freedom(self) -> Int {
  claim result == @clusters.size - @strata.size and result >= 1

  @clusters.size - @strata.size
}

// Whether the two have the same choices and counts, and the same clusters under the same numbers,
// which `==` on a Set doesn't ask.
pub fn Design.is_same(self, other: Design) -> Bool {
  claim result
    == (@single_cluster == other.single_cluster
      and @counts?.given == other.counts?.given
      and @clusters.keys() == other.clusters.keys())

  if @single_cluster != other.single_cluster
      or not @has_same_counts(other)
      or @clusters.size != other.clusters.size {
    return false
  }

  for number in 0..@clusters.size {
    if @clusters.key_at(number) != other.clusters.key_at(number) { return false }
  }

  true
}

fn Design.has_same_counts(self, other: Design) -> Bool {
  if @counts is some(own) {
    return other.counts is some(theirs) and own.given == theirs.given
  }

  other.counts is none
}

// Whether the user said that this cluster was sure to be chosen.
pub fn Design.is_certain(self, cluster: Int) -> Bool {
  @single_cluster == :certainty and @sampled_in(@stratum_numbers[cluster]) == 1
}

// Whether this stratum has no variance of its own, and takes the average of the others'.
pub fn Design.borrows_variance(self, stratum: Int) -> Bool {
  @single_cluster == :average and @sampled_in(stratum) == 1
}

// Returns the share of the clusters in this one's stratum that weren't sampled, or 1 if it has no
// count.
pub fn Design.unsampled_share_at(self, cluster: Int) -> F64 {
  if @counts is some(counts) { counts.corrections[cluster].unsampled_share } else { 1.0 }
}

fn Design.sampled_in(self, stratum: Int) -> Size { @strata.value_at(stratum).size }

// Takes each cluster's deviation, and returns what's left of it in a corrected error.
pub fn Counts.correct(self, deviations: [F64]) -> List<F64> {
  require deviations.size == @corrections.size

  var corrected = copy deviations
  for cluster, edit deviation in corrected { deviation *= @corrections[cluster].factor }
  corrected
}

// Takes each cluster's deviation, and returns the norm of those that contribute.
pub fn Counts.norm_of_contributing(self, deviations: [F64]) -> F64 {
  require deviations.size == @corrections.size

  var contributing = copy deviations
  for cluster, edit deviation in contributing {
    if not @is_contributing(cluster) { deviation = 0.0 }
  }

  norm(contributing)
}

// A cluster contributes to a corrected error unless its stratum was sampled whole. Even then it
// does, if a stratum that wasn't borrows its variance.
pub fn Counts.is_contributing(self, cluster: Int) -> Bool { @corrections[cluster].factor != 0.0 }

fn numbers_by_stratum(clusters: [Cluster]) -> Map<Text, List<Int>> {
  claim are_grouped(clusters, clusters.size, result)
  claim every _, numbers in result { result.size + numbers.size - 1 <= clusters.size }

  var strata = Map<Text, List<Int>>()
  for number, cluster in clusters {
    invariant are_grouped(clusters, number, strata)
    invariant strata.size <= number
    invariant every _, numbers in strata { strata.size + numbers.size - 1 <= number }

    strata.get_or_insert(cluster.stratum, []).push(number)
  }

  strata
}

// Each of the first `count` clusters is listed once, under its own stratum, and nothing else is.
spec fn are_grouped(clusters: [Cluster], count: Int, strata: Map<Text, List<Int>>) -> Bool {
  every number in 0..count {
    strata.get(clusters[number].stratum) is some(numbers) and numbers.has(number)
  }
    and every stratum, numbers in strata {
      numbers.size > 0
        and every number in numbers { 0 <= number < count and clusters[number].stratum == stratum }
        and every i in 1..numbers.size { numbers[i - 1] < numbers[i] }
    }
}

spec fn has_partner(sampled: [Cluster], cluster: Cluster) -> Bool {
  any other in sampled {
    other.stratum == cluster.stratum and other.label != cluster.label
  }
}

proof fn partners_share_a_list(
  sampled: [Cluster],
  distinct: [Cluster],
  strata: Map<Text, List<Int>>,
  cluster: Cluster,
) {
  require sampled.has(cluster), distinct.all_distinct(other => other)
  require every other: Cluster { distinct.has(other) == sampled.has(other) }
  require are_grouped(distinct, distinct.size, strata)

  claim strata.has(cluster.stratum)
  claim has_partner(sampled, cluster) == (strata[cluster.stratum].size > 1)

  numbers = strata[cluster.stratum]
  if numbers.size > 1 { prove distinct[numbers[0]] != distinct[numbers[1]] }
}
