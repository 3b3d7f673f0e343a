// Checks that rounding neither makes up an error bar nor hides one. The samples are made of whole
// numbers, so the right answer is known, and are passed in units that floats can't hold exactly.

import random
import survey { Draw, Estimate, Method, Sample, SingleCluster }

data Record { stratum: Int, cluster: Int, weight: Int, y: Int, x: Int }

fn sample_of(records: [Record], single_cluster: SingleCluster, method: Method) -> Sample<Record> {
  Sample<Record>.new(
    records,
    record => Draw {
      stratum: "{record.stratum}",
      cluster: "{record.cluster}",
      weight: 1.3 * F64(record.weight),
    },
    single_cluster,
    method,
  )
}

fn ratio_in(sample: Sample<Record>) -> Estimate {
  sample.ratio(record => 0.7 * F64(record.y), record => 0.1 * F64(record.x))
}

// Returns the stratum of each of at most 40 clusters. The first is alone in its own.
fn strata(edit rng: random.Rng) -> List<Int> {
  List.filled_by(rng.between(5, 40), cluster => if cluster == 0 { 3 } else { rng.below(3) })
}

// Returns clusters whose totals all have the same ratio, though their records don't. Denominators
// have both signs, and may nearly cancel within each cluster, or else between them. What's left of
// them is on the side of `sign`.
fn clusters_alike(sign: Int, edit rng: random.Rng) -> List<Record> {
  ratio = rng.between(-9, 9)
  (within, between) = (Int(10).pow(rng.below(6)), rng.between(0, 1) * Int(10).pow(rng.below(4)))
  var records = List<Record>(), owed = 0
  for cluster, stratum in strata(edit rng) {
    // Each total is `sign` more than a multiple of the prime 41, so that no denominator comes to 0,
    // even in the jackknife.
    owed = if cluster % 2 == 0 { rng.between(-between, between) } else { -owed }
    total = 41 * owed + sign
    (weight, y, x) = (rng.between(1, 3), rng.between(-9, 9), rng.between(-within, within))
    first = Record { stratum, cluster, weight, y, x }
    records.push(first)
    records.push(Record {
      ..first,
      weight: 1,
      y: ratio * total - weight * y,
      x: total - weight * x,
    })
  }

  records
}

test "a ratio has an error bar just when its clusters differ" (seed: u64, method: Method) {
  var rng = random.new(seed), records = clusters_alike(each(1, -1), edit rng)
  single_cluster = each(SingleCluster.certainty, :center, :average)
  alike = ratio_in(sample_of(records, single_cluster, method))
  expect alike.standard_error == 0.0 and alike.effective_size is none
  expect alike.concerns.has(:no_variation)

  // One more in any cluster that has another to be compared with is a real difference.
  compared = records.filter(record => records.count(other => other.stratum == record.stratum) > 2)
  records.push(Record { ..compared[rng.below(compared.size)], weight: 1, y: 1, x: 0 })
  unlike = ratio_in(sample_of(records, single_cluster, method))
  expect unlike.standard_error > 0.0 and not unlike.concerns.has(:no_variation)
}

// Returns clusters of which a few outweigh the rest by up to 1e18, or have denominators that do.
fn lopsided_clusters(edit rng: random.Rng) -> List<Record> {
  var records = List<Record>()
  for cluster, stratum in strata(edit rng) {
    heavy = if rng.chance(0.1) { Int(10).pow(rng.below(19)) } else { 1 }
    large = if rng.chance(0.03) { Int(10).pow(rng.below(19)) } else { 1 }
    for _ in 0..rng.between(1, 3) {
      (weight, x) = (heavy * rng.between(1, 3), large * rng.between(1, 3))
      records.push(Record { stratum, cluster, weight, y: rng.between(1000, 1009), x })
    }
  }

  records
}

// The jackknife for a ratio, which sums the records again without each cluster. Every term is above
// 0, so plain sums lose nothing. A cluster that's alone is compared with the whole sample.
fn slow_error(records: [Record], x_of: fn(Record) -> F64) -> F64 {
  clusters = Set.of(records.map(record => (record.stratum, record.cluster))).keys()
  whole = reweighted(records, x_of, _ => 1.0)
  var variance = 0.0
  for (stratum, cluster) in clusters {
    in_stratum = clusters.count(other => other.0 == stratum)
    is_alone = in_stratum == 1
    n = F64(if is_alone { clusters.size } else { in_stratum })
    replicate = reweighted(records, x_of, record => {
      if record.cluster == cluster { return 0.0 }
      if is_alone or record.stratum == stratum { n / (n - 1.0) } else { 1.0 }
    })

    variance += ((n - 1.0) / n).powi(if is_alone { 2 } else { 1 }) * (replicate - whole).powi(2)
  }

  variance.sqrt()
}

fn reweighted(records: [Record], x_of: fn(Record) -> F64, factor: fn(Record) -> F64) -> F64 {
  records.sum(record => factor(record) * F64(record.weight) * F64(record.y))
    / records.sum(record => factor(record) * F64(record.weight) * x_of(record))
}

fn has_error(found: Estimate, expected: F64) -> Bool {
  found.standard_error.is_near(expected, 1e-12 * (found.value + expected))
}

test "the jackknife is exact however unequal the clusters are" (seed: u64) {
  var rng = random.new(seed)
  records = lopsided_clusters(edit rng)
  sample = sample_of(records, :center, :jackknife)
  expect has_error(sample.mean(record => F64(record.y)), slow_error(records, _ => 1.0))
  expect has_error(
    sample.ratio(record => F64(record.y), record => F64(record.x)),
    slow_error(records, record => F64(record.x)),
  )

  // It mustn't take the rounding in a large cluster for variation, either.
  expect sample.mean(_ => 0.7).standard_error == 0.0
  expect sample.ratio(record => 0.7 * F64(record.x), record => F64(record.x)).standard_error == 0.0
}

// The values are still exact as floats, and so are their residuals, since each denominator is 1 or
// 2. But the estimate is rounded by about a hundredth.
test "adding a large number to a mean or a ratio doesn't change the jackknife's error" (seed: u64) {
  var rng = random.new(seed), records = List<Record>()
  for cluster, stratum in strata(edit rng) {
    (weight, x) = (rng.between(1, 3), Int(2).pow(rng.below(2)))
    records.push(Record { stratum, cluster, weight, y: 10 * cluster + rng.below(10), x })
  }

  sample = sample_of(records, :center, :jackknife)
  large = each(1e12, -1e13, 1e14)
  mean = sample.mean(record => F64(record.y) + large)
  expect (mean.standard_error / slow_error(records, _ => 1.0)).is_near(1.0, 1e-11)

  ratio = sample.ratio(record => F64(record.y) + large * F64(record.x), record => F64(record.x))
  expect (ratio.standard_error / slow_error(records, record => F64(record.x))).is_near(1.0, 1e-11)
}
