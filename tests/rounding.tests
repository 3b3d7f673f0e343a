// Checks that rounding neither makes up an error bar nor hides one. The samples are made of whole
// numbers, so the right answer is known, and are passed in units that floats can't hold exactly.

import random
import survey { Draw, Estimate, Method, Sample, SingleCluster }

data Record { stratum: Int, cluster: Int, weight: Int, y: Int, x: Int }

fn sample_of(records: [Record], single_cluster: SingleCluster, method: Method) -> Sample<Record> {
  Sample<Record>.new(
    records,
    record => Draw {
      stratum: "{record.stratum}",
      cluster: "{record.cluster}",
      weight: 1.3 * F64(record.weight),
    },
    single_cluster,
    method,
  )
}

fn ratio_in(sample: Sample<Record>) -> Estimate {
  sample.ratio(record => 0.7 * F64(record.y), record => 0.1 * F64(record.x))
}

// Returns the stratum of each of at most 40 clusters. The first is alone in its own.
fn strata(edit rng: random.Rng) -> List<Int> {
  List.filled_by(rng.between(5, 40), cluster => if cluster == 0 { 3 } else { rng.below(3) })
}

// Returns clusters whose totals all have the same ratio, though their records don't. Denominators
// have both signs, and may nearly cancel within each cluster, or else between them.
fn clusters_alike(edit rng: random.Rng) -> List<Record> {
  ratio = rng.between(-9, 9)
  (within, between) = (Int(10).pow(rng.below(6)), rng.between(0, 1) * Int(10).pow(rng.below(4)))
  var records = List<Record>(), owed = 0
  for cluster, stratum in strata(edit rng) {
    // Each total is 1 more than a multiple of the prime 41, so that no denominator comes to 0, even
    // in the jackknife.
    owed = if cluster % 2 == 0 { rng.between(-between, between) } else { -owed }
    total = 41 * owed + 1
    (weight, y, x) = (rng.between(1, 3), rng.between(-9, 9), rng.between(-within, within))
    first = Record { stratum, cluster, weight, y, x }
    records.push(first)
    records.push(Record {
      ..first,
      weight: 1,
      y: ratio * total - weight * y,
      x: total - weight * x,
    })
  }

  records
}

test "a ratio has an error bar just when its clusters differ" (seed: u64, method: Method) {
  var rng = random.new(seed), records = clusters_alike(edit rng)
  single_cluster = each(SingleCluster.certainty, :center, :average)
  alike = ratio_in(sample_of(records, single_cluster, method))
  expect alike.standard_error == 0.0 and alike.effective_size is none
  expect alike.concerns.has(:no_variation)

  // One more in any cluster that has another to be compared with is a real difference.
  compared = records.filter(record => records.count(other => other.stratum == record.stratum) > 2)
  records.push(Record { ..compared[rng.below(compared.size)], weight: 1, y: 1, x: 0 })
  unlike = ratio_in(sample_of(records, single_cluster, method))
  expect unlike.standard_error > 0.0 and not unlike.concerns.has(:no_variation)
}
