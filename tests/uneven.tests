// Checks the count by weight, which grades an estimate down when a few of its clusters carry it.

import random
import survey { Estimate, Method, Problem, SingleCluster }
import ./helpers { sample_of, verdict }
import ./records { Record, any_factor, any_unit }

fn concerns_by_weight(found: Estimate) -> Text {
  names = found.concerns.map(concern => concern.name)
  names.filter(name => name == "dominant_clusters" or name == "uneven_clusters").join(" ")
}

// Takes how many pupils each school has. Their scores are `y`.
fn pupils_in(schools: [Size]) -> List<Record> {
  var pupils = List<Record>()
  for cluster, count in schools {
    for pupil in 0..count {
      pupils.push(Record { cluster, y: F64(90 + cluster + pupil % 2 * 30) })
    }
  }

  pupils
}

fn one_large_school() -> List<Record> {
  pupils_in(List.filled_by(20, school => if school == 10 { 200 } else { 2 }))
}

test "a mean or a median is unreliable if one school has most of the pupils" {
  mean = sample_of(one_large_school()).mean(pupil => pupil.y)
  expect mean.value.is_near(114.916, 1e-3) and mean.standard_error.is_near(0.234387, 1e-6)

  sample = sample_of(one_large_school(), method: each(Method.all))
  median = sample.percentile(pupil => pupil.y, 50.0)
  expect median.value == 109.0 and verdict(median) == "unreliable dominant_clusters"
  expect verdict(sample.mean(pupil => pupil.y)) == "unreliable dominant_clusters"
  expect verdict(sample.subgroup(pupil => pupil.cluster != 10).mean(pupil => pupil.y)) == "reliable"
}

test "a large school doesn't count against a mean if it was sure to be chosen" {
  pupils = one_large_school()
    .map(pupil => Record { ..pupil, stratum: if pupil.cluster == 10 { 1 } else { 0 } })
  certain = sample_of(pupils, :certainty).mean(pupil => pupil.y)
  expect certain.standard_error.is_near(0.222597, 1e-6) and verdict(certain) == "reliable"

  uncertain = sample_of(pupils, each(:center, :average)).mean(pupil => pupil.y)
  expect verdict(uncertain) == "unreliable dominant_clusters dominant_strata"
}

test "a mean's grade falls as one school's weight rises" {
  // The counts by weight are 8.783, 7.840, 4.738 and 4.455.
  (heavy, expected) = each(
    (8.0, "reliable"),
    (9.0, "caution uneven_clusters"),
    (15.0, "caution uneven_clusters"),
    (16.0, "unreliable dominant_clusters"),
  )
  pupils = pupils_in(List.filled(20, 8))
    .map(pupil => Record { ..pupil, weight: if pupil.cluster == 10 { heavy } else { 1.0 } })
  expect verdict(sample_of(pupils).mean(pupil => pupil.y)) == expected
}

test "one large farm carries a ratio and a total, but not the mean of the farms' yields" {
  // A farm grows `y` tons on `x` acres.
  sample = sample_of(List.filled_by(40, cluster => {
    acres = if cluster == 0 { 2000.0 } else { 10.0 }
    Record { cluster, weight: 5.0, y: acres * F64(2 + (cluster + 1) % 3), x: acres }
  }))

  ratio = sample.ratio(farm => farm.y, farm => farm.x)
  expect ratio.value == 3.0 and verdict(ratio) == "unreliable dominant_clusters"

  total = sample.total(farm => farm.y)
  expect total.value == 35_850.0
  expect verdict(total) == "unreliable dominant_clusters very_large_error"

  mean = sample.mean(farm => farm.y / farm.x)
  expect mean.value == 3.0 and verdict(mean) == "reliable"
}

test "a count of four and a half rounds up, whatever the weights' unit" {
  weight = each(1.0, 0.1, 1e-200, 1e200)
  (first, expected) = each(
    (Size(12), "caution few_comparisons"),
    (14, "unreliable dominant_clusters few_comparisons"),
  )
  pupils = pupils_in([first, 6, 6, 6, 6]).map(pupil => Record { ..pupil, weight })
  expect verdict(sample_of(pupils).mean(pupil => pupil.y)) == expected
}

// Returns records of whole numbers, in clusters of which a few may outweigh the rest, or have
// larger values or denominators. Cluster 0 is alone in its stratum, and cluster 1 shares one with
// just a cluster that has no weight.
fn uneven_records(edit rng: random.Rng) -> List<Record> {
  var records: List<Record> = [Record { stratum: 1, cluster: -1, weight: 0.0, y: 0.0 }]
  strata = rng.between(1, 3)
  for cluster in 0..rng.between(4, 24) {
    stratum = if cluster < 2 { cluster } else { 2 + rng.below(strata) }
    (weight, y, x) = (any_factor(edit rng), any_factor(edit rng), any_factor(edit rng))
    for _ in 0..rng.between(2, 6) {
      records.push(Record {
        stratum,
        cluster,
        weight: F64(weight * rng.below(4)),
        y: F64(y * rng.between(-2, 9)),
        x: F64(x * rng.between(-1, 5)),
      })
    }
  }

  records
}

fn is_alone(record: Record, records: [Record]) -> Bool {
  records.all(other => other.stratum != record.stratum or other.cluster == record.cluster)
}

// Works out the count by weight in whole numbers, so it's exact.
fn exact_count(members: [Record], size_of: fn(Record) -> F64) -> Int? {
  var sizes = Map<Int, Int>()
  for member in members {
    size = (member.weight * size_of(member).abs()).to_int() else panic("it's a whole number")
    sizes.get_or_insert(member.cluster, 0) += size
  }

  (sum, squares) = (sizes.values().sum(), sizes.values().sum(size => size * size))
  if sum == 0 { none } else { (2 * sum * sum + squares) / (2 * squares) }
}

fn check_count(count: Int?, estimate: fn() -> Estimate fails Problem) {
  found = estimate() catch problem {
    // These few are refused whatever they weigh. The model checks when.
    expect problem is :members_in_one_cluster(_)
      | :zero_denominator
      | :zero_denominator_without(_, _)
    return
  }

  names = found.concerns.map(concern => concern.name)
  is_below_5 = count is some(clusters) and clusters < 5
  is_5_to_8 = count is some(clusters) and 5 <= clusters <= 8
  if is_below_5 { expect found.grade == :unreliable }
  if is_5_to_8 { expect found.grade != :reliable }
  expect names.has("dominant_clusters") == (is_below_5 and not names.has("few_clusters"))
  expect names.has("uneven_clusters") == (is_5_to_8 and not names.has("few_comparisons"))
}

test "every estimate is graded by its count by weight, in any units" (seed: u64, method: Method) {
  var rng = random.new(seed)
  records = uneven_records(edit rng)
  single_cluster = each(SingleCluster.certainty, :center, :average)
  (weight, y, x) = (any_unit(edit rng), any_unit(edit rng), any_unit(edit rng))
  sample = sample_of(
    records.map(record => Record { ..record, weight: weight * record.weight }),
    single_cluster,
    method,
  )

  // The subgroup may lose one value and one whole cluster.
  lost = rng.between(-2, 9)
  group = sample.subgroup(record => record.y != F64(lost) and record.cluster != lost)
  counted = records
    .filter(record => record.y != F64(lost) and record.cluster != lost)
    .filter(record => not (single_cluster == :certainty and is_alone(record, records)))

  check_count(exact_count(counted, _ => 1.0), () => group.mean(record => y * record.y))
  check_count(exact_count(counted, _ => 1.0), () => group.percentile(record => y * record.y, 50.0))
  check_count(exact_count(counted, record => record.y), () => group.total(record => y * record.y))
  check_count(
    exact_count(counted, record => record.x),
    () => group.ratio(record => y * record.y, record => x * record.x),
  )
}

test "a half rounds up in any units, and a little less doesn't" (seed: u64) {
  // These sizes give counts of exactly 4.5 and 8.5. Clusters with a value of 0 are added, so that a
  // total has plenty of comparisons.
  (sizes, at_half, below_half): (List<Int>, Text, Text) = each(
    ([2, 1, 1, 1, 1], "uneven_clusters", "dominant_clusters"),
    ([5, 5, 5, 4, 4, 3, 3, 3, 1, 1], "", "uneven_clusters"),
  )

  var rng = random.new(seed), records = List.filled_by(20, i => Record { cluster: -1 - i, y: 0.0 })
  (weight, y) = (any_unit(edit rng), any_unit(edit rng))
  for cluster, size in sizes {
    parts = rng.between(1, 100)
    for _ in 0..parts {
      records.push(Record { cluster, weight: weight * F64(size) / F64(parts), y })
    }
  }

  for (nudge, expected) in [(1.0, at_half), (1.0 + 1e-12, below_half)] {
    total =
      sample_of(records).total(record => record.y * if record.cluster == 0 { nudge } else { 1.0 })
    expect concerns_by_weight(total) == expected
  }
}

// A total's values can cancel, so it can be in range when its clusters' sizes aren't.
test "clusters are counted even if their sizes are too large for a float" {
  (heavy, expected) = each((1, ""), (4, "uneven_clusters"), (10, "dominant_clusters"))
  var records = List<Record>()
  for cluster in 0..10 {
    for _ in 0..if cluster == 0 { heavy } else { 1 } {
      for y in [1e308, -1e308] { records.push(Record { cluster, y }) }
    }
  }

  expect concerns_by_weight(sample_of(records).total(record => record.y)) == expected
}

// A cluster that was sure to be chosen can keep a total in range when the others' sizes aren't.
test "clusters are counted even if their sizes are too small for a float" {
  (heavy, expected) = each((1.0, ""), (4.0, "uneven_clusters"), (10.0, "dominant_clusters"))
  tiny = each(1e-100, 1e-162, 1e-300)
  records = List.filled_by(11, cluster => match cluster {
    0 => Record { cluster, weight: tiny * heavy, y: tiny }
    10 => Record { stratum: 1, cluster, y: 1e300 }
    else => Record { cluster, weight: tiny, y: tiny }
  })

  expect concerns_by_weight(sample_of(records, :certainty).total(record => record.y)) == expected
}

test "clusters are counted however far apart their sizes are" {
  (heavy, expected) = each((4, "dominant_clusters"), (8, "uneven_clusters"), (9, ""))
  records = List.filled_by(20, cluster => Record {
    cluster,
    weight: if cluster < heavy { 1e300 } else { 1e-300 },
    y: F64(cluster),
  })

  expect concerns_by_weight(sample_of(records).mean(record => record.y)) == expected
}

test "there's no count if no size is above 0" {
  records = List.filled_by(40, cluster => Record { cluster, y: 0.0 })
  sample = sample_of(records + [Record { stratum: 1, cluster: 0, y: each(0.0, 5.0) }], :certainty)
  expect verdict(sample.total(record => record.y)) == "unreliable few_records no_variation"
}
