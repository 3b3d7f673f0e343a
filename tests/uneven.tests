// Checks that an estimate is graded down when a few of its clusters carry it.

import survey { Draw, Estimate, Method, Sample, SingleCluster }

data Record { stratum: Int = 0, cluster: Int, weight: F64 = 1.0, y: F64, x: F64 = 1.0 }

fn sample_of(
  records: [Record],
  single_cluster: SingleCluster = :refuse,
  method: Method = :linearization,
) -> Sample<Record> {
  Sample<Record>.new(
    records,
    record => Draw {
      stratum: "{record.stratum}",
      cluster: "{record.cluster}",
      weight: record.weight,
    },
    single_cluster,
    method,
  )
}

fn verdict(found: Estimate) -> Text {
  ([found.grade.name] + found.concerns.map(concern => concern.name)).join(" ")
}

// Takes how many pupils each school has. Their scores are `y`.
fn pupils_in(schools: [Size]) -> List<Record> {
  var pupils = List<Record>()
  for cluster, count in schools {
    for pupil in 0..count {
      pupils.push(Record { cluster, y: F64(90 + cluster + pupil % 2 * 30) })
    }
  }

  pupils
}

fn one_large_school() -> List<Record> {
  pupils_in(List.filled_by(20, school => if school == 10 { 200 } else { 2 }))
}

test "a mean or a median is unreliable if one school has most of the pupils" {
  mean = sample_of(one_large_school()).mean(pupil => pupil.y)
  expect mean.value.is_near(114.916, 1e-3) and mean.standard_error.is_near(0.234387, 1e-6)

  sample = sample_of(one_large_school(), method: each(Method.all))
  median = sample.percentile(pupil => pupil.y, 50.0)
  expect median.value == 109.0 and verdict(median) == "unreliable dominant_clusters"
  expect verdict(sample.mean(pupil => pupil.y)) == "unreliable dominant_clusters"
  expect verdict(sample.subgroup(pupil => pupil.cluster != 10).mean(pupil => pupil.y)) == "reliable"
}

test "a large school doesn't count against a mean if it was sure to be chosen" {
  pupils = one_large_school()
    .map(pupil => Record { ..pupil, stratum: if pupil.cluster == 10 { 1 } else { 0 } })
  certain = sample_of(pupils, :certainty).mean(pupil => pupil.y)
  expect certain.standard_error.is_near(0.222597, 1e-6) and verdict(certain) == "reliable"

  uncertain = sample_of(pupils, each(:center, :average)).mean(pupil => pupil.y)
  expect verdict(uncertain) == "unreliable dominant_clusters"
}

test "a mean's grade falls as one school's weight rises" {
  // The counts by weight are 8.783, 7.840, 4.738 and 4.455.
  (heavy, expected) = each(
    (8.0, "reliable"),
    (9.0, "caution uneven_clusters"),
    (15.0, "caution uneven_clusters"),
    (16.0, "unreliable dominant_clusters"),
  )
  pupils = pupils_in(List.filled(20, 8))
    .map(pupil => Record { ..pupil, weight: if pupil.cluster == 10 { heavy } else { 1.0 } })
  expect verdict(sample_of(pupils).mean(pupil => pupil.y)) == expected
}

test "one large farm carries a ratio and a total, but not the mean of the farms' yields" {
  // A farm grows `y` tons on `x` acres.
  sample = sample_of(List.filled_by(40, cluster => {
    acres = if cluster == 0 { 2000.0 } else { 10.0 }
    Record { cluster, weight: 5.0, y: acres * F64(2 + (cluster + 1) % 3), x: acres }
  }))

  ratio = sample.ratio(farm => farm.y, farm => farm.x)
  expect ratio.value == 3.0 and verdict(ratio) == "unreliable dominant_clusters"

  total = sample.total(farm => farm.y)
  expect total.value == 35_850.0
  expect verdict(total) == "unreliable dominant_clusters very_large_error"

  mean = sample.mean(farm => farm.y / farm.x)
  expect mean.value == 3.0 and verdict(mean) == "reliable"
}

test "a count of four and a half rounds up, whatever the weights' unit" {
  weight = each(1.0, 0.1, 1e-200, 1e200)
  (first, expected) = each(
    (Size(12), "caution few_comparisons"),
    (14, "unreliable dominant_clusters few_comparisons"),
  )
  pupils = pupils_in([first, 6, 6, 6, 6]).map(pupil => Record { ..pupil, weight })
  expect verdict(sample_of(pupils).mean(pupil => pupil.y)) == expected
}
