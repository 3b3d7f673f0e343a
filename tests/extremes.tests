// Gives the package floats of every size, where the model's plain arithmetic can't follow.

import survey { Draw, Estimate, Method, Problem, Sample, SingleCluster }

type Small = Int where 0 <= it <= 3
type Fraction = F64 where 0.0 < it < 1.0

data Record { is_urban: Bool, cluster: Small, weight: F64, y: F64, x: F64 }

// Any refusal will do, but no number that comes back may be infinite or out of order.
fn check(estimate: fn() -> Estimate fails Problem) {
  found = estimate() catch problem {
    if problem is :members_in_one_cluster(value) { expect value.is_finite() }
    return
  }

  expect [found.low, found.high, found.standard_error, found.effective_size else 0.0].all(
    number => number.is_finite()
  )
  expect found.low <= found.value <= found.high
}

test "no floats cause a panic, or an answer that isn't finite" (
  records: List<Record>,
  single_cluster: SingleCluster,
  method: Method,
  confidence: Fraction,
  share: Fraction,
) {
  is_stratified = each(false, true)
  sample = Sample<Record>.new(
    records,
    record => Draw {
      stratum: "{is_stratified and record.is_urban}",
      cluster: "{record.cluster}",
      weight: record.weight.abs(),
    },
    single_cluster,
    method,
  ) catch _ {
    return
  }

  for group in [sample, sample.subgroup(record => record.y.is_finite() and record.x.is_finite())] {
    for (level, percent) in [(0.95, 50.0), (confidence, 100.0 * share)] {
      check(() => group.total(record => record.y, level))
      check(() => group.mean(record => record.y, level))
      check(() => group.ratio(record => record.y, record => record.x, level))
      check(() => group.percentile(record => record.y, percent, level))
    }
  }
}
