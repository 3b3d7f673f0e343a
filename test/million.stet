// Runs every estimator and comparison on a million records, first in large clusters and then with a
// cluster for each record, where a jackknife that summed the records again for each would never
// finish.

import survey { Comparison, Draw, Estimate, Method, Sample }

const records = 1_000_000

fn main() {
  for cluster_size in [1000, 1] {
    for method in Method.all {
      started = Clock.monotonic()
      sample = numbers(cluster_size, method)
      check_estimates(sample, cluster_size)
      estimated = Clock.monotonic()
      check_comparisons(sample, cluster_size)
      Console.print("clusters of {cluster_size}, {method.name}: {estimated - started}")
      Console.print("  and four comparisons: {Clock.monotonic() - estimated}")
    }
  }

  for method in Method.all {
    started = Clock.monotonic()
    check_counts(method)
    Console.print("a count for each pair of records, {method.name}: {Clock.monotonic() - started}")
  }
}

// The records are the numbers from 0 up, and each cluster is a run of them.
fn numbers(cluster_size: Int, method: Method) -> Sample<Int> {
  Sample<Int>.new(
    List.filled_by(records, n => n),
    n => Draw { cluster: "{n / cluster_size}", weight: 0.1 },
    method: method,
  )
}

fn check_estimates(sample: Sample<Int>, cluster_size: Int) {
  clusters = F64(records / cluster_size)
  error = F64(cluster_size) * ((clusters + 1.0) / 12.0).sqrt()
  check("mean", sample.mean(n => F64(n)), 499_999.5, error, 1e-9)
  check("total", sample.total(n => F64(n)), 499_999.5 * 1e5, error * 1e5, 1e-9)
  check("ratio", sample.ratio(n => F64(n), _ => 2.0), 499_999.5 / 2.0, error / 2.0, 1e-9)

  // The interval's ends are whole numbers, so this error can only be close.
  median_error = 500_000.0 / (clusters - 1.0).sqrt()
  check("median", sample.percentile(n => F64(n), 50.0), 499_999.0, median_error, 1e-3)

  for _, tenth in sample.subgroups_by(n => n / 100_000) {
    check("subgroup", tenth.total(_ => 1.0), 10_000.0, 30_000.0 / (clusters - 1.0).sqrt(), 1e-9)
  }
}

fn check(name: Str, found: Estimate, value: F64, error: F64, error_tolerance: F64) {
  if not (found.value.is_near(value, 1e-12 * value)
      and found.standard_error.is_near(error, error_tolerance * error)) {
    panic("{name} is {found.value} with error {found.standard_error}, not {value} with {error}")
  }
}

// Three times each number, against the number itself, leaves twice its estimate and its error.
fn check_comparisons(sample: Sample<Int>, cluster_size: Int) {
  error = F64(cluster_size) * ((F64(records / cluster_size) + 1.0) / 12.0).sqrt()
  means = sample.compare_means(n => 3.0 * F64(n), sample, n => F64(n))
  check_gap("means", means, 999_999.0, 2.0 * error)
  totals = sample.compare_totals(n => 3.0 * F64(n), sample, n => F64(n))
  check_gap("totals", totals, 999_999.0 * 1e5, 2.0 * error * 1e5)
  ratios = sample.compare_ratios(n => 3.0 * F64(n), _ => 2.0, sample, n => F64(n), _ => 2.0)
  check_gap("ratios", ratios, 499_999.5, error)
  gain = sample.compare_means(n => F64(n) + 1000.1, sample, n => F64(n))
  check_gap("a constant gain", gain, 1000.1, 0.0)
}

fn check_gap(name: Str, found: Comparison, difference: F64, error: F64) {
  if not (found.difference.is_near(difference, 1e-12 * difference)
      and found.standard_error.is_near(error, 1e-9 * error)) {
    panic("{name} gave {found.difference} with error {found.standard_error}")
  }
}

// Each stratum has two numbers that differ by 1, so it adds 1 to a total's variance. Its count of 8
// leaves three quarters of that.
fn check_counts(method: Method) {
  strata = records / 2
  sample = Sample<Int>.new(
    List.filled_by(records, n => n),
    n => Draw { stratum: "{n / 2}", cluster: "{n}", weight: 1.0 },
    method: method,
    counts: Map.of_pairs(List.filled_by(strata, stratum => ("{stratum}", 8))),
  )

  error = (0.75 * F64(strata)).sqrt()
  check("total", sample.total(n => F64(n)), 499_999.5 * 1e6, error, 1e-9)
  check("mean", sample.mean(n => F64(n)), 499_999.5, error / 1e6, 1e-9)
  check("ratio", sample.ratio(n => F64(n), _ => 2.0), 499_999.5 / 2.0, error / 2e6, 1e-9)
  check("median", sample.percentile(n => F64(n), 50.0), 499_999.0, 1.0 / (2.0 * 1.96), 1e-3)
  means = sample.compare_means(n => 3.0 * F64(n), sample, n => F64(n))
  check_gap("means", means, 999_999.0, 2.0 * error / 1e6)
}
