// Passes closures that have effects. A user's release has to prove the package's type claims and
// each `proved require` for its own closures, so `stet prove` fails here if one needs them pure.

import survey { Draw, Sample }

const records = 1000

fn main() {
  var draws = 0, keys = 0, reads = 0
  sample = Sample<Int>.new(List.filled_by(records, n => n), n => {
    draws += 1
    Draw { cluster: "{n}", weight: 1.0 }
  })

  // Each key is asked for once, so even arbitrary ones put every member in just one group.
  groups = sample.subgroups_by(_ => {
    keys += 1
    keys % 3
  })

  var sum = 0.0
  for _, group in groups {
    sum += group.total(n => {
      reads += 1
      F64(n)
    }).value
  }

  if [draws, keys, reads] != [records, records, records] or sum != 499_500.0 {
    panic("{draws} draws, {keys} keys and {reads} reads gave a total of {sum}")
  }

  check_other_estimates(sample)
  check_comparisons(sample)
}

// Each of these five closures is called once for each member, and answers differently every time.
fn check_other_estimates(sample: Sample<Int>) {
  var calls = 0
  half = sample.subgroup(_ => next(edit calls) <= 500.0)
  mean = half.mean(_ => next(edit calls)).value
  median = half.percentile(_ => next(edit calls), 50.0).value
  var others = 0
  ratio = half.ratio(_ => next(edit calls), _ => next(edit others)).value
  if [calls, others] != [2500, 500] or [mean, median, ratio] != [1250.5, 1750.0, 2250.5 / 250.5] {
    panic("{calls} and {others} calls gave {mean}, {median} and {ratio}")
  }
}

// Each side's closures are called once for each of its members, too.
fn check_comparisons(sample: Sample<Int>) {
  var a = 0, b = 0, c = 0, d = 0
  half = sample.subgroup(n => n < 500)
  totals = sample.compare_totals(_ => next(edit a), half, _ => next(edit b)).difference
  means = sample.compare_means(_ => next(edit a), half, _ => next(edit b)).difference
  ratios = sample.compare_ratios(
    _ => next(edit a),
    _ => next(edit c),
    half,
    _ => next(edit b),
    _ => next(edit d),
  ).difference
  if [a, b, c, d] != [3000, 1500, 1000, 500]
      or [totals, means, ratios] != [375_250.0, 750.0, 2500.5 / 500.5 - 1250.5 / 250.5] {
    panic("{[a, b, c, d]} calls gave {totals}, {means} and {ratios}")
  }
}

fn next(edit count: Int) -> F64 {
  count += 1
  F64(count)
}
