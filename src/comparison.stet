// Compares two estimates from one sample. Their groups share clusters, so the difference's error
// comes from each cluster's effects on both, and not from the two errors. Percentiles can't be
// compared, since ties make that interval too narrow.

import ./analysis { has_true_sizes_and_concerns }
import ./effects { Effects }
import ./estimate {
  Estimate, Interval, critical_value, discounts_zeros, error_bar, is_graded_by_weight,
}
import ./estimators { Statistic }
import ./kind { Kind }
import ./linearization
import ./observation { Observation }
import ./plan { Plan }
import ./problem { Problem }
import ./reliability { Concern, Contrast, Grade, concerns_about_contrast, grade_for }
import ./student
import ./weighing { weigh }

pub type Comparison {
  // Each side's estimate, just as it is alone.
  pub readonly first: Estimate,
  pub readonly second: Estimate,
  // The first minus the second. The rest of the numbers are about this.
  pub readonly difference: F64,
  pub readonly standard_error: F64,
  // The ends of the confidence interval.
  pub readonly low: F64,
  pub readonly high: F64,
  // The sampled clusters minus the strata.
  pub readonly degrees_of_freedom: Int,
  // The two-sided p-value for no difference. It's none if the standard error is 0.
  pub readonly p_value: F64?,
  pub readonly grade: Grade,
  // The reasons for the grade, with the most serious first. Most of them speak of a side.
  pub readonly concerns: List<Concern>,
}
  claim @difference == @first.value - @second.value
  claim @low <= @difference <= @high and @low.is_finite() and @high.is_finite()
  claim @standard_error >= 0.0 and @standard_error.is_finite()
  claim (@p_value is none) == (@standard_error == 0.0)
  claim (@grade == :reliable) == @concerns.is_empty()
  claim if @concerns.any(concern => concern.grade == :unreliable) { @grade == :unreliable }
  claim not @concerns.has(:large_error) and not @concerns.has(:very_large_error)
  claim every side in [@first, @second] {
    every concern in side.concerns {
      @concerns.has(concern)
        or concern == :large_error
        or concern == :very_large_error
        or (concern == :tied_values and side.spread != :tied)
    }
  }
  claim if @first.sample_size < 30 or @second.sample_size < 30 { @grade == :unreliable }
  claim if @grade == :reliable { @standard_error > 0.0 and @low < @high }

pub Comparison is Equal

// What one record says on one side. The denominators of a total and a mean are all 1.
pub data Answer { value: F64, denominator: F64 }

// What a record outside the group counts as.
table outsider(kind: Kind) -> Answer? {
  :total => Answer { value: 0.0, denominator: 1.0 }
  :mean  => none
  :ratio => Answer { value: 0.0, denominator: 0.0 }
}

// What a comparison needs to know about each of its sides. There's an answer for every record of
// the sample, by its index.
pub data Side { estimate: Estimate, effects: Effects, answers: List<Answer?> }

// `rows` has the index of each observation's record. This fails just as the estimate would alone.
pub fn Side.new(
  plan: Plan,
  kind: Kind,
  rows: [Int],
  observations: [Observation],
  confidence: F64,
) -> Side fails Problem {
  claim if succeeds and kind != :ratio {
    has_true_sizes_and_concerns(result.estimate, plan, observations)
      and is_graded_by_weight(result.estimate, weigh(plan.design, observations, kind))
  }

  spec relevant = observations.filter(one => one.value != 0.0 or one.denominator != 0.0)
  claim if succeeds and kind == :ratio {
    has_true_sizes_and_concerns(result.estimate, plan, relevant)
      and is_graded_by_weight(result.estimate, weigh(plan.design, relevant, kind))
  }

  claim if succeeds and kind == :total { discounts_zeros(result.estimate, observations) }
  claim if succeeds { has_answers(result.answers, plan, kind, rows, observations) }

  alone = match kind {
    :total => analysis.total(plan, observations, confidence)
    :mean => analysis.mean(plan, observations, confidence)
    :ratio => analysis.ratio(plan, observations, confidence)
  }

  effects = match kind {
    :total => linearization.effects_on_total(plan.design, observations)
    :mean | :ratio => estimators.effects_on_ratio(plan, observations, alone.value)
  }

  var answers = List.filled(plan.records.size, outsider(kind))
  for at, one in observations {
    answers[rows[at]] = Answer { value: one.value, denominator: one.denominator }
  }

  Side { estimate: alone, effects, answers }
}

// Each record has its own observation's answer, or if it has none, an outsider's.
pub spec fn has_answers(
  answers: [Answer?],
  plan: Plan,
  kind: Kind,
  rows: [Int],
  observations: [Observation],
) -> Bool {
  answers.size == plan.records.size
    and observations.size <= rows.size
    and every row, answer in answers {
      if rows[..observations.size].has(row) {
        any at, one in observations {
          rows[at] == row
            and identical(answer, some(Answer { value: one.value, denominator: one.denominator }))
        }
      } else {
        identical(answer, outsider(kind))
      }
    }
}

pub fn between(plan: Plan, first: Side, second: Side, confidence: F64) -> Comparison fails Problem {
  claim if succeeds {
    identical(result.first, first.estimate)
      and identical(result.second, second.estimate)
      and result.degrees_of_freedom == plan.design.clusters.size - plan.design.strata.size
  }

  claim if succeeds {
    result.concerns.has(:few_differences)
      == have_few_differences(plan, first.answers, second.answers)
  }

  claim if 0.0 < confidence < 1.0 { succeeds or fails :overflow }

  difference = first.estimate.value - second.estimate.value
  errors = first.effects.minus(second.effects, plan.design).errors(plan.design)
  statistic = Statistic { value: difference, errors, effective_size: none }
  interval = Interval.around(statistic, critical_value(plan.design, confidence))
  bar = error_bar(statistic, interval)
  standard_error = bar.standard_error

  // An error that has lost digits would give a p-value that has too.
  if 0.0 < standard_error < F64.smallest_normal() { fail :overflow }

  degrees_of_freedom = plan.design.degrees_of_freedom()
  p_value = if standard_error == 0.0 {
    none
  } else {
    some(student.p_value(difference.abs() / standard_error, degrees_of_freedom))
  }

  differing = clusters_of_differences(plan, first.answers, second.answers)
  concerns = concerns_about_contrast(Contrast {
    bar,
    concerns_of_sides: first.estimate.concerns + second.estimate.concerns,
    spreads_of_sides: (first.estimate.spread, second.estimate.spread),
    records: differing.size,
    clusters: Set.of(differing).size,
  })

  Comparison {
    first: first.estimate,
    second: second.estimate,
    difference,
    standard_error,
    low: interval.low,
    high: interval.high,
    degrees_of_freedom,
    p_value,
    grade: grade_for(concerns),
    concerns,
  }
}

// Whether a record with these answers on the two sides tells them apart.
fn differ(first: Answer?, second: Answer?) -> Bool {
  claim result == tells_apart(first, second)

  match (first, second) {
    (some(one), some(other)) =>
      are_apart(one.value, other.value) or are_apart(one.denominator, other.denominator)
    (none, none) => false
    else => true
  }
}

// A gap of up to 1e-12 of the larger may just be rounding in the user's data, as from a change of
// units. It's the gap that's scaled, since near the limit that's exact, even for the tiniest
// floats.
fn are_apart(one: F64, other: F64) -> Bool {
  (one - other).abs() * 1e12 > max(one.abs(), other.abs())
}

// Whether the records that tell two sides apart are fewer than 30, or lie in fewer than 5 clusters.
pub spec fn have_few_differences(plan: Plan, first: [Answer?], second: [Answer?]) -> Bool {
  require first.size >= plan.records.size, second.size >= plan.records.size

  rows = range_list(0, plan.records.size).filter(row => tells_apart(first[row], second[row]))
  rows.size < 30 or Set.of(rows.map(row => plan.records[row].cluster)).size < 5
}

// The claims' own statement of when a record tells two sides apart. It mustn't call `differ` or
// `are_apart`, or a slip in those would change the claims too.
spec fn tells_apart(first: Answer?, second: Answer?) -> Bool {
  if first is some(one) and second is some(other) {
    return exceeds_allowance(one.value, other.value)
      or exceeds_allowance(one.denominator, other.denominator)
  }

  (first is none) != (second is none)
}

// Whether the gap between two numbers is more than 1e-12 of each one's magnitude.
spec fn exceeds_allowance(one: F64, other: F64) -> Bool {
  scaled_gap = (one - other).abs() * 1e12
  scaled_gap > one.abs() and scaled_gap > other.abs()
}

// Returns the cluster of each record that tells the sides apart. One with no weight is in neither
// group, so it never does.
fn clusters_of_differences(plan: Plan, first: [Answer?], second: [Answer?]) -> List<Int> {
  claim result
    == range_list(0, plan.records.size)
      .filter(row => tells_apart(first[row], second[row]))
      .map(row => plan.records[row].cluster)

  var clusters = List<Int>()
  for row, record in plan.records {
    if differ(first[row], second[row]) { clusters.push(record.cluster) }
  }

  clusters
}
