// Turns the members' answers into a graded estimate. The user's closures have all been called by
// now, so what's proved here holds whatever those do, and needn't be proved again for each one.

import ./estimate {
  Estimate, Interval, critical_value, discounts_zeros, is_graded_by_weight, report,
}
import ./estimators
import ./observation { Observation }
import ./percentiles
import ./plan { Plan }
import ./problem { Problem }
import ./weighing { weigh }

pub fn total(plan: Plan, observations: [Observation], confidence: F64) -> Estimate fails Problem {
  claim if succeeds {
    has_true_sizes_and_concerns(result, plan, observations)
      and not result.concerns.has(:beyond_the_data)
  }

  claim if succeeds {
    is_graded_by_weight(result, weigh(plan.design, observations, :total))
      and discounts_zeros(result, observations)
  }

  claim if 0.0 < confidence < 1.0 { succeeds or fails :overflow }
  claim never fails :bad_value(_)

  critical = critical_value(plan.design, confidence)
  statistic = estimators.total(plan, observations)
  report(plan.design, observations, :total, statistic, Interval.around(statistic, critical))
}

pub fn mean(plan: Plan, observations: [Observation], confidence: F64) -> Estimate fails Problem {
  claim if succeeds { has_true_sizes_and_concerns(result, plan, observations) }
  claim if succeeds {
    is_graded_by_weight(result, weigh(plan.design, observations, :mean))
  }

  claim never fails :bad_value(_)

  critical = critical_value(plan.design, confidence)
  statistic = estimators.ratio(plan, observations)
  interval = Interval.around_mean(statistic, critical, observations)
  report(plan.design, observations, :mean, statistic, interval)
}

pub fn ratio(plan: Plan, observations: [Observation], confidence: F64) -> Estimate fails Problem {
  claim if succeeds {
    has_true_sizes_and_concerns(
      result,
      plan,
      observations.filter(one => one.value != 0.0 or one.denominator != 0.0),
    ) and not result.concerns.has(:beyond_the_data)
  }

  claim if succeeds {
    is_graded_by_weight(
      result,
      weigh(
        plan.design,
        observations.filter(one => one.value != 0.0 or one.denominator != 0.0),
        :ratio,
      ),
    )
  }

  claim never fails :bad_value(_)

  critical = critical_value(plan.design, confidence)

  // A record of 0 over 0 says nothing about the ratio. Counting it would let a yield per acre from
  // three farms in a thousand homes pass for reliable.
  relevant = observations.filter(one => one.value != 0.0 or one.denominator != 0.0)
  if relevant.is_empty() and not observations.is_empty() { fail :zero_denominator }
  statistic = estimators.ratio(plan, relevant)
  report(plan.design, relevant, :ratio, statistic, Interval.around(statistic, critical))
}

pub fn percentile(
  plan: Plan,
  observations: [Observation],
  percent: F64,
  confidence: F64,
) -> Estimate fails Problem {
  claim if succeeds { has_true_sizes_and_concerns(result, plan, observations) }
  claim if succeeds {
    is_graded_by_weight(result, weigh(plan.design, observations, :mean))
  }

  claim never fails :bad_value(_)

  if not (0.0 < percent < 100.0) { fail :bad_percent }
  critical = critical_value(plan.design, confidence)
  found = percentiles.woodruff(plan, observations, percent / 100.0, critical)
  report(plan.design, observations, :mean, found.statistic, found.interval)
}

// Whether the estimate has the whole design's degrees of freedom, and a size and a grade that are
// true to these observations.
pub spec fn has_true_sizes_and_concerns(
  found: Estimate,
  plan: Plan,
  observations: [Observation],
) -> Bool {
  found.degrees_of_freedom == plan.design.clusters.size - plan.design.strata.size
    and found.sample_size == observations.size
    and (if plan.design.counts is none {
      found.concerns.has(:tied_values) == (found.spread == :tied)
    })
    and ((found.grade == :unreliable and found.concerns.has(:few_clusters))
      or Set.of(observations.map(one => one.cluster)).size >= 5)
    and not (found.concerns.has(:beyond_the_data)
      and observations.any(one => one.value < found.low)
      and observations.any(one => one.value > found.high))
}
