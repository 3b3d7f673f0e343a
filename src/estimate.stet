// What the user gets back.

import ./design { Design }
import ./estimators { Statistic }
import ./kind { Kind }
import ./observation { Observation }
import ./problem { Problem }
import ./reliability { Concern, ErrorBar, Evidence, Grade, Spread, concerns_about, grade_for }
import ./student
import ./sums { is_magnitude }
import ./weighing { ByWeight, weigh }

pub type Estimate {
  pub readonly value: F64,
  pub readonly standard_error: F64,
  // The ends of the confidence interval.
  pub readonly low: F64,
  pub readonly high: F64,
  // The sampled clusters minus the strata. A subgroup has as many as the whole sample.
  pub readonly degrees_of_freedom: Int,
  // How many records the estimate is based on.
  pub readonly sample_size: Int,
  // How many a simple random sample would need, to be as precise. It's none if there's no
  // error to measure that by.
  pub readonly effective_size: F64?,
  pub readonly grade: Grade,
  // The reasons for the grade, with the most serious first.
  pub readonly concerns: List<Concern>,
  // What its interval would be like without counts, which a comparison goes by.
  internal readonly spread: Spread,
}
  claim @low <= @value <= @high and @low.is_finite() and @high.is_finite()
  claim @standard_error >= 0.0 and @standard_error.is_finite()
  claim if @effective_size is some(size) { size.is_finite() }
  claim (@grade == :reliable) == @concerns.is_empty()
  claim if @sample_size < 30 { @grade == :unreliable and @concerns.has(:few_records) }
  claim not @concerns.has(:few_differences)
  claim if @grade == :reliable { 0.0 < @standard_error <= 0.15 * @value.abs() * (1.0 + 1e-12) }
  claim if @grade == :reliable { @low < @high }
  // These two go by what was sampled, but for a point that would otherwise be called reliable.
  claim @concerns.has(:no_variation) == (@spread == :flat)
  claim if @spread == :tied { @concerns.has(:tied_values) }
  claim if @spread != :tied and @concerns.has(:tied_values) {
    @concerns == [:tied_values] and (@standard_error == 0.0 or @low == @high)
  }

pub Estimate is Equal

// Returns how many standard errors an interval reaches on each side of its estimate.
pub fn critical_value(design: Design, confidence: F64) -> F64 fails Problem {
  claim if succeeds { student.is_unsigned(result) }

  if not (0.0 < confidence < 1.0) { fail :bad_confidence }
  student.critical_value(confidence, design.degrees_of_freedom())
}

pub data Interval { low: F64, high: F64, spread: Spread, is_beyond_the_data: Bool = false }

// Whether neither limit is on the wrong side of the value. `report` refuses a NaN.
pub spec fn Interval.holds(self, value: F64) -> Bool { not (@low > value) and not (@high < value) }

// Whether the interval lies strictly between the smallest sampled value and the largest.
pub spec fn Interval.is_inside(self, observations: [Observation]) -> Bool {
  observations.any(one => one.value < @low) and observations.any(one => one.value > @high)
}

pub fn Interval.around(statistic: Statistic, critical: F64) -> Interval {
  claim if critical >= 0.0 and is_magnitude(statistic.errors.corrected) {
    result.holds(statistic.value)
  }

  Statistic { value, errors, .. } = statistic
  margin = critical * errors.corrected
  full_margin = critical * errors.uncorrected
  spread = Spread.of(errors.uncorrected != 0.0, value - full_margin, value + full_margin)
  Interval { low: value - margin, high: value + margin, spread }
}

// An interval that runs past every sampled value, as one around a proportion near 0 or 1 can, shows
// that the mean's error is far from normal.
pub fn Interval.around_mean(
  mean: Statistic,
  critical: F64,
  observations: [Observation],
) -> Interval {
  interval = Interval.around(mean, critical)

  // Rounding can put a constant's mean beside it.
  if mean.errors.corrected == 0.0 { return interval }
  is_beyond_the_data = observations.all(one => one.value > interval.low)
    or observations.all(one => one.value < interval.high)
  Interval { ..interval, is_beyond_the_data }
}

// Returns the error bar to grade an estimate or a difference by, or fails if a number overflowed.
pub fn error_bar(statistic: Statistic, interval: Interval) -> ErrorBar fails Problem {
  Statistic { value, errors, effective_size, .. } = statistic
  Interval { low, high, spread, .. } = interval
  if not (value.is_finite() and errors.corrected.is_finite()) { fail :overflow }
  if not (low.is_finite() and high.is_finite()) { fail :overflow }
  if effective_size is some(size) and not size.is_finite() { fail :overflow }
  ErrorBar { standard_error: errors.corrected, has_width: low < high, spread }
}

// Whether the grade is as low as this count and this freedom by weight call for. The freedom's
// concerns are named, since they're ones that a comparison takes from its sides.
pub spec fn is_graded_by_weight(found: Estimate, by_weight: ByWeight) -> Bool {
  (if by_weight.clusters is some(count) {
    (count >= 5 or found.grade == :unreliable) and (count >= 9 or found.grade != :reliable)
  })
    and (if by_weight.freedom is some(freedom) and freedom < 4 {
      found.grade != :reliable
        and (found.concerns.has(:dominant_strata) or found.concerns.has(:few_comparisons))
    })
}

// Whether a total has `few_records` just when too few of its values aren't 0, and is graded by
// that.
pub spec fn discounts_zeros(total: Estimate, observations: [Observation]) -> Bool {
  are_few = observations.count(one => one.value != 0.0) < 30
  total.concerns.has(:few_records) == are_few and if are_few { total.grade == :unreliable }
}

// Grades a statistic, or fails if any of its numbers overflowed.
pub fn report(
  design: Design,
  observations: [Observation],
  kind: Kind,
  statistic: Statistic,
  interval: Interval,
) -> Estimate fails Problem {
  proved require interval.holds(statistic.value) and is_magnitude(statistic.errors.corrected)

  // Whatever the statistic, nobody is told that it runs past values that it never reaches.
  proved require if interval.is_beyond_the_data { not interval.is_inside(observations) }

  claim if succeeds {
    result.low == interval.low
      and result.high == interval.high
      and result.standard_error == statistic.errors.corrected
      and result.spread == interval.spread
      and result.concerns.has(:beyond_the_data) == interval.is_beyond_the_data
  }

  claim if succeeds and interval.is_beyond_the_data { result.grade == :unreliable }

  claim if succeeds {
    result.degrees_of_freedom == design.clusters.size - design.strata.size
  }

  claim if succeeds and Set.of(observations.map(one => one.cluster)).size < 5 {
    result.grade == :unreliable and result.concerns.has(:few_clusters)
  }

  claim if succeeds {
    is_graded_by_weight(result, weigh(design, observations, kind))
  }

  claim if succeeds and kind == :total { discounts_zeros(result, observations) }

  Statistic { value, effective_size, .. } = statistic
  Interval { low, high, spread, is_beyond_the_data } = interval
  bar = error_bar(statistic, interval)
  clusters = Set.of(observations.map(one => one.cluster))
  strata = Set.of(clusters.map(number => design.stratum_numbers[number]))
  by_weight = weigh(design, observations, kind)
  concerns = concerns_about(Evidence {
    kind,
    value,
    bar,
    effective_size,
    is_beyond_the_data,
    records: kind.records_in(observations),
    clusters: clusters.size,
    strata: strata.size,
    clusters_by_weight: by_weight.clusters,
    freedom_by_weight: by_weight.freedom,
  })

  Estimate {
    value,
    standard_error: bar.standard_error,
    low,
    high,
    degrees_of_freedom: design.degrees_of_freedom(),
    sample_size: observations.size,
    effective_size,
    grade: grade_for(concerns),
    concerns,
    spread,
  }
}
