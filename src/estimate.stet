// What the user gets back.

import ./design { Design }
import ./estimators { Observation, Statistic }
import ./problem { Problem }
import ./student

pub type Estimate {
  pub readonly value: F64,
  pub readonly standard_error: F64,
  // The ends of the confidence interval.
  pub readonly low: F64,
  pub readonly high: F64,
  // The sampled clusters minus the strata. A subgroup has as many as the whole sample.
  pub readonly degrees_of_freedom: Int,
  // How many records the estimate is based on.
  pub readonly sample_size: Int,
  // How many a simple random sample would need, to be as precise. It's none if there's no
  // variation to measure that by.
  pub readonly effective_size: F64?,
}
  claim @low <= @value <= @high and @low.is_finite() and @high.is_finite()
  claim @standard_error >= 0.0 and @standard_error.is_finite()
  claim if @effective_size is some(size) { size.is_finite() }

pub Estimate is Equal

// Returns how many standard errors an interval reaches on each side of its estimate.
pub fn critical_value(design: Design, confidence: F64) -> F64 fails Problem {
  if not (0.0 < confidence < 1.0) { fail :bad_confidence }
  student.critical_value(confidence, design.degrees_of_freedom())
}

pub data Interval { low: F64, high: F64 }

pub fn Interval.around(statistic: Statistic, critical: F64) -> Interval {
  margin = critical * statistic.standard_error
  Interval { low: statistic.value - margin, high: statistic.value + margin }
}

pub fn report(
  design: Design,
  observations: [Observation],
  statistic: Statistic,
  interval: Interval,
) -> Estimate fails Problem {
  claim if succeeds {
    result.degrees_of_freedom == design.clusters.size - design.strata.size
  }

  Statistic { value, standard_error, effective_size } = statistic
  Interval { low, high } = interval
  if not (value.is_finite()
      and standard_error.is_finite()
      and low.is_finite()
      and high.is_finite()) {
    fail :overflow
  }

  if effective_size is some(size) and not size.is_finite() { fail :overflow }
  if not (low <= value <= high and standard_error >= 0.0) {
    panic("an interval holds its estimate")
  }

  Estimate {
    value,
    standard_error,
    low,
    high,
    degrees_of_freedom: design.degrees_of_freedom(),
    sample_size: observations.size,
    effective_size,
  }
}
