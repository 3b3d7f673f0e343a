// Critical values and p-values of Student's t distribution.

// Above this many degrees of freedom, a series is more accurate than the incomplete beta function.
const series_threshold = 2000

// For the last float below 1, the critical value is 6e15 with one degree of freedom, and 8.3 in the
// normal distribution.
const largest_t = 1e17
const largest_z = 10.0

// Returns the t for which this share of the distribution lies between -t and t.
pub fn critical_value(confidence: F64, degrees_of_freedom: Int) -> F64 {
  require 0.0 < confidence < 1.0, degrees_of_freedom >= 1

  claim is_unsigned(result)

  tails = 1.0 - confidence
  degrees = F64(degrees_of_freedom)
  if degrees_of_freedom <= series_threshold {
    return solve(t => tail_area(t, degrees), tails, largest_t)
  }

  from_normal(solve(normal_tail_area, tails, largest_z), degrees)
}

// Returns the share of the distribution that's at least as far from 0 as t is.
pub fn p_value(t: F64, degrees_of_freedom: Int) -> F64 {
  require degrees_of_freedom >= 1

  degrees = F64(degrees_of_freedom)
  if degrees_of_freedom <= series_threshold { return tail_area(t, degrees) }
  normal_tail_area(to_normal(t, degrees))
}

// Whether a number is at least 0, and isn't -0, which would turn a quotient negative.
pub spec fn is_unsigned(number: F64) -> Bool { number > 0.0 or identical(number, 0.0) }

// Returns the least x at which the falling function `area` is down to `target`. It bisects the
// floats' bit patterns, which gives full precision at any magnitude in at most 63 steps.
fn solve(area: fn(F64) -> F64, target: F64, upper_bound: F64) -> F64 {
  claim if upper_bound > 0.0 { is_unsigned(result) and result <= upper_bound }

  var low: u64 = 0, high = upper_bound.bits()
  while low < high {
    invariant low <= high <= upper_bound.bits()

    middle = low + (high - low) / 2
    if area(F64.from_bits(middle)) > target { low = middle + 1 } else { high = middle }
  }

  F64.from_bits(low)
}

// Turns the normal distribution's critical value into t's (Abramowitz and Stegun, 26.7.5).
fn from_normal(z: F64, degrees: F64) -> F64 {
  claim if is_unsigned(z) and z <= largest_z and 2000.0 <= degrees <= 1e19 { is_unsigned(result) }

  square = z * z
  g1 = (square + 1.0) / 4.0
  g2 = ((5.0 * square + 16.0) * square + 3.0) / 96.0
  g3 = (((3.0 * square + 19.0) * square + 17.0) * square - 15.0) / 384.0
  g4 = ((((79.0 * square + 776.0) * square + 1482.0) * square - 1920.0) * square - 945.0) / 92160.0
  factor = 1.0 + (g1 + (g2 + (g3 + g4 / degrees) / degrees) / degrees) / degrees
  prove if 0.0 <= z <= largest_z and 2000.0 <= degrees <= 1e19 { 0.9 <= factor <= 1e10 }
  z * factor
}

// Returns the z that has as much of the normal distribution beyond it as t has of its own. Unlike
// the series above, this one holds far into the tails (Hill, 1970, Algorithm 395).
fn to_normal(t: F64, degrees: F64) -> F64 {
  a = degrees - 0.5
  b = 48.0 * a * a
  y = a * (t * t / degrees).log1p()
  if y == F64.infinity() { return y }
  correction = (((0.4 * y + 3.3) * y + 24.0) * y + 85.5) / (0.8 * y * y + 100.0 + b)
  y.sqrt() * (1.0 + (y + 3.0 - correction) / b)
}

fn normal_tail_area(z: F64) -> F64 { (z / F64(2).sqrt()).erfc() }

// Returns the share of the distribution that lies beyond -t and t.
fn tail_area(t: F64, degrees: F64) -> F64 {
  a = degrees / 2.0
  x = degrees / (degrees + t * t)
  if x < (a + 1.0) / (a + 2.5) { return incomplete_beta(x, a, 0.5) }
  1.0 - incomplete_beta(t * t / (degrees + t * t), 0.5, a)
}

// The regularized incomplete beta function, by Lentz's method for its continued fraction
// (Abramowitz and Stegun, 26.5.8). That converges quickly when x < (a + 1) / (a + b + 2).
fn incomplete_beta(x: F64, a: F64, b: F64) -> F64 {
  ln_beta = a.ln_gamma() + b.ln_gamma() - (a + b).ln_gamma()
  factor = (a * x.ln() + b * (-x).log1p() - ln_beta).exp() / a
  var fraction = 1.0, c = 1.0, d = 0.0
  for step in 1..1000 {
    m = F64(step / 2)
    numerator = if step % 2 == 0 { m * (b - m) } else { -(a + m) * (a + b + m) }
    term = numerator * x / ((a + F64(step - 1)) * (a + F64(step)))
    c = 1.0 + term / c
    d = 1.0 / (1.0 + term * d)
    fraction *= c * d
    if (c * d).is_near(1.0, 1e-15) { return factor / fraction }
  }

  panic("the continued fraction converges in far fewer steps")
}
