// Sums that lose less than a plain loop does.

// A running sum that carries its rounding error along (Neumaier's method). It's small enough to
// keep one for each cluster, which math.ExactSum isn't.
pub type Sum { rounded: F64, lost: F64 }

pub fn Sum.new() -> Sum { Sum { rounded: 0.0, lost: 0.0 } }

pub fn Sum.add(edit self, term: F64) {
  next = @rounded + term
  @lost += if @rounded.abs() >= term.abs() {
    @rounded - next + term
  } else {
    term - next + @rounded
  }

  @rounded = next
}

pub fn Sum.value(self) -> F64 { @rounded + @lost }

// Returns the sum of the other terms. Unlike `value() - term`, that keeps its digits even if this
// term dwarfs them.
pub fn Sum.without(self, term: F64) -> F64 {
  var others = self
  others.add(-term)
  others.value()
}

// The Sum that comes of adding these terms in order.
pub spec fn running_sum(terms: [F64]) -> Sum {
  last = terms.last() else return Sum.new()
  var sum = running_sum(terms[..terms.size - 1])
  sum.add(last)
  sum
}

pub fn Sum.of<T: Any>(items: [T], term: fn(T) -> F64) -> Sum {
  var sum = Sum.new()
  for item in items { sum.add(term(item)) }
  sum
}

pub fn sum_of<T: Any>(items: [T], term: fn(T) -> F64) -> F64 { Sum.of(items, term).value() }

// Whether a number isn't below 0. That allows a NaN, which an overflow can leave.
pub spec fn is_magnitude(number: F64) -> Bool { not (number < 0.0) }

// Returns the square root of the sum of squares, even if the squares are too large or too small
// for a float.
pub fn norm(terms: [F64]) -> F64 {
  claim is_magnitude(result)

  // The scale cancels out, so it needn't be exact.
  var scale = 0.0
  for term in terms {
    invariant is_magnitude(scale)

    scale += term.abs()
  }

  if scale == 0.0 { return 0.0 }
  scale * sum_of(terms, term => (term / scale).powi(2)).sqrt()
}

expect sum_of([1e100, 1.0, -1e100], term => term) == 1.0
expect Sum.of([0.5, 1e100, 1.0], term => term).without(1e100) == 1.5
expect norm([3e200, -4e200]).is_near(5e200, 1e186)
expect norm([3e-200, 4e-200]).is_near(5e-200, 1e-214)
expect norm([0.0, F64.nan()]).is_nan()
