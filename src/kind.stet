// What's being estimated, and how that changes what an estimate rests on.

import ./observation { Observation }

// A percentile is graded as a mean, since its error comes from two shares, which are means.
pub type Kind = total | mean | ratio

// Returns how many records an estimate rests on. A total's zeros add nothing to it.
pub fn Kind.records_in(self, observations: [Observation]) -> Size {
  match self {
    :total => observations.count(one => one.value != 0.0)
    :mean | :ratio => observations.size
  }
}

// Returns what a member adds to its cluster's size, for each unit of its weight.
pub fn Kind.size_of(self, one: Observation) -> F64 {
  match self {
    :total => one.value.abs()
    :mean | :ratio => one.denominator.abs()
  }
}
