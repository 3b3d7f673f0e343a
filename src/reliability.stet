// Grades how far an estimate and its error bar can be trusted.

import ./kind { Kind }

pub type Grade = reliable | caution | unreliable

// A reason for a lower grade, with the best grade that it allows.
pub table Concern      | grade: Grade | reason: Str {
  few_records          | :unreliable  | "fewer than 30 records"
  few_clusters         | :unreliable  | "records from fewer than 5 clusters"
  dominant_clusters    | :unreliable  | "counted by weight, it rests on fewer than 5 clusters"
  dominant_strata      | :unreliable  | "counted by weight, it has fewer than 4 degrees of freedom"
  few_differences      | :unreliable  | "the sides differ in fewer than 30 records or 5 clusters"
  no_variation         | :unreliable  | "no variation between clusters"
  beyond_the_data      | :unreliable  | "the interval runs past the sampled values"
  very_large_error     | :unreliable  | "standard error above 30% of the estimate"
  large_error          | :caution     | "standard error above 15% of the estimate"
  small_effective_size | :caution     | "effective size below 30"
  few_comparisons      | :caution     | "its own clusters minus strata are fewer than 8"
  uneven_clusters      | :caution     | "counted by weight, it rests on fewer than 9 clusters"
  tied_values          | :caution     | "both ends of the interval fall on one value"
}

// What an interval would be like without the user's counts.
pub type Spread =
  // The clusters don't differ.
  | flat
  // They do, but the interval has no width. Ties can do that to a percentile, and rounding to any
  // estimate whose margin is tiny.
  | tied
  | wide

pub fn Spread.of(varies: Bool, low: F64, high: F64) -> Spread {
  if not varies { :flat } else if low < high { :wide } else { :tied }
}

// What a grade needs to know about the error bar of an estimate or a difference.
pub data ErrorBar {
  standard_error: F64,
  // Whether the interval's two ends differ.
  has_width: Bool,
  spread: Spread,
}

// What an estimate is graded by.
pub data Evidence {
  kind: Kind,
  value: F64,
  bar: ErrorBar,
  effective_size: F64?,
  is_beyond_the_data: Bool,
  // How many records are behind the estimate. A total's leave out those whose value is 0.
  records: Size,
  // These count just the clusters and strata that hold its records, of any value.
  clusters: Size,
  strata: Size,
  // This is none if no cluster has a size to count it by.
  clusters_by_weight: Int?,
  // This is none if no stratum has a load.
  freedom_by_weight: Int?,
}

// Lists the most serious first.
pub fn concerns_about(evidence: Evidence) -> List<Concern> {
  claim result.has(:few_records) == (evidence.records < 30)
  claim if result.is_empty() {
    evidence.bar.standard_error != 0.0 and not evidence.has_error_above(0.15)
  }

  // A low count or freedom by weight never goes without a concern.
  claim if evidence.clusters_by_weight is some(count) and count < 5 {
    result.has(:dominant_clusters) or result.has(:few_clusters)
  }

  claim if evidence.clusters_by_weight is some(count) and count < 9 { not result.is_empty() }
  claim if evidence.freedom_by_weight is some(freedom) and freedom < 4 {
    result.has(:dominant_strata) or result.has(:few_comparisons)
  }

  concerns = Concern.all.filter(concern => evidence.raises(concern))
  or_tied(concerns, evidence.bar)
}

// What a comparison is graded by.
pub data Contrast {
  // The difference's own.
  bar: ErrorBar,
  concerns_of_sides: List<Concern>,
  spreads_of_sides: (Spread, Spread),
  // These count the records that tell the sides apart, and the clusters that hold them.
  records: Size,
  clusters: Size,
}

// Lists the most serious first.
pub fn concerns_about_contrast(contrast: Contrast) -> List<Concern> {
  concerns = Concern.all.filter(concern => contrast.raises(concern))
  or_tied(concerns, contrast.bar)
}

// Counts can take all the width from an error bar. That's no concern in itself, but an error bar
// with no width is never called reliable, so it gets one if it has no other.
fn or_tied(take concerns: List<Concern>, bar: ErrorBar) -> List<Concern> {
  if concerns.is_empty() and (bar.standard_error == 0.0 or not bar.has_width) {
    return [:tied_values]
  }

  concerns
}

pub fn grade_for(concerns: [Concern]) -> Grade {
  claim (result == :reliable) == concerns.is_empty()
  claim every concern in concerns {
    if concern.grade == :unreliable { result == :unreliable }
  }

  if concerns.is_empty() { return :reliable }
  if concerns.any(concern => concern.grade == :unreliable) { :unreliable } else { :caution }
}

fn Evidence.raises(self, concern: Concern) -> Bool {
  match concern {
    :few_records => @records < 30
    :few_clusters => @has_few_clusters()
    :dominant_clusters =>
      @clusters_by_weight is some(count) and count < 5 and not @has_few_clusters()
    :dominant_strata =>
      @freedom_by_weight is some(freedom) and freedom < 4 and 2 * freedom < @clusters - @strata
    :few_differences => false
    :no_variation => @bar.spread == :flat
    :beyond_the_data => @is_beyond_the_data
    :very_large_error => @has_error_above(0.3)
    :large_error => @has_error_above(0.15) and not @has_error_above(0.3)

    // A simple random sample knows the population's size exactly, so beside one even a precise
    // total can have an effective size near 0.
    :small_effective_size =>
      @kind != :total and @effective_size is some(size) and size.round() < 30.0
    :few_comparisons => @has_few_comparisons()
    :uneven_clusters =>
      @clusters_by_weight is some(count) and 5 <= count <= 8 and not @has_few_comparisons()
    :tied_values => @bar.spread == :tied
  }
}

fn Evidence.has_few_clusters(self) -> Bool { @clusters < 5 }

fn Evidence.has_few_comparisons(self) -> Bool { @clusters - @strata < 8 }

// The allowance keeps rounding from turning "equal" into "above".
fn Evidence.has_error_above(self, share: F64) -> Bool {
  @bar.standard_error > share * @value.abs() * (1.0 + 1e-12)
}

fn Contrast.raises(self, concern: Concern) -> Bool {
  match concern {
    // A precise difference of 0 is a good answer.
    :very_large_error | :large_error => false
    :few_differences => @records < 30 or @clusters < 5

    // These two go by what was sampled. A side that was sampled whole has no error of its own, and
    // that takes nothing from a comparison.
    :no_variation => @has_any(:flat)
    :tied_values => @has_any(:tied)
    else => @concerns_of_sides.has(concern)
  }
}

// Whether the difference or either side has this spread.
fn Contrast.has_any(self, spread: Spread) -> Bool {
  @bar.spread == spread or @spreads_of_sides.0 == spread or @spreads_of_sides.1 == spread
}
