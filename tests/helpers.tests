// What the test files share, to make samples and to read answers.

import ../src/comparison { Comparison }
import ../src/estimate { Estimate }
import ../src/reliability { Evidence, concerns_about, grade_for }
import ../survey { Concern, Draw, Grade, Method, Sample, SingleCluster }

// A record that knows how it came to be sampled.
pub trait Drawn { draw(self) -> Draw }

pub fn sample_of<Row: Drawn + Owned + Copy>(
  rows: [Row],
  single_cluster: SingleCluster = :refuse,
  method: Method = :linearization,
  counts: List<(Text, Int)> = [],
) -> Sample<Row> {
  Sample<Row>.new(rows, row => row.draw(), single_cluster, method, Map.of_pairs(counts))
}

pub trait Graded { grading(self) -> (Grade, List<Concern>) }

pub Estimate is Graded {
  fn grading(self) -> (Grade, List<Concern>) { (@grade, @concerns) }
}

pub Comparison is Graded {
  fn grading(self) -> (Grade, List<Concern>) { (@grade, @concerns) }
}

pub Evidence is Graded {
  fn grading(self) -> (Grade, List<Concern>) {
    concerns = concerns_about(self)
    (grade_for(concerns), concerns)
  }
}

// Returns the grade and then each concern, as in "caution large_error few_comparisons".
pub fn verdict(found: any Graded) -> Text {
  (grade, concerns) = found.grading()
  ([grade.name] + concerns.map(concern => concern.name)).join(" ")
}

// Whether the number rounds to these six digits.
pub fn rounds_to(number: F64?, expected: F64) -> Bool {
  unit = if expected == 0.0 { 0.0 } else { F64(10).pow(expected.abs().log10().floor() - 5.0) }
  number is some(found) and found.is_near(expected, unit / 2.0)
}
