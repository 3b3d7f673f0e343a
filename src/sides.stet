// Reads two groups as the sides of a comparison.

part of survey

fn Sample.check_same_sample<Row: Owned, Other: Owned>(self, other: Sample<Other>) fails Problem {
  if not @plan.is_same(other.plan) { fail :different_samples }
}

fn Sample.side(
  self,
  kind: Kind,
  value_of: fn(Row) -> F64?,
  denominator_of: fn(Row) -> F64?,
  confidence: F64,
) -> Side fails Problem {
  claim if succeeds { result.estimate.sample_size <= @members.size }
  claim if succeeds and kind == :total and @has_few_values(value_of) {
    result.estimate.concerns.has(:few_records)
  }

  claim if succeeds {
    identical(result.answers, @answers(kind, value_of, denominator_of))
  }

  rows = @members.map(member => member.row)
  Side.new(@plan, kind, rows, @observe(value_of, denominator_of), confidence)
}

spec fn Sample.answers(
  self,
  kind: Kind,
  value_of: fn(Row) -> F64?,
  denominator_of: fn(Row) -> F64?,
) -> [Answer?] {
  range_list(0, @plan.records.size).map(row => @answer_at(row, kind, value_of, denominator_of))
}

// What a record counts as, on this side of a comparison.
spec fn Sample.answer_at(
  self,
  row: Int,
  kind: Kind,
  value_of: fn(Row) -> F64?,
  denominator_of: fn(Row) -> F64?,
) -> Answer? {
  if @members.any(member => member.row == row) {
    return Answer { value: try value_of(@rows[row]), denominator: try denominator_of(@rows[row]) }
  }

  match kind {
    :total => Answer { value: 0.0, denominator: 1.0 }
    :mean => none
    :ratio => Answer { value: 0.0, denominator: 0.0 }
  }
}
