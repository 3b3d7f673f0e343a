// Reads two groups as the sides of a comparison.

part of survey

fn Sample.compare<Row: Owned, Other: Owned>(
  self,
  kind: Kind,
  value_of: fn(Row) -> F64?,
  denominator_of: fn(Row) -> F64?,
  other: Sample<Other>,
  other_value_of: fn(Other) -> F64?,
  other_denominator_of: fn(Other) -> F64?,
  confidence: F64,
) -> Comparison fails Problem {
  claim if not @plan.is_same(other.plan) { fails :different_samples }
  claim if succeeds {
    result.degrees_of_freedom == @plan.design.degrees_of_freedom()
  }

  claim if succeeds and (@members.size < 30 or other.members.size < 30) {
    result.grade == :unreliable
  }

  claim if succeeds
      and kind == :total
      and (@has_few_values(value_of) or other.has_few_values(other_value_of)) {
    result.grade == :unreliable
  }

  claim if succeeds {
    result.concerns.has(:few_differences) == are_few(
      @plan,
      range_list(0, @plan.records.size).filter(
        row => differ(
          @answer_at(row, kind, value_of, denominator_of),
          other.answer_at(row, kind, other_value_of, other_denominator_of),
        )
      ),
    )
  }

  if not @plan.is_same(other.plan) { fail :different_samples }

  // The first side is finished before the second is read, so any refusal of it comes first.
  first = @side(kind, value_of, denominator_of, confidence)
  second = other.side(kind, other_value_of, other_denominator_of, confidence)
  proof filter_same(
    range_list(0, @plan.records.size),
    row => differ(first.answers[row], second.answers[row]),
    row => differ(
      @answer_at(row, kind, value_of, denominator_of),
      other.answer_at(row, kind, other_value_of, other_denominator_of),
    ),
  )
  comparison.between(@plan, first, second, confidence)
}

fn Sample.side(
  self,
  kind: Kind,
  value_of: fn(Row) -> F64?,
  denominator_of: fn(Row) -> F64?,
  confidence: F64,
) -> Side fails Problem {
  claim if succeeds { result.estimate.sample_size <= @members.size }
  claim if succeeds and kind == :total and @has_few_values(value_of) {
    result.estimate.concerns.has(:few_records)
  }

  claim if succeeds {
    result.answers.size == @plan.records.size and every row, answer in result.answers {
      identical(answer, @answer_at(row, kind, value_of, denominator_of))
    }
  }

  rows = @members.map(member => member.row)
  Side.new(@plan, kind, rows, @observe(value_of, denominator_of), confidence)
}

// What a record counts as, on this side of a comparison.
spec fn Sample.answer_at(
  self,
  row: Int,
  kind: Kind,
  value_of: fn(Row) -> F64?,
  denominator_of: fn(Row) -> F64?,
) -> Answer? {
  if @members.any(member => member.row == row) {
    return Answer { value: try value_of(@rows[row]), denominator: try denominator_of(@rows[row]) }
  }

  match kind {
    :total => Answer { value: 0.0, denominator: 1.0 }
    :mean => none
    :ratio => Answer { value: 0.0, denominator: 0.0 }
  }
}
