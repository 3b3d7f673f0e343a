// A sample's members, and how the user's closures read their values.

part of survey

// A record that counts toward estimates. Its weight is above zero.
type Member { row: Int, cluster: Int, weight: F64 }

spec fn Sample.is_of_same_survey(self, other: Sample<Row>) -> Bool {
  identical(@rows, other.rows) and identical(@plan, other.plan)
}

fn Sample.with_members(self, take members: List<Member>) -> Sample<Row> {
  Sample { rows: @rows, plan: @plan, members }
}

fn Sample.observe(
  self,
  value_of: fn(Row) -> F64?,
  denominator_of: fn(Row) -> F64?,
) -> List<Observation> fails Problem {
  // Every member is read, in its own cluster and with its own weight, or else one is named as bad.
  claim succeeds == (@has_every_value(value_of) and @has_every_value(denominator_of))
  claim if fails {
    fails :bad_value(row) and (@lacks_value(row, value_of) or @lacks_value(row, denominator_of))
  }

  claim if succeeds {
    result.size == @members.size and every i, member in @members {
      result[i].cluster == member.cluster
        and identical(result[i].weight, member.weight)
        and identical(value_of(@rows[member.row]), some(result[i].value))
        and identical(denominator_of(@rows[member.row]), some(result[i].denominator))
    }
  }

  @members.map(member => Observation {
    cluster: member.cluster,
    weight: member.weight,
    value: @value_at(member.row, value_of),
    denominator: @value_at(member.row, denominator_of),
  })
}

fn Sample.value_at(self, row: Int, value_of: fn(Row) -> F64?) -> F64 fails Problem {
  if value_of(@rows[row]) is some(value) and value.is_finite() { return value }
  fail :bad_value(row)
}

spec fn is_usable(value: F64?) -> Bool { value is some(number) and number.is_finite() }

spec fn Sample.has_every_value(self, value_of: fn(Row) -> F64?) -> Bool {
  every member in @members { is_usable(value_of(@rows[member.row])) }
}

// Whether fewer than 30 members have a value other than 0.
spec fn Sample.has_few_values(self, value_of: fn(Row) -> F64?) -> Bool {
  @members.count(member => value_of(@rows[member.row]) != 0.0) < 30
}

// Whether this record is a member, and its value is missing or isn't finite.
spec fn Sample.lacks_value(self, row: Int, value_of: fn(Row) -> F64?) -> Bool {
  any member in @members {
    member.row == row and not is_usable(value_of(@rows[member.row]))
  }
}

// Whether some members' values are below the estimate's interval, and others are above it.
spec fn Sample.surrounds(self, found: Estimate, value_of: fn(Row) -> F64?) -> Bool {
  any member in @members {
    value_of(@rows[member.row]) is some(value) and value < found.low
  }
    and any member in @members {
      value_of(@rows[member.row]) is some(value) and value > found.high
    }
}
