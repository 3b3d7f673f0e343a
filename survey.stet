// Estimates from stratified, clustered and weighted samples, with standard errors that respect the
// design. This file has all that a user can call, and its parts have the private helpers.

pub module

import ./src/analysis
import ./src/comparison { Answer, Side, have_few_differences }
import ./src/design { Cluster, Design }
import ./src/estimate
import ./src/kind { Kind }
import ./src/observation { Observation }
import ./src/plan { Placement, Plan }
import ./src/problem
import ./src/reliability
import ./src/sums { sum_of }
import ./src/variance

part src/enrollment, src/members, src/sides

pub type Comparison = comparison.Comparison
pub type Concern = reliability.Concern
pub type Estimate = estimate.Estimate
pub type Grade = reliability.Grade
pub type Method = variance.Method
pub type Problem = problem.Problem
pub type SingleCluster = design.SingleCluster

// How a record came to be in the sample.
pub data Draw {
  // The pool that its cluster was drawn from. Leave it out if there was only one.
  stratum: Text = "",
  // The school, village or other unit that was drawn first. Labels may repeat across strata.
  cluster: Text,
  // How many members of the population the record stands for.
  weight: F64,
}

// Records of the user's own type, and the design that they were sampled by. A claim on this type
// would have to be proved again for each closure that a user passes, so it only has a `where`.
pub type Sample<Row: Owned> { rows: Frozen<List<Row>>, plan: Frozen<Plan>, members: List<Member> }
  where members.all(member => 0 <= member.row < rows.size)

// Takes every record of the survey, in any order. It fails if a stratum has only one cluster,
// unless `single_cluster` says how to handle that. Don't filter the records first, since that
// loses clusters. Use `subgroup`.
//
// `counts` says how many clusters the population has in any of the strata, which narrows the error
// bars where many of them were sampled. That suits clusters that were drawn with equal chances and
// surveyed whole, and can otherwise make errors too small.
pub fn Sample.new(
  take rows: List<Row>,
  draw_of: fn(Row) -> Draw,
  single_cluster: SingleCluster = :refuse,
  method: Method = :linearization,
  counts: Map<Text, Int> = Map(),
) -> Sample<Row> fails Problem {
  claim if succeeds {
    identical(result.rows.value, rows)
      and are_enrolled(rows.map(draw_of), rows.size, result.plan.design, result.members)
  }

  claim if succeeds {
    has_just_their_clusters(result.plan.design, rows.map(draw_of))
      and are_placed(rows.map(draw_of), result.plan.design, result.plan.records)
  }

  claim if succeeds {
    result.plan.method == method
      and result.plan.design.single_cluster == single_cluster
      and result.plan.design.has_just(counts)
      and result.plan.design.allows_all(counts)
  }

  claim if enroll(rows.map(draw_of), single_cluster, method, counts) succeeds { never fails }
  claim never fails :bad_value(_)

  (plan, members) = enroll(rows.map(draw_of), single_cluster, method, counts)
  Sample { rows: Frozen.of(rows), plan: Frozen.of(plan), members }
}

// Narrows the estimates to the records that pass a test. The design keeps all of its clusters,
// since finding no members in one is part of what could have turned out differently.
pub fn Sample.subgroup(self, is_member: fn(Row) -> Bool) -> Sample<Row> {
  claim result.is_of_same_survey(self)
  claim identical(result.members, @members.filter(member => is_member(@rows[member.row])))

  @with_members(@members.filter(member => is_member(@rows[member.row])))
}

// Returns a subgroup for each key, in the order that the keys first appear.
pub fn Sample.subgroups_by<Row: Owned, Group: Key + Copy>(
  self,
  key_of: fn(Row) -> Group,
) -> Map<Group, Sample<Row>> {
  claim every key, group in result {
    group.is_of_same_survey(self)
      and not group.members.is_empty()
      and identical(group.members, @members.filter(member => key_of(@rows[member.row]) == key))
  }

  // Nobody is lost, or counted in two groups.
  claim every member in @members { result.has(key_of(@rows[member.row])) }
  claim every member in @members {
    every key, group in result {
      group.members.any(other => other.row == member.row) == (key == key_of(@rows[member.row]))
    }
  }

  var groups = Map<Group, Sample<Row>>()
  for key, members in @members.group_by(member => key_of(@rows[member.row])) {
    groups[key] = @with_members(members)
  }

  groups
}

// Estimates the population's total of a value. A value of 1 estimates its size.
pub fn Sample.total(self, value_of: fn(Row) -> F64?, confidence: F64 = 0.95) -> Estimate
    fails Problem {
  claim if succeeds {
    result.degrees_of_freedom == @plan.design.degrees_of_freedom()
  }

  claim if succeeds {
    @has_every_value(value_of) and result.sample_size == @members.size
  }

  // However many zeros there are, they can't make up for a lack of other values.
  claim if succeeds {
    result.concerns.has(:few_records) == @has_few_values(value_of)
      and if @has_few_values(value_of) { result.grade == :unreliable }
  }

  claim if fails :bad_value(row) { @lacks_value(row, value_of) }
  claim if 0.0 < confidence < 1.0 and @has_every_value(value_of) { succeeds or fails :overflow }

  analysis.total(@plan, @observe(value_of, _ => 1.0), confidence)
}

// Estimates the population's mean. Values of 0 and 1 estimate a proportion.
pub fn Sample.mean(self, value_of: fn(Row) -> F64?, confidence: F64 = 0.95) -> Estimate
    fails Problem {
  claim if succeeds {
    result.degrees_of_freedom == @plan.design.degrees_of_freedom()
  }

  claim if succeeds {
    @has_every_value(value_of) and result.sample_size == @members.size
  }

  claim if fails :bad_value(row) { @lacks_value(row, value_of) }
  claim if succeeds and result.concerns.has(:beyond_the_data) { not @surrounds(result, value_of) }

  analysis.mean(@plan, @observe(value_of, _ => 1.0), confidence)
}

// Estimates the population's total of one value, divided by its total of another.
pub fn Sample.ratio(
  self,
  numerator_of: fn(Row) -> F64?,
  denominator_of: fn(Row) -> F64?,
  confidence: F64 = 0.95,
) -> Estimate fails Problem {
  claim if succeeds {
    result.degrees_of_freedom == @plan.design.degrees_of_freedom()
  }

  claim if succeeds {
    @has_every_value(numerator_of)
      and @has_every_value(denominator_of)
      and result.sample_size == @members.count(
        member => numerator_of(@rows[member.row]) != 0.0 or denominator_of(@rows[member.row]) != 0.0
      )
  }

  claim if fails :bad_value(row) {
    @lacks_value(row, numerator_of) or @lacks_value(row, denominator_of)
  }

  analysis.ratio(@plan, @observe(numerator_of, denominator_of), confidence)
}

// Estimates the least value that at least `percent` of the population is at or below, so 50 gives
// the median.
pub fn Sample.percentile(
  self,
  value_of: fn(Row) -> F64?,
  percent: F64,
  confidence: F64 = 0.95,
) -> Estimate fails Problem {
  claim if succeeds {
    result.degrees_of_freedom == @plan.design.degrees_of_freedom()
  }

  claim if succeeds {
    @has_every_value(value_of) and result.sample_size == @members.size
  }

  claim if fails :bad_value(row) { @lacks_value(row, value_of) }
  claim if succeeds and result.concerns.has(:beyond_the_data) { not @surrounds(result, value_of) }

  analysis.percentile(@plan, @observe(value_of, _ => 1.0), percent, confidence)
}

// Estimates this group's total of a value, minus another group's total of its own. The groups have
// to be from the same sample, and may overlap or be the same. The first side is finished before the
// second is read, so any refusal of it comes first.
pub fn Sample.compare_totals<Row: Owned, Other: Owned>(
  self,
  value_of: fn(Row) -> F64?,
  other: Sample<Other>,
  other_value_of: fn(Other) -> F64?,
  confidence: F64 = 0.95,
) -> Comparison fails Problem {
  claim if succeeds and (@has_few_values(value_of) or other.has_few_values(other_value_of)) {
    result.grade == :unreliable
  }

  claim if not @plan.is_same(other.plan) { fails :different_samples }
  claim if succeeds {
    result.degrees_of_freedom == @plan.design.degrees_of_freedom()
      and if @members.size < 30 or other.members.size < 30 { result.grade == :unreliable }
  }

  claim if succeeds {
    result.concerns.has(:few_differences) == have_few_differences(
      @plan,
      @answers(:total, value_of, _ => 1.0),
      other.answers(:total, other_value_of, _ => 1.0),
    )
  }

  @check_same_sample(other)
  first = @side(:total, value_of, _ => 1.0, confidence)
  second = other.side(:total, other_value_of, _ => 1.0, confidence)
  comparison.between(@plan, first, second, confidence)
}

// Estimates this group's mean minus another's, as `compare_totals` does for totals.
pub fn Sample.compare_means<Row: Owned, Other: Owned>(
  self,
  value_of: fn(Row) -> F64?,
  other: Sample<Other>,
  other_value_of: fn(Other) -> F64?,
  confidence: F64 = 0.95,
) -> Comparison fails Problem {
  claim if not @plan.is_same(other.plan) { fails :different_samples }
  claim if succeeds {
    result.degrees_of_freedom == @plan.design.degrees_of_freedom()
      and if @members.size < 30 or other.members.size < 30 { result.grade == :unreliable }
  }

  claim if succeeds {
    result.concerns.has(:few_differences) == have_few_differences(
      @plan,
      @answers(:mean, value_of, _ => 1.0),
      other.answers(:mean, other_value_of, _ => 1.0),
    )
  }

  @check_same_sample(other)
  first = @side(:mean, value_of, _ => 1.0, confidence)
  second = other.side(:mean, other_value_of, _ => 1.0, confidence)
  comparison.between(@plan, first, second, confidence)
}

// Estimates this group's ratio minus another's, as `compare_totals` does for totals.
pub fn Sample.compare_ratios<Row: Owned, Other: Owned>(
  self,
  numerator_of: fn(Row) -> F64?,
  denominator_of: fn(Row) -> F64?,
  other: Sample<Other>,
  other_numerator_of: fn(Other) -> F64?,
  other_denominator_of: fn(Other) -> F64?,
  confidence: F64 = 0.95,
) -> Comparison fails Problem {
  claim if not @plan.is_same(other.plan) { fails :different_samples }
  claim if succeeds {
    result.degrees_of_freedom == @plan.design.degrees_of_freedom()
      and if @members.size < 30 or other.members.size < 30 { result.grade == :unreliable }
  }

  claim if succeeds {
    result.concerns.has(:few_differences) == have_few_differences(
      @plan,
      @answers(:ratio, numerator_of, denominator_of),
      other.answers(:ratio, other_numerator_of, other_denominator_of),
    )
  }

  @check_same_sample(other)
  first = @side(:ratio, numerator_of, denominator_of, confidence)
  second = other.side(:ratio, other_numerator_of, other_denominator_of, confidence)
  comparison.between(@plan, first, second, confidence)
}
