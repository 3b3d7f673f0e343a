// Estimates from stratified, clustered and weighted samples, with standard errors that respect the
// design.

pub module

import ./src/analysis
import ./src/comparison { Answer, Side, are_few, differ }
import ./src/design { Cluster, Design }
import ./src/estimate
import ./src/kind { Kind }
import ./src/observation { Observation }
import ./src/plan { Placement, Plan }
import ./src/problem
import ./src/reliability
import ./src/sums { sum_of }
import ./src/variance

pub type Comparison = comparison.Comparison
pub type Concern = reliability.Concern
pub type Estimate = estimate.Estimate
pub type Grade = reliability.Grade
pub type Method = variance.Method
pub type Problem = problem.Problem
pub type SingleCluster = design.SingleCluster

// How a record came to be in the sample.
pub data Draw {
  // The pool that its cluster was drawn from. Leave it out if there was only one.
  stratum: Text = "",
  // The school, village or other unit that was drawn first. Labels may repeat across strata.
  cluster: Text,
  // How many members of the population the record stands for.
  weight: F64,
}

// Records of the user's own type, and the design that they were sampled by. A claim on this type
// would have to be proved again for each closure that a user passes, so it only has a `where`.
pub type Sample<Row: Owned> { rows: Frozen<List<Row>>, plan: Frozen<Plan>, members: List<Member> }
  where members.all(member => 0 <= member.row < rows.size)

// A record that counts toward estimates. Its weight is above zero.
type Member { row: Int, cluster: Int, weight: F64 }

// Takes every record of the survey, in any order. It fails if a stratum has only one cluster,
// unless `single_cluster` says how to handle that. Don't filter the records first, since that
// loses clusters. Use `subgroup`.
//
// `counts` says how many clusters the population has in any of the strata, which narrows the error
// bars where many of them were sampled. That suits clusters that were drawn with equal chances and
// surveyed whole, and can otherwise make errors too small.
pub fn Sample.new(
  take rows: List<Row>,
  draw_of: fn(Row) -> Draw,
  single_cluster: SingleCluster = :refuse,
  method: Method = :linearization,
  counts: Map<Text, Int> = Map(),
) -> Sample<Row> fails Problem {
  claim if succeeds {
    identical(result.rows.value, rows)
      and are_enrolled(rows.map(draw_of), rows.size, result.plan.design, result.members)
  }

  claim if succeeds {
    has_just_their_clusters(result.plan.design, rows.map(draw_of))
      and are_placed(rows.map(draw_of), result.plan.design, result.plan.records)
  }

  claim if succeeds {
    result.plan.method == method
      and result.plan.design.single_cluster == single_cluster
      and result.plan.design.has_just(counts)
      and result.plan.design.allows_all(counts)
  }

  claim if enroll(rows.map(draw_of), single_cluster, method, counts) succeeds { never fails }
  claim never fails :bad_value(_)

  (plan, members) = enroll(rows.map(draw_of), single_cluster, method, counts)
  Sample { rows: Frozen.of(rows), plan: Frozen.of(plan), members }
}

// Narrows the estimates to the records that pass a test. The design keeps all of its clusters,
// since finding no members in one is part of what could have turned out differently.
pub fn Sample.subgroup(self, is_member: fn(Row) -> Bool) -> Sample<Row> {
  claim result.is_of_same_survey(self)
  claim identical(result.members, @members.filter(member => is_member(@rows[member.row])))

  @with_members(@members.filter(member => is_member(@rows[member.row])))
}

// Returns a subgroup for each key, in the order that the keys first appear.
pub fn Sample.subgroups_by<Row: Owned, Group: Key + Copy>(
  self,
  key_of: fn(Row) -> Group,
) -> Map<Group, Sample<Row>> {
  claim every key, group in result {
    group.is_of_same_survey(self)
      and not group.members.is_empty()
      and identical(group.members, @members.filter(member => key_of(@rows[member.row]) == key))
  }

  // Nobody is lost, or counted in two groups.
  claim every member in @members { result.has(key_of(@rows[member.row])) }
  claim every member in @members {
    every key, group in result {
      group.members.any(other => other.row == member.row) == (key == key_of(@rows[member.row]))
    }
  }

  var groups = Map<Group, Sample<Row>>()
  for key, members in @members.group_by(member => key_of(@rows[member.row])) {
    groups[key] = @with_members(members)
  }

  groups
}

// Estimates the population's total of a value. A value of 1 estimates its size.
pub fn Sample.total(self, value_of: fn(Row) -> F64?, confidence: F64 = 0.95) -> Estimate
    fails Problem {
  claim if succeeds {
    result.degrees_of_freedom == @plan.design.degrees_of_freedom()
  }

  claim if succeeds {
    @has_every_value(value_of) and result.sample_size == @members.size
  }

  // However many zeros there are, they can't make up for a lack of other values.
  claim if succeeds {
    result.concerns.has(:few_records) == @has_few_values(value_of)
      and if @has_few_values(value_of) { result.grade == :unreliable }
  }

  claim if fails :bad_value(row) { @lacks_value(row, value_of) }
  claim if 0.0 < confidence < 1.0 and @has_every_value(value_of) { succeeds or fails :overflow }

  analysis.total(@plan, @observe(value_of, _ => 1.0), confidence)
}

// Estimates the population's mean. Values of 0 and 1 estimate a proportion.
pub fn Sample.mean(self, value_of: fn(Row) -> F64?, confidence: F64 = 0.95) -> Estimate
    fails Problem {
  claim if succeeds {
    result.degrees_of_freedom == @plan.design.degrees_of_freedom()
  }

  claim if succeeds {
    @has_every_value(value_of) and result.sample_size == @members.size
  }

  claim if fails :bad_value(row) { @lacks_value(row, value_of) }
  claim if succeeds and result.concerns.has(:beyond_the_data) { not @surrounds(result, value_of) }

  analysis.mean(@plan, @observe(value_of, _ => 1.0), confidence)
}

// Estimates the population's total of one value, divided by its total of another.
pub fn Sample.ratio(
  self,
  numerator_of: fn(Row) -> F64?,
  denominator_of: fn(Row) -> F64?,
  confidence: F64 = 0.95,
) -> Estimate fails Problem {
  claim if succeeds {
    result.degrees_of_freedom == @plan.design.degrees_of_freedom()
  }

  claim if succeeds {
    @has_every_value(numerator_of)
      and @has_every_value(denominator_of)
      and result.sample_size == @members.count(
        member => numerator_of(@rows[member.row]) != 0.0 or denominator_of(@rows[member.row]) != 0.0
      )
  }

  claim if fails :bad_value(row) {
    @lacks_value(row, numerator_of) or @lacks_value(row, denominator_of)
  }

  analysis.ratio(@plan, @observe(numerator_of, denominator_of), confidence)
}

// Estimates the least value that at least `percent` of the population is at or below, so 50 gives
// the median.
pub fn Sample.percentile(
  self,
  value_of: fn(Row) -> F64?,
  percent: F64,
  confidence: F64 = 0.95,
) -> Estimate fails Problem {
  claim if succeeds {
    result.degrees_of_freedom == @plan.design.degrees_of_freedom()
  }

  claim if succeeds {
    @has_every_value(value_of) and result.sample_size == @members.size
  }

  claim if fails :bad_value(row) { @lacks_value(row, value_of) }
  claim if succeeds and result.concerns.has(:beyond_the_data) { not @surrounds(result, value_of) }

  analysis.percentile(@plan, @observe(value_of, _ => 1.0), percent, confidence)
}

// Estimates this group's total of a value, minus another group's total of its own. The groups have
// to be from the same sample, and may overlap or be the same.
pub fn Sample.compare_totals<Row: Owned, Other: Owned>(
  self,
  value_of: fn(Row) -> F64?,
  other: Sample<Other>,
  other_value_of: fn(Other) -> F64?,
  confidence: F64 = 0.95,
) -> Comparison fails Problem {
  claim if succeeds and (@has_few_values(value_of) or other.has_few_values(other_value_of)) {
    result.grade == :unreliable
  }

  @compare(:total, value_of, _ => 1.0, other, other_value_of, _ => 1.0, confidence)
}

// Estimates this group's mean minus another's, as `compare_totals` does for totals.
pub fn Sample.compare_means<Row: Owned, Other: Owned>(
  self,
  value_of: fn(Row) -> F64?,
  other: Sample<Other>,
  other_value_of: fn(Other) -> F64?,
  confidence: F64 = 0.95,
) -> Comparison fails Problem {
  @compare(:mean, value_of, _ => 1.0, other, other_value_of, _ => 1.0, confidence)
}

// Estimates this group's ratio minus another's, as `compare_totals` does for totals.
pub fn Sample.compare_ratios<Row: Owned, Other: Owned>(
  self,
  numerator_of: fn(Row) -> F64?,
  denominator_of: fn(Row) -> F64?,
  other: Sample<Other>,
  other_numerator_of: fn(Other) -> F64?,
  other_denominator_of: fn(Other) -> F64?,
  confidence: F64 = 0.95,
) -> Comparison fails Problem {
  @compare(
    :ratio, numerator_of, denominator_of, other, other_numerator_of, other_denominator_of,
    confidence,
  )
}

fn Sample.compare<Row: Owned, Other: Owned>(
  self,
  kind: Kind,
  value_of: fn(Row) -> F64?,
  denominator_of: fn(Row) -> F64?,
  other: Sample<Other>,
  other_value_of: fn(Other) -> F64?,
  other_denominator_of: fn(Other) -> F64?,
  confidence: F64,
) -> Comparison fails Problem {
  claim if not @plan.is_same(other.plan) { fails :different_samples }
  claim if succeeds {
    result.degrees_of_freedom == @plan.design.degrees_of_freedom()
  }

  claim if succeeds and (@members.size < 30 or other.members.size < 30) {
    result.grade == :unreliable
  }

  claim if succeeds
      and kind == :total
      and (@has_few_values(value_of) or other.has_few_values(other_value_of)) {
    result.grade == :unreliable
  }

  claim if succeeds {
    result.concerns.has(:few_differences) == are_few(
      @plan,
      range_list(0, @plan.records.size).filter(
        row => differ(
          @answer_at(row, kind, value_of, denominator_of),
          other.answer_at(row, kind, other_value_of, other_denominator_of),
        )
      ),
    )
  }

  if not @plan.is_same(other.plan) { fail :different_samples }

  // The first side is finished before the second is read, so any refusal of it comes first.
  first = @side(kind, value_of, denominator_of, confidence)
  second = other.side(kind, other_value_of, other_denominator_of, confidence)
  proof filter_same(
    range_list(0, @plan.records.size),
    row => differ(first.answers[row], second.answers[row]),
    row => differ(
      @answer_at(row, kind, value_of, denominator_of),
      other.answer_at(row, kind, other_value_of, other_denominator_of),
    ),
  )
  comparison.between(@plan, first, second, confidence)
}

fn Sample.side(
  self,
  kind: Kind,
  value_of: fn(Row) -> F64?,
  denominator_of: fn(Row) -> F64?,
  confidence: F64,
) -> Side fails Problem {
  claim if succeeds { result.estimate.sample_size <= @members.size }
  claim if succeeds and kind == :total and @has_few_values(value_of) {
    result.estimate.concerns.has(:few_records)
  }

  claim if succeeds {
    result.answers.size == @plan.records.size and every row, answer in result.answers {
      identical(answer, @answer_at(row, kind, value_of, denominator_of))
    }
  }

  rows = @members.map(member => member.row)
  Side.new(@plan, kind, rows, @observe(value_of, denominator_of), confidence)
}

// What a record counts as, on this side of a comparison.
spec fn Sample.answer_at(
  self,
  row: Int,
  kind: Kind,
  value_of: fn(Row) -> F64?,
  denominator_of: fn(Row) -> F64?,
) -> Answer? {
  if @members.any(member => member.row == row) {
    return Answer { value: try value_of(@rows[row]), denominator: try denominator_of(@rows[row]) }
  }

  match kind {
    :total => Answer { value: 0.0, denominator: 1.0 }
    :mean => none
    :ratio => Answer { value: 0.0, denominator: 0.0 }
  }
}

fn enroll(
  draws: [Draw],
  single_cluster: SingleCluster,
  method: Method,
  counts: Map<Text, Int>,
) -> (Plan, List<Member>) fails Problem {
  claim if draws.any(draw => draw.weight < 0.0 or not draw.weight.is_finite()) {
    fails :bad_weight(_)
  }

  claim if fails :bad_weight(row) {
    0 <= row < draws.size and (draws[row].weight < 0.0 or not draws[row].weight.is_finite())
  }

  claim never fails :bad_value(_)
  claim if succeeds { are_enrolled(draws, draws.size, result.0.design, result.1) }
  claim if succeeds {
    result.0.method == method
      and result.0.design.single_cluster == single_cluster
      and result.0.design.has_just(counts)
  }

  // Even a record with no weight puts its cluster in the design.
  claim if succeeds { has_just_their_clusters(result.0.design, draws) }
  claim if succeeds { are_placed(draws, result.0.design, result.0.records) }

  claim if succeeds { result.0.design.allows_all(counts) }

  // A count is only refused if the sample has nothing else wrong with it.
  spec named = draws.map(draw => Cluster { stratum: draw.stratum, label: draw.cluster })
  claim if fails :bad_count(stratum) {
    Design.new(named, single_cluster) succeeds
      and Design.new(named, single_cluster).refuses_first(counts, stratum)
  }

  claim if succeeds and single_cluster == :refuse {
    every draw in draws { shares_its_stratum(draws, draw) }
  }

  claim if draws.all(draw => draw.weight >= 0.0 and draw.weight.is_finite())
      and any draw in draws { shares_its_stratum(draws, draw) } {
    succeeds
      or (fails :bad_count(stratum) and counts.has(stratum))
      or (single_cluster == :refuse and any draw in draws { not shares_its_stratum(draws, draw) })
  }

  if draws.find_where(draw => not (draw.weight.is_finite() and draw.weight >= 0.0)) is some(row) {
    fail :bad_weight(row)
  }

  sampled = draws.map(draw => Cluster { stratum: draw.stratum, label: draw.cluster })
  whole = Design.new(sampled, single_cluster).with_counts(counts)
  var records = List<Placement>(), members = List<Member>()
  for row, draw in draws {
    cluster = whole.clusters.position(sampled[row]) else panic("the design has every cluster")
    records.push(Placement { cluster, weight: draw.weight })
    if draw.weight > 0.0 { members.push(Member { row, cluster, weight: draw.weight }) }
  }

  total_weight = sum_of(members, member => member.weight)
  (Plan { design: whole, method, total_weight, records }, members)
}

// The members are those of the first `count` records that have any weight. Each is there once, with
// its own weight and the number of its own cluster.
spec fn are_enrolled(draws: [Draw], count: Int, whole: Design, members: [Member]) -> Bool {
  every row in 0..count {
    if draws[row].weight > 0.0 {
      any member in members { member.row == row }
    }
  }
    and members.all_distinct(member => member.row)
    and every member in members {
      0 <= member.row < count
        and member.weight > 0.0
        and member.weight == draws[member.row].weight
        and 0 <= member.cluster < whole.clusters.size
        and whole.clusters.key_at(member.cluster).stratum == draws[member.row].stratum
        and whole.clusters.key_at(member.cluster).label == draws[member.row].cluster
    }
}

// Every record has its own weight, and the number of its own cluster.
spec fn are_placed(draws: [Draw], whole: Design, records: [Placement]) -> Bool {
  records.size == draws.size and every row, record in records {
    record.weight == draws[row].weight
      and 0 <= record.cluster < whole.clusters.size
      and whole.clusters.key_at(record.cluster).stratum == draws[row].stratum
      and whole.clusters.key_at(record.cluster).label == draws[row].cluster
  }
}

spec fn has_just_their_clusters(whole: Design, draws: [Draw]) -> Bool {
  every cluster: Cluster {
    whole.clusters.has(cluster) == any draw in draws {
      draw.stratum == cluster.stratum and draw.cluster == cluster.label
    }
  }
}

spec fn shares_its_stratum(draws: [Draw], draw: Draw) -> Bool {
  any other in draws {
    other.stratum == draw.stratum and other.cluster != draw.cluster
  }
}

spec fn Sample.is_of_same_survey(self, other: Sample<Row>) -> Bool {
  identical(@rows, other.rows) and identical(@plan, other.plan)
}

fn Sample.with_members(self, take members: List<Member>) -> Sample<Row> {
  Sample { rows: @rows, plan: @plan, members }
}

fn Sample.observe(
  self,
  value_of: fn(Row) -> F64?,
  denominator_of: fn(Row) -> F64?,
) -> List<Observation> fails Problem {
  // Every member is read, in its own cluster and with its own weight, or else one is named as bad.
  claim succeeds == (@has_every_value(value_of) and @has_every_value(denominator_of))
  claim if fails {
    fails :bad_value(row) and (@lacks_value(row, value_of) or @lacks_value(row, denominator_of))
  }

  claim if succeeds {
    result.size == @members.size and every i, member in @members {
      result[i].cluster == member.cluster
        and identical(result[i].weight, member.weight)
        and identical(value_of(@rows[member.row]), some(result[i].value))
        and identical(denominator_of(@rows[member.row]), some(result[i].denominator))
    }
  }

  @members.map(member => Observation {
    cluster: member.cluster,
    weight: member.weight,
    value: @value_at(member.row, value_of),
    denominator: @value_at(member.row, denominator_of),
  })
}

fn Sample.value_at(self, row: Int, value_of: fn(Row) -> F64?) -> F64 fails Problem {
  if value_of(@rows[row]) is some(value) and value.is_finite() { return value }
  fail :bad_value(row)
}

spec fn is_usable(value: F64?) -> Bool { value is some(number) and number.is_finite() }

spec fn Sample.has_every_value(self, value_of: fn(Row) -> F64?) -> Bool {
  every member in @members { is_usable(value_of(@rows[member.row])) }
}

// Whether fewer than 30 members have a value other than 0.
spec fn Sample.has_few_values(self, value_of: fn(Row) -> F64?) -> Bool {
  @members.count(member => value_of(@rows[member.row]) != 0.0) < 30
}

// Whether this record is a member, and its value is missing or isn't finite.
spec fn Sample.lacks_value(self, row: Int, value_of: fn(Row) -> F64?) -> Bool {
  any member in @members {
    member.row == row and not is_usable(value_of(@rows[member.row]))
  }
}

// Whether some members' values are below the estimate's interval, and others are above it.
spec fn Sample.surrounds(self, found: Estimate, value_of: fn(Row) -> F64?) -> Bool {
  any member in @members {
    value_of(@rows[member.row]) is some(value) and value < found.low
  }
    and any member in @members {
      value_of(@rows[member.row]) is some(value) and value > found.high
    }
}
