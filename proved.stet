// This file is only here for its proofs, and the package's users can't import it.
//
// A function that takes a closure is proved for the closures that it's given. So here each record
// carries its own answer to every closure, and the claims hold for any list of them. That covers
// every function that you could pass, if its result depends on its record alone.

import ./survey { Comparison, Draw, Estimate, Method, Problem, Sample, SingleCluster }

pub data Record { draw: Draw, is_member: Bool, key: Int, value: F64?, denominator: F64? }
pub type Question = total | mean | ratio | percentile(percent: F64)

// Goes all the way from the user's records to an estimate for a subgroup.
pub fn analyze(
  records: [Record],
  single_cluster: SingleCluster,
  method: Method,
  counts: Map<Text, Int>,
  question: Question,
  confidence: F64,
) -> Estimate fails Problem {
  claim if succeeds and single_cluster == :refuse {
    every record in records {
      any other in records {
        other.draw.stratum == record.draw.stratum and other.draw.cluster != record.draw.cluster
      }
    }
  }

  // No bad record is skipped, and no good one is blamed.
  claim if succeeds {
    every record in records {
      not record.has_bad_weight() and not record.has_bad_value(question)
    }
  }

  claim if fails :bad_value(row) {
    0 <= row < records.size and records[row].has_bad_value(question)
  }

  // Nobody is told that an interval runs past values that lie on both sides of it.
  claim if succeeds and result.concerns.has(:beyond_the_data) {
    not (any record in records {
      record.is_included() and record.value is some(value) and value < result.low
    }
      and any record in records {
        record.is_included() and record.value is some(value) and value > result.high
      })
  }

  sample = Sample<Record>.new(records, record => record.draw, single_cluster, method, counts)
  group = sample.subgroup(record => record.is_member)
  match question {
    :total => group.total(record => record.value, confidence)
    :mean => group.mean(record => record.value, confidence)
    :ratio => group.ratio(record => record.value, record => record.denominator, confidence)
    :percentile(percent) => group.percentile(record => record.value, percent, confidence)
  }
}

// This call has `subgroups_by` prove its own claims for any keys.
pub fn split(sample: Sample<Record>) -> Map<Int, Sample<Record>> {
  sample.subgroups_by(record => record.key)
}

pub type Compared = totals | means | ratios

pub data Survey {
  records: List<Record>,
  single_cluster: SingleCluster,
  method: Method,
  counts: Map<Text, Int>,
}

// Goes all the way from two lists of records to a comparison of a subgroup of each.
pub fn compare(one: Survey, other: Survey, compared: Compared, confidence: F64) -> Comparison
    fails Problem {
  // Records of different surveys are never paired up.
  claim if succeeds {
    one.method == other.method
      and one.single_cluster == other.single_cluster
      and one.counts == other.counts
      and one.records.size == other.records.size
      and every row, record in one.records { record.draw == other.records[row].draw }
  }

  first = group_of(one)
  second = group_of(other)
  match compared {
    :totals =>
      first.compare_totals(record => record.value, second, record => record.value, confidence)
    :means =>
      first.compare_means(record => record.value, second, record => record.value, confidence)
    :ratios => first.compare_ratios(
      record => record.value,
      record => record.denominator,
      second,
      record => record.value,
      record => record.denominator,
      confidence,
    )
  }
}

fn group_of(given: Survey) -> Sample<Record> fails Problem {
  sample = Sample<Record>.new(
    given.records,
    record => record.draw,
    given.single_cluster,
    given.method,
    given.counts,
  )
  sample.subgroup(record => record.is_member)
}

spec fn Record.is_included(self) -> Bool { @is_member and @draw.weight > 0.0 }

spec fn Record.has_bad_weight(self) -> Bool { @draw.weight < 0.0 or not @draw.weight.is_finite() }

spec fn Record.has_bad_value(self, question: Question) -> Bool {
  @is_included() and (is_bad(@value) or (question is :ratio and is_bad(@denominator)))
}

spec fn is_bad(value: F64?) -> Bool { not (value is some(number) and number.is_finite()) }
