// Turns the records' draws into a sample's plan and its members.

part of survey

fn enroll(
  draws: [Draw],
  single_cluster: SingleCluster,
  method: Method,
  counts: Map<Text, Int>,
) -> (Plan, List<Member>) fails Problem {
  claim if draws.any(draw => draw.weight < 0.0 or not draw.weight.is_finite()) {
    fails :bad_weight(_)
  }

  claim if fails :bad_weight(row) {
    0 <= row < draws.size and (draws[row].weight < 0.0 or not draws[row].weight.is_finite())
  }

  claim never fails :bad_value(_)
  claim if succeeds { are_enrolled(draws, draws.size, result.0.design, result.1) }
  claim if succeeds {
    result.0.method == method
      and result.0.design.single_cluster == single_cluster
      and result.0.design.has_just(counts)
  }

  // Even a record with no weight puts its cluster in the design.
  claim if succeeds { has_just_their_clusters(result.0.design, draws) }
  claim if succeeds { are_placed(draws, result.0.design, result.0.records) }

  claim if succeeds { result.0.design.allows_all(counts) }

  // A count is only refused if the sample has nothing else wrong with it.
  spec named = draws.map(draw => Cluster { stratum: draw.stratum, label: draw.cluster })
  claim if fails :bad_count(stratum) {
    Design.new(named, single_cluster) succeeds
      and Design.new(named, single_cluster).refuses_first(counts, stratum)
  }

  claim if succeeds and single_cluster == :refuse {
    every draw in draws { shares_its_stratum(draws, draw) }
  }

  claim if draws.all(draw => draw.weight >= 0.0 and draw.weight.is_finite())
      and any draw in draws { shares_its_stratum(draws, draw) } {
    succeeds
      or (fails :bad_count(stratum) and counts.has(stratum))
      or (single_cluster == :refuse and any draw in draws { not shares_its_stratum(draws, draw) })
  }

  if draws.find_where(draw => not (draw.weight.is_finite() and draw.weight >= 0.0)) is some(row) {
    fail :bad_weight(row)
  }

  sampled = draws.map(draw => Cluster { stratum: draw.stratum, label: draw.cluster })
  whole = Design.new(sampled, single_cluster).with_counts(counts)
  var records = List<Placement>(), members = List<Member>()
  for row, draw in draws {
    cluster = whole.clusters.position(sampled[row]) else panic("the design has every cluster")
    records.push(Placement { cluster, weight: draw.weight })
    if draw.weight > 0.0 { members.push(Member { row, cluster, weight: draw.weight }) }
  }

  total_weight = sum_of(members, member => member.weight)
  (Plan { design: whole, method, total_weight, records }, members)
}

// The members are those of the first `count` records that have any weight. Each is there once, with
// its own weight and the number of its own cluster.
spec fn are_enrolled(draws: [Draw], count: Int, whole: Design, members: [Member]) -> Bool {
  every row in 0..count {
    if draws[row].weight > 0.0 {
      any member in members { member.row == row }
    }
  }
    and members.all_distinct(member => member.row)
    and every member in members {
      0 <= member.row < count
        and member.weight > 0.0
        and member.weight == draws[member.row].weight
        and 0 <= member.cluster < whole.clusters.size
        and whole.clusters.key_at(member.cluster).stratum == draws[member.row].stratum
        and whole.clusters.key_at(member.cluster).label == draws[member.row].cluster
    }
}

// Every record has its own weight, and the number of its own cluster.
spec fn are_placed(draws: [Draw], whole: Design, records: [Placement]) -> Bool {
  records.size == draws.size and every row, record in records {
    record.weight == draws[row].weight
      and 0 <= record.cluster < whole.clusters.size
      and whole.clusters.key_at(record.cluster).stratum == draws[row].stratum
      and whole.clusters.key_at(record.cluster).label == draws[row].cluster
  }
}

spec fn has_just_their_clusters(whole: Design, draws: [Draw]) -> Bool {
  every cluster: Cluster {
    whole.clusters.has(cluster) == any draw in draws {
      draw.stratum == cluster.stratum and draw.cluster == cluster.label
    }
  }
}

spec fn shares_its_stratum(draws: [Draw], draw: Draw) -> Bool {
  any other in draws {
    other.stratum == draw.stratum and other.cluster != draw.cluster
  }
}
