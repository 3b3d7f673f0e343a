// Reads "a1 a2" as clusters 1 and 2 of stratum a.
fn clusters(text: Str) -> List<Cluster> {
  text.words().map(word => Cluster { stratum: word[..1], label: word[1..] })
}

test "a cluster counts once, wherever its records are" {
  expect Design.new(clusters("a1 b4 a2 a1 b5 a3 b4"), :refuse).degrees_of_freedom() == 3
}

test "the same label in two strata names two clusters" {
  expect Design.new(clusters("a1 a2 b1 b2"), :refuse).degrees_of_freedom() == 2
}

test "a stratum with one cluster is refused, however many records it has" {
  expect Design.new(clusters("a1 b1 a2 b1 b1"), :refuse) fails :single_cluster("b")
}

test "a stratum with one cluster is let in by choice, and adds no degree of freedom" {
  choice = each(SingleCluster.certainty, :center, :average)
  expect Design.new(clusters("a1 a2 a3 b1"), choice).degrees_of_freedom() == 2
}

test "no choice helps when there's nothing to compare" {
  sampled = clusters(each("", "a1", "a1 b1 c1"))
  choice = each(SingleCluster.certainty, :center, :average)
  expect Design.new(sampled, choice) fails :no_degrees_of_freedom
}
