// This is on the good side of every limit, by as little as it can be.
const sound = Evidence {
  value: 100.0,
  standard_error: 15.0,
  effective_size: 29.5,
  is_total: false,
  has_width: true,
  is_beyond_the_data: false,
  records: 30,
  clusters: 9,
  strata: 1,
}

fn verdict(evidence: Evidence) -> Text {
  concerns = concerns_about(evidence)
  "{grade_for(concerns).name}: {concerns.map(concern => concern.name).join(" ")}"
}

test "records and clusters are counted against their limits" {
  expect verdict(sound) == "reliable: "
  expect verdict(Evidence { ..sound, records: 29 }) == "unreliable: few_records"
  expect verdict(Evidence { ..sound, strata: 2 }) == "caution: few_comparisons"
  expect verdict(Evidence { ..sound, clusters: 5 }) == "caution: few_comparisons"
  expect verdict(Evidence { ..sound, clusters: 4 }) == "unreliable: few_clusters few_comparisons"
}

test "an error is compared with the estimate's magnitude" {
  expect verdict(Evidence { ..sound, value: -100.0 }) == "reliable: "
  expect verdict(Evidence { ..sound, standard_error: each(15.1, 30.0) }) == "caution: large_error"
  expect verdict(Evidence { ..sound, standard_error: 30.1 }) == "unreliable: very_large_error"
  expect verdict(Evidence { ..sound, value: 0.0 }) == "unreliable: very_large_error"
}

test "a small effective size counts against anything but a total" {
  small = Evidence { ..sound, effective_size: 29.4 }
  expect verdict(small) == "caution: small_effective_size"
  expect verdict(Evidence { ..small, is_total: true }) == "reliable: "
}

test "an error bar with no width is never reliable" {
  exact = Evidence { ..sound, standard_error: 0.0 }
  expect verdict(exact) == "caution: tied_values"
  expect verdict(Evidence { ..exact, effective_size: none }) == "unreliable: no_variation"

  point = Evidence { ..sound, has_width: false }
  expect verdict(point) == "caution: tied_values"
  expect verdict(Evidence { ..point, effective_size: none }) == "caution: tied_values"
  expect verdict(Evidence { ..point, standard_error: 0.0, effective_size: none })
    == "unreliable: no_variation"
}
