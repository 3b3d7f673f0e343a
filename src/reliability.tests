import ../tests/helpers { verdict }

// This is on the good side of every limit, by as little as it can be.
const sound = Evidence {
  kind: :mean,
  value: 100.0,
  bar: ErrorBar { standard_error: 15.0, has_width: true, spread: :wide },
  effective_size: 29.5,
  is_beyond_the_data: false,
  records: 30,
  clusters: 9,
  strata: 1,
  clusters_by_weight: 9,
  freedom_by_weight: 4,
}

fn with_error(standard_error: F64) -> Evidence {
  Evidence { ..sound, bar: ErrorBar { ..sound.bar, standard_error } }
}

const tied = ErrorBar { ..sound.bar, has_width: false, spread: :tied }
const flat = ErrorBar { ..sound.bar, spread: :flat }

test "records and clusters are counted against their limits" {
  expect verdict(sound) == "reliable"
  expect verdict(Evidence { ..sound, records: 29 }) == "unreliable few_records"
  expect verdict(Evidence { ..sound, strata: 2 }) == "caution few_comparisons"
  expect verdict(Evidence { ..sound, clusters: 5 }) == "caution few_comparisons"
  expect verdict(Evidence { ..sound, clusters: 4 }) == "unreliable few_clusters few_comparisons"
}

test "clusters are counted by weight too, unless the plain count already says as much" {
  expect verdict(Evidence { ..sound, clusters_by_weight: none }) == "reliable"

  uneven = Evidence { ..sound, clusters_by_weight: each(5, 8) }
  expect verdict(uneven) == "caution uneven_clusters"
  expect verdict(Evidence { ..uneven, strata: 2 }) == "caution few_comparisons"
  expect verdict(Evidence { ..uneven, effective_size: 29.4, bar: tied })
    == "caution small_effective_size uneven_clusters tied_values"

  dominated = Evidence { ..sound, clusters_by_weight: 4 }
  expect verdict(dominated) == "unreliable dominant_clusters"
  expect verdict(Evidence { ..dominated, clusters: 5 })
    == "unreliable dominant_clusters few_comparisons"
  expect verdict(Evidence { ..dominated, clusters: 4 }) == "unreliable few_clusters few_comparisons"
}

test "a freedom by weight below 4 is unreliable if it's also below half of the plain one" {
  expect verdict(Evidence { ..sound, freedom_by_weight: none }) == "reliable"
  expect verdict(Evidence { ..sound, freedom_by_weight: 4, clusters: 100 }) == "reliable"

  dominated = Evidence { ..sound, freedom_by_weight: 3 }
  expect verdict(dominated) == "unreliable dominant_strata"
  expect verdict(Evidence { ..dominated, strata: 2 })
    == "unreliable dominant_strata few_comparisons"
  expect verdict(Evidence { ..dominated, strata: 3 }) == "caution few_comparisons"
  expect verdict(Evidence { ..dominated, clusters_by_weight: 4, bar: flat })
    == "unreliable dominant_clusters dominant_strata no_variation"
}

test "the counts by weight have reasons to print" {
  expect Concern.dominant_clusters.reason == "counted by weight, it rests on fewer than 5 clusters"
  expect Concern.uneven_clusters.reason == "counted by weight, it rests on fewer than 9 clusters"
  expect Concern.dominant_strata.reason
    == "counted by weight, it has fewer than 4 degrees of freedom"
}

test "an error is compared with the estimate's magnitude" {
  expect verdict(Evidence { ..sound, value: -100.0 }) == "reliable"
  expect verdict(with_error(each(15.1, 30.0))) == "caution large_error"
  expect verdict(with_error(30.1)) == "unreliable very_large_error"
  expect verdict(Evidence { ..sound, value: 0.0 }) == "unreliable very_large_error"
}

test "a small effective size counts against anything but a total" {
  small = Evidence { ..sound, kind: each(:mean, :ratio), effective_size: 29.4 }
  expect verdict(small) == "caution small_effective_size"
  expect verdict(Evidence { ..small, kind: :total }) == "reliable"
}

test "an error bar with no width is never reliable" {
  exact = Evidence { ..sound, bar: ErrorBar { ..sound.bar, standard_error: 0.0, spread: :tied } }
  expect verdict(exact) == "caution tied_values"
  exactly_flat = ErrorBar { ..flat, standard_error: 0.0 }
  expect verdict(Evidence { ..exact, effective_size: none, bar: exactly_flat })
    == "unreliable no_variation"

  point = Evidence { ..sound, bar: tied }
  expect verdict(point) == "caution tied_values"
  expect verdict(Evidence { ..point, effective_size: none }) == "caution tied_values"
  flat_point = ErrorBar { standard_error: 0.0, has_width: false, spread: :flat }
  expect verdict(Evidence { ..point, effective_size: none, bar: flat_point })
    == "unreliable no_variation"
}

test "nor is one that counts took the width from, but that adds nothing to other concerns" {
  narrowed =
    each(with_error(0.0), Evidence { ..sound, bar: ErrorBar { ..sound.bar, has_width: false } })
  expect verdict(narrowed) == "caution tied_values"
  expect verdict(Evidence { ..narrowed, strata: 2 }) == "caution few_comparisons"
  expect verdict(Evidence { ..narrowed, records: 29 }) == "unreliable few_records"
  expect verdict(Evidence { ..narrowed, freedom_by_weight: 3 }) == "unreliable dominant_strata"
}
