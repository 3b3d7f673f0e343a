// Why a sample or an estimate was refused. A `row` is an index into the list that the user gave.
pub type Problem =
  | bad_weight(row: Int)
  | single_cluster(stratum: Text)
  | no_degrees_of_freedom
  | bad_confidence
  | bad_percent
  | bad_value(row: Int)
  | no_members
  // This holds the estimate, which has no error bar.
  | members_in_one_cluster(value: F64)
  | zero_denominator
  | zero_denominator_without(stratum: Text, cluster: Text)
  // The numbers are too large for a float, or too small.
  | overflow
  | different_samples
  // The count is below the stratum's sampled clusters, or no record names the stratum.
  | bad_count(stratum: Text)

pub Problem is Shown {
  fn text(self) -> Text {
    match self {
      :bad_weight(row) => "the weight at index {row} is negative or isn't finite"
      :single_cluster(stratum) => "stratum \"{stratum}\" has one sampled cluster, so set single_cluster to say how to handle it"
      :no_degrees_of_freedom => "no stratum has two sampled clusters to compare"
      :bad_confidence => "a confidence level has to be above 0 and below 1"
      :bad_percent => "a percentile has to be above 0 and below 100"
      :bad_value(row) => "the value at index {row} is missing or isn't finite"
      :no_members => "the group has no record with a weight above zero"
      :members_in_one_cluster(_) =>
        "the group's members are all in one cluster, so its error can't be measured"
      :zero_denominator => "the weighted total of the ratio's denominator is zero"
      :zero_denominator_without(stratum, cluster) =>
        "the denominator is zero once cluster \"{cluster}\" of stratum \"{stratum}\" is dropped"
      :overflow => "the numbers are too large or too small to calculate with"
      :different_samples => "the two groups are from different samples"
      :bad_count(stratum) =>
        "stratum \"{stratum}\" has a count, but no records, or more sampled clusters than that"
    }
  }
}
