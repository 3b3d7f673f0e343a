// Why a sample or an estimate was refused. A `row` is an index into the list that the user gave.
pub type Problem = single_cluster(stratum: Text) | no_degrees_of_freedom

pub Problem is Shown {
  fn text(self) -> Text {
    match self {
      :single_cluster(stratum) => "stratum \"{stratum}\" has one sampled cluster, so set single_cluster to say how to handle it"
      :no_degrees_of_freedom => "no stratum has two sampled clusters to compare"
    }
  }
}
