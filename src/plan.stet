import ./design { Design }
import ./variance { Method }

// What a sample shares with all of its subgroups.
pub data Plan { design: Design, method: Method, total_weight: F64, records: List<Placement> }

// Where one of the user's records is in the design. Even one with a weight of 0 has a place.
pub data Placement { cluster: Int, weight: F64 }

// Whether the two were made from the same strata, clusters, weights, choices and counts.
pub fn Plan.is_same(self, other: Plan) -> Bool {
  @method == other.method and @records == other.records and @design.is_same(other.design)
}
