// Plain records and random sizes, for the tests of the count and the freedom by weight.

import random
import survey { Draw }
import ./helpers { Drawn }

pub data Record { stratum: Int = 0, cluster: Int, weight: F64 = 1.0, y: F64, x: F64 = 1.0 }

pub Record is Drawn {
  fn draw(self) -> Draw {
    Draw { stratum: "{@stratum}", cluster: "{@cluster}", weight: @weight }
  }
}

pub fn any_factor(edit rng: random.Rng) -> Int {
  if rng.chance(0.15) { rng.between(2, 12) } else { 1 }
}

pub fn any_unit(edit rng: random.Rng) -> F64 { (0.5 + rng.float()).ldexp(rng.between(-450, 450)) }
