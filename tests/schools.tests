// A survey of 20 schools with 12 pupils each, for the tests of comparisons and of counts.

import survey { Draw, Sample }
import ./helpers { Drawn }

pub data Pupil { district: Text = "", school: Int, number: Int, weight: F64 = 1.0 }

pub Pupil is Drawn {
  fn draw(self) -> Draw {
    Draw { stratum: @district, cluster: "{@school}", weight: @weight }
  }
}

pub fn Pupil.is_girl(self) -> Bool { @number % 2 == 0 }

pub fn score(pupil: Pupil) -> F64 {
  F64(
    90 + pupil.school + 10 * (pupil.number / 2) + if pupil.is_girl() { pupil.school % 4 } else { 0 }
  )
}

pub fn hours(pupil: Pupil) -> F64 { F64(1 + (pupil.number + pupil.school) % 5) }

pub fn pupils() -> List<Pupil> {
  List.filled_by(240, i => Pupil { school: i / 12, number: i % 12 })
}

pub fn girls_and_boys(sample: Sample<Pupil>) -> (Sample<Pupil>, Sample<Pupil>) {
  (sample.subgroup(pupil => pupil.is_girl()), sample.subgroup(pupil => not pupil.is_girl()))
}
