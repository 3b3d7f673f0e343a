// Analyzes a made-up survey of reading scores, which sampled whole schools from three districts.

import random
import survey { Draw, Estimate, Sample }
import unicode

data Pupil { district: Text, school: Text, weight: F64, score: F64, hours: F64, home: Home }
type Home = town | farm | boat

fn draw_of(pupil: Pupil) -> Draw {
  Draw { stratum: pupil.district, cluster: pupil.school, weight: pupil.weight }
}

fn main() { Console.print(report(made_up_pupils()).trim_end()) }

fn report(pupils: [Pupil]) -> Text {
  sample = Sample<Pupil>.new(pupils, draw_of)
  jackknifed = Sample<Pupil>.new(pupils, draw_of, method: :jackknife)
  var lines: List<List<Text>> = [
    ["", "estimate", "error", "95% interval", "records", "effective", "grade"],
    line("Pupils", sample.total(_ => 1.0)),
    line("Mean score", sample.mean(pupil => pupil.score)),
    line("  by jackknife", jackknifed.mean(pupil => pupil.score)),
    line("Points per hour", sample.ratio(pupil => pupil.score, pupil => pupil.hours)),
    line("Median score", sample.percentile(pupil => pupil.score, 50.0)),
  ]

  for home, group in sample.subgroups_by(pupil => pupil.home) {
    lines.push(line("Mean score, {home.name}", group.mean(pupil => pupil.score)))
  }

  unicode.format_table(lines, [:left, :right, :right, :right, :right, :right])
}

fn line(title: Str, estimate: Estimate) -> List<Text> {
  reason = estimate.concerns.first().map(concern => ": {concern.reason}") else ""
  [
    title,
    estimate.value.to_fixed(1),
    estimate.standard_error.to_fixed(2),
    "{estimate.low.to_fixed(1)} to {estimate.high.to_fixed(1)}",
    "{estimate.sample_size}",
    estimate.effective_size.map(size => size.to_fixed(0)) else "-",
    "{estimate.grade.name}{reason}",
  ]
}

fn made_up_pupils() -> List<Pupil> {
  var rng = random.new(7), pupils = List<Pupil>()
  for (district, weight) in [("Coast", 30.0), ("Hills", 12.0), ("Plain", 20.0)] {
    for school in 1..=14 {
      level = 60.0 + 8.0 * rng.normal()
      for _ in 0..rng.between(20, 40) {
        home: Home = if rng.chance(0.015) { :boat } else if rng.chance(0.2) { :farm } else { :town }
        score = level + 10.0 * rng.normal()
        hours = 1.0 + 4.0 * rng.float()
        pupils.push(Pupil { district, school: "{school}", weight, score, hours, home })
      }
    }
  }

  pupils
}

expect report(made_up_pupils()).contains("unreliable: fewer than 30 records")
