// Sixty lists are the most that get variation. With 30 keys each, their rivals should take seconds.

import random
import unseen { Source }

// Each of the first `copies` days after the first one repeats half of the day before it.
fn study(population: Int, spread: F64, copies: Int) {
  var rng = random.new(1)
  weights = List.filled_by(population, _ => (spread * rng.normal()).exp())
  var days = List<Source<Int>>()
  for day in 0..60 {
    var keys = if 1 <= day <= copies {
      Set.of(rng.sample(days[day - 1].keys, 15))
    } else {
      Set<Int>()
    }

    while keys.size < 30 { keys.add(rng.weighted(weights) else panic("there are fish")) }
    days.push(Source { name: "day {day}", keys: keys.keys() })
  }

  start = Clock.monotonic()
  report = unseen.count(days).compare()
  time = Clock.monotonic() - start
  Console.print(
    "{report.seen} of {population} seen, {report.fits.size} models in {time}: "
      + "{report.across_models()}"
  )

  if report.excluded.any(lost => lost.reason != :not_identified) { panic("a rival was lost") }
  if time > 30s { panic("that should take a few seconds") }
}

fn main() {
  for population in [30, 32, 50, 400, 2000, 100_000] {
    study(population, 0.0, 0)
    study(population, 1.0, 0)
    study(population, 1.0, 9)
  }
}
