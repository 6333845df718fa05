// A year of daily catches from 10,000 fish shouldn't take much longer if some of them are shy.

import random
import unseen { Source }

// A fish's log odds of being caught on a day are those of `chance`, plus `spread` times a normal
// draw.
fn time_for(chance: F64, spread: F64) -> Duration {
  var rng = random.new(1)
  var days = List.filled_by(365, day => Source<Int> { name: "day {day}", keys: [] })
  for fish in 0..10_000 {
    odds = chance / (1.0 - chance) * (spread * rng.normal()).exp()
    for edit day in days {
      if rng.chance(odds / (1.0 + odds)) { day.keys.push(fish) }
    }
  }

  tally = unseen.count(days)
  start = Clock.monotonic()
  report = tally.compare()
  time = Clock.monotonic() - start
  Console.print("With a spread of {spread}, {report.fits.size} models took {time}.")
  time
}

fn main() {
  alike = time_for(0.047, 0.0)
  if time_for(0.03, 1.0) > alike * 2 { panic("shy fish took over twice as long") }
}
