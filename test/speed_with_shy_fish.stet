// A year of daily catches from 10,000 fish shouldn't take much longer if some of them are shy.

import random
import unseen
import ./support/fish { Lake }

fn time_for(chance: F64, spread: F64) -> Duration {
  var rng = random.new(1)
  lake = Lake { population: 10_000, chance, spread }
  tally = unseen.count(lake.catches(edit rng, day_count: 365))
  start = Clock.monotonic()
  report = tally.compare()
  time = Clock.monotonic() - start
  Console.print("With a spread of {spread}, {report.fits.size} models took {time}.")
  time
}

fn main() {
  alike = time_for(0.047, 0.0)
  if time_for(0.03, 1.0) > alike * 2 { panic("shy fish took over twice as long") }
}
