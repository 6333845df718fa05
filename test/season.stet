// A catch of 30 fish on each day of a year makes 66,431 rivals, from only 11,000 keys.

import random
import unseen { Source }
import ./support/truth { holds_truth }

fn main() {
  var rng = random.new(1)
  tally = unseen.count(List.filled_by(365, day => Source {
    name: "day {day}",
    keys: List.filled_by(30, _ => rng.below(2000)),
  }))

  start = Clock.monotonic()
  report = tally.compare()
  time = Clock.monotonic() - start
  Console.print("{report.fits.size} models in {time}: {report.across_models()}")

  if report.fits.size != 66_431 { panic("a rival is missing") }
  if not holds_truth(report.best(), 2000, if_unlimited: :panics) { panic("the interval missed") }
  if time > 120s { panic("that should take seconds") }
}
