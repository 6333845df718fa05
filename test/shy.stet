// Simulates 400 fish over twelve days, to see how often the interval across models holds the truth.

import random
import unseen { Source }
import ./support/truth { holds_truth }

const population = 400
const studies = 400

// A fish's log odds of being caught on a day are those of 0.08, plus `spread` times a normal draw.
fn catches(edit rng: random.Rng, spread: F64) -> List<Source<Int>> {
  var days = List.filled_by(12, day => Source<Int> { name: "day {day}", keys: [] })
  for fish in 0..population {
    odds = 0.08 / 0.92 * (spread * rng.normal()).exp()
    for edit day in days {
      if rng.chance(odds / (1.0 + odds)) { day.keys.push(fish) }
    }
  }

  days
}

fn expect_coverage(spread: F64, least_percent: Int) {
  var rng = random.new(1), hits = 0
  for _ in 0..studies {
    report = unseen.count(catches(edit rng, spread)).compare()
    if report.excluded.first() is some(lost) { panic("{lost.model.name()} was excluded") }
    if holds_truth(report.across_models(), population, if_unlimited: :panics) { hits += 1 }
  }

  Console.print("With a spread of {spread}, {hits} of {studies} intervals held the truth.")
  if 100 * hits < least_percent * studies { panic("that's under {least_percent}%") }
}

fn main() {
  expect_coverage(1.0, 90)
  expect_coverage(0.0, 93)
}
