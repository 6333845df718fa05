// Simulates 400 fish over twelve days, to see how often the interval across models holds the truth.

import random
import unseen
import ./support/fish { Lake }
import ./support/truth { holds_truth }

const population = 400
const studies = 400

fn expect_coverage(spread: F64, least_percent: Int) {
  lake = Lake { population, chance: 0.08, spread }
  var rng = random.new(1), hits = 0
  for _ in 0..studies {
    report = unseen.count(lake.catches(edit rng, day_count: 12)).compare()
    if report.excluded.first() is some(lost) { panic("{lost.model.name()} was excluded") }
    if holds_truth(report.across_models(), population, if_unlimited: :panics) { hits += 1 }
  }

  Console.print("With a spread of {spread}, {hits} of {studies} intervals held the truth.")
  if 100 * hits < least_percent * studies { panic("that's under {least_percent}%") }
}

fn main() {
  expect_coverage(1.0, 90)
  expect_coverage(0.0, 93)
}
