// Runs many keys and many lists through the built package, from populations of a known size.

import random
import unseen { Model, Source }
import ./support/truth { holds_truth }

// Each list finds each member with the same chance.
fn study(population: Int, list_count: Size, chance: F64) {
  var rng = random.new(list_count)
  var sources = List.filled_by(list_count, list => Source<Int> { name: "list {list}", keys: [] })
  for edit source in sources {
    for key in 0..population {
      if rng.chance(chance) { source.keys.push(key) }
    }
  }

  start = Clock.monotonic()
  tally = unseen.count(sources)
  counted = Clock.monotonic()
  report = tally.compare(confidence: 0.999)
  Console.print(
    "{list_count} lists, {tally.seen} keys: counted in {counted - start}, "
      + "{report.fits.size} models in {Clock.monotonic() - counted}"
  )

  if not report.excluded.is_empty() { panic("{report.excluded[0].model.name()} was excluded") }
  right = report.fits.first_where(fit => fit.model == Model {}) else panic("no independent model")
  if not holds_truth(right.estimate, population, if_unlimited: :panics) {
    panic("{right.estimate} missed {population - tally.seen}")
  }

  asked = Clock.monotonic()
  others = tally.across_models_without("list 0", confidence: 0.999)
  Console.print("Without the first list: {others}, in {Clock.monotonic() - asked}")
  if not holds_truth(others, population, if_unlimited: :panics) {
    panic("{others} missed {population - tally.seen}")
  }
}

fn main() {
  study(2_000_000, 4, 0.3)
  study(100_000, 10, 0.1)
  study(5_000, 40, 0.02)
}
