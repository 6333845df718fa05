// Simulates populations of a known size, to see whether the intervals hold it as often as they say.

import random
import unseen { Model, Source, Tally }
import /test/support/truth { holds_truth }
import ./helpers { fit_of, model_of }

// B finds 30% of the population. If it leans on A, it finds 60% of what A did, and 10% of the rest.
fn simulate_study(edit rng: random.Rng, population: Int, b_leans_on_a: Bool) -> Tally {
  var sources = ["A", "B", "C"].map(name => Source<Int> { name, keys: [] })
  for key in 0..population {
    on_a = rng.chance(0.4)
    on_b = rng.chance(if not b_leans_on_a { 0.3 } else if on_a { 0.6 } else { 0.1 })
    for list, is_found in [on_a, on_b, rng.chance(0.35)] {
      if is_found { sources[list].keys.push(key) }
    }
  }

  unseen.count(sources) catch e { panic("{e}") }
}

// Returns how many of 400 studies have an interval that holds the truth.
fn hits(model: Model, population: Int, b_leans_on_a: Bool) -> Int {
  var rng = random.new(1), count = 0
  for _ in 0..400 {
    estimate = fit_of(simulate_study(edit rng, population, b_leans_on_a), model).estimate
    if holds_truth(estimate, population, if_unlimited: :passes) { count += 1 }
  }

  count
}

// 95% of 400 is 380, and chance moves that by about 4.4. These allow three times as much.
test "the right model's 95% interval holds the truth about 95% of the time" {
  population = each(50, 300)
  expect 367 <= hits(Model {}, population, false) <= 393
  expect 367 <= hits(model_of("AB"), population, true) <= 393
}

test "a model that ignores a real dependence usually misses" {
  expect hits(Model {}, 300, true) < 100
}

// Lists 0 and 1 lean on each other, as do 2 and 3, and 4 and 5.
test "the interval across models holds the truth when three pairs of twelve lists are dependent" {
  var rng = random.new(1), hits = 0
  for _ in 0..40 {
    var sources = List.filled_by(12, list => Source<Int> { name: "{list}", keys: [] })
    for key in 0..1000 {
      var on_last = false
      for list, edit source in sources {
        on_last = rng.chance(if list is 1 | 3 | 5 and on_last { 0.7 } else { 0.1 })
        if on_last { source.keys.push(key) }
      }
    }

    across = unseen.count(sources).compare().across_models()
    if holds_truth(across, 1000, if_unlimited: :misses) { hits += 1 }
  }

  // 95% of 40 is 38, and chance moves that by about 1.4.
  expect hits >= 34
}
