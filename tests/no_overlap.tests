// Lists that share no key only give a lower limit, which has a cutoff of its own.

import random
import unseen { Estimate, Model, Source, Variation }
import /test/support/truth { holds_truth }
import ./formulas { log_likelihood }
import ./helpers { answers, counts_by_size, fit_of, is_about, tally_of, varied }

type Count = Int where 0 <= it <= 20

test "lists with no overlap have no upper limit" (sizes: [Count; 4]) {
  report = tally_of(List.filled_by(16, mask => {
    if mask.count_ones() == 1 { sizes[mask.trailing_zeros()] } else { 0 }
  })).compare()

  expect report.fits.all(fit => fit.estimate.total() is none and fit.estimate.total_high() is none)
  expect report.across_models().total_high() is none
  expect report.fits.is_empty() == (sizes.count(size => size > 0) < 2)
}

// The answer across models for two catches of one size, which share `both` fish.
fn two_catches(size: Int, both: Int, confidence: F64 = 0.95) -> Estimate {
  tally_of([0, size - both, size - both, both]).compare(confidence: confidence).across_models()
}

test "two catches with no overlap have a lower limit that's further out than chi-square's" {
  expect "{two_catches(43, 0)}" == "no estimate (at least 458.9, no upper limit)"
  expect "{two_catches(43, 0, 0.8)}" == "no estimate (at least 760.4, no upper limit)"
}

test "lists of equal size that don't overlap each count toward the lower limit" {
  sources = List.filled_by(each(2, 3, 20), day => Source<Int> {
    name: "{day}",
    keys: [2 * day, 2 * day + 1],
  })

  keys = sources.flat_map(source => source.keys)
  fit = fit_of(unseen.count(sources), Model {})
  low = fit.estimate.unseen_low
  apart = sources.sum(source => log_likelihood([source], keys, low))
  expect is_about(fit.deviance, 0.0)

  // Two such lists fall short of the cutoff even with none unseen.
  rise = 2.0 * (log_likelihood(sources, keys, low) - apart)
  expect if sources.size == 2 { low == 0.0 and rise < 7.37 } else { is_about(rise, 7.377758908228) }
}

test "with variation, lists with no overlap have only a lower limit" {
  tally = tally_of(counts_by_size(4, [0, 10]))
  fit = fit_of(tally, varied("", each(Variation.all)))
  expect "{fit.estimate}" == "no estimate (at least 139.8, no upper limit)"
  expect is_about(fit.aic, 12.0)
}

test "four lists with no overlap get both kinds of variation, and no upper limit" {
  tally = tally_of(counts_by_size(4, [0, 10]))
  expect tally.rivals().size == 66
  expect "{tally.compare().across_models()}" == "no estimate (at least 89.1, no upper limit)"
  expect answers(tally.compare(), [Model {}][..] + tally.rivals()[64..]) == [
    "independent: no estimate (at least 139.8, no upper limit), AIC 10.0",
    "mild variation: no estimate (at least 139.8, no upper limit), AIC 12.0",
    "strong variation: no estimate (at least 139.8, no upper limit), AIC 12.0",
  ]
}

test "if only the doubted list overlaps, the answer without it is just a lower limit" {
  answer = tally_of([0, 10, 10, 0, 2, 3, 3, 0]).across_models_without("C")
  expect answer.seen == 28 and answer.total_low().to_fixed(1) == "59.4"
  expect "{answer}" == "no estimate (at least 31.4, no upper limit)"
}

test "if only the doubted list overlaps, the others' lower limit is for the confidence asked for" {
  (confidence, low) = each((0.99, "302.9"), (0.8, "756.4"))
  answer = tally_of([0, 40, 36, 0, 4, 3, 7, 0]).across_models_without("C", confidence)
  expect "{answer}" == "no estimate (at least {low}, no upper limit)"
}

test "one key on two lists keeps the usual limits, even for a model that has no upper one" {
  expect "{two_catches(43, 1)}" == "1764.0 (368.6 to 31612.1)"
  expect "{fit_of(tally_of([0, 20, 30, 10]), Model { variation: :mild }).estimate}"
    == "no estimate (at least 24.1, no upper limit)"
}

fn log_choices(n: Int, k: Int) -> F64 {
  F64(n + 1).ln_gamma() - F64(k + 1).ln_gamma() - F64(n - k + 1).ln_gamma()
}

// The share of studies whose interval holds the truth, weighing each overlap by its exact chance.
fn coverage(population: Int, size: Int) -> F64 {
  var share = 0.0
  for both in 0..=size {
    if holds_truth(two_catches(size, both), population, if_unlimited: :passes) {
      ways = log_choices(size, both) + log_choices(population - size, size - both)
      share += (ways - log_choices(population, size)).exp()
    }
  }

  share
}

expect (100.0 * coverage(1000, 43)).to_fixed(1) == "96.7"

test "however few overlaps are expected, about 90% of intervals or more hold the truth" {
  (size, tenths) = (each(10, 43, 140), each(1..=60))
  population = 10 * size * size / tenths
  if population >= 4 * size { expect coverage(population, size) >= 0.88 }
}

// The exact chance that lists of these sizes, each drawn at random, have no key in common.
fn chance_of_no_overlap(population: Int, sizes: [Int]) -> F64 {
  var taken = 0, log_chance = 0.0
  for size in sizes {
    log_chance += log_choices(population - taken, size) - log_choices(population, size)
    taken += size
  }

  log_chance.exp()
}

// Lists of a few keys are left out, since one member more or less changes their chance too much.
test "lists with no overlap rule out just the populations that would seldom give none" {
  var rng = random.new(each(0..100))
  sizes = List.filled_by(rng.between(2, 8), _ => rng.between(10, 200))
  confidence = each(0.5, 0.8, 0.95, 0.99)
  tally = unseen.count(List.filled_by(sizes.size, list => Source {
    name: "{list}",
    keys: List.filled_by(sizes[list], at => (list, at)),
  }))

  model = each(Model {}, Model { variation: :mild }, Model { variation: :strong })
  :fitted(fit) = tally.fit(model, confidence) else panic("it's identified")
  least = fit.estimate.total_low().ceil().to_int() else panic("it's finite")

  // Each side of an interval may miss in half of the studies that the confidence leaves.
  tail = (1.0 - confidence) / 2.0
  expect chance_of_no_overlap(least - 1, sizes) <= 1.2 * tail
  expect chance_of_no_overlap(least, sizes) >= tail
}
