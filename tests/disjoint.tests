// Lists that share no key only give a lower limit, which has a cutoff of its own.

import unseen { Estimate, Model }
import ./helpers { fit_of, tally_of }

// The answer across models for two catches of one size, which share `both` fish.
fn two_catches(size: Int, both: Int, confidence: F64 = 0.95) -> Estimate {
  tally_of([0, size - both, size - both, both]).compare(confidence: confidence).across_models()
}

test "two catches with no overlap have a lower limit that's further out" {
  expect "{two_catches(43, 0)}" == "no estimate (at least 458.9, no upper limit)"
  expect "{two_catches(43, 0, 0.8)}" == "no estimate (at least 760.4, no upper limit)"
}

test "one key on two lists keeps the usual limits, even for a model that has no upper one" {
  expect "{two_catches(43, 1)}" == "1764.0 (368.6 to 31612.1)"
  expect "{fit_of(tally_of([0, 20, 30, 10]), Model { variation: :mild }).estimate}"
    == "no estimate (at least 24.1, no upper limit)"
}

fn log_choices(n: Int, k: Int) -> F64 {
  F64(n + 1).ln_gamma() - F64(k + 1).ln_gamma() - F64(n - k + 1).ln_gamma()
}

// The share of studies whose interval holds the truth, weighing each overlap by its exact chance.
fn coverage(population: Int, size: Int) -> F64 {
  var share = 0.0
  for both in 0..=size {
    answer = two_catches(size, both)
    if answer.total_low() <= F64(population) <= (answer.total_high() else F64.infinity()) {
      ways = log_choices(size, both) + log_choices(population - size, size - both)
      share += (ways - log_choices(population, size)).exp()
    }
  }

  share
}

expect (100.0 * coverage(1000, 43)).to_fixed(1) == "96.7"
