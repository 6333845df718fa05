// Tables that are hard on the arithmetic, because they have far more parameters than patterns.

import random
import unseen { Fit, Model, Variation }
import ./helpers { fit_of, tally_of }

// Fits every pair of ten lists, to one key for each of these masks.
fn fit_all_pairs(masks: [Int]) -> Fit {
  tally = tally_of(List.filled_by(1024, mask => Int(masks.has(mask))))
  fit_of(tally, Model { pairs: tally.pairs() })
}

test "a fit that takes hundreds of steps still converges" {
  fit = fit_all_pairs([19, 89, 126, 290, 470, 491, 630, 636, 682, 744, 749, 940, 953])
  expect fit.estimate.total() == 13.0 and fit.estimate.total_high() is not none
}

test "a model is identified even though its products outgrow an Int" {
  fit = fit_all_pairs([
    6, 38, 55, 62, 68, 78, 102, 109, 114, 123, 172, 185, 188, 215, 277, 297, 307, 316, 322, 328,
    373, 405, 472, 490, 499, 502, 512, 602, 616, 698, 734, 747, 789, 865, 871, 873, 890, 915, 992,
    1001, 1006,
  ])

  expect fit.estimate.total() is some(total) and total > 41.0
}

test "no sparse or lopsided table defeats the arithmetic" (seed: u32) {
  var rng = random.new(seed)
  density = rng.float().powi(2)
  tally = tally_of(List.filled_by(1 << rng.between(3, 6), mask => {
    if mask > 0 and rng.chance(density) { 10.pow(rng.below(3)) } else { 0 }
  }))

  pairs = tally.pairs()
  outcome = tally.fit(Model { pairs: rng.sample(pairs, rng.below(pairs.size + 1)) })
  if outcome is :excluded(exclusion) { expect exclusion.reason == :not_identified }
}

test "variation never fits a sparse table worse, and doesn't defeat the arithmetic" (
  seed: u32,
  kind: Variation,
) {
  var rng = random.new(seed)
  density = rng.float().powi(2)
  tally = tally_of(List.filled_by(1 << rng.between(2, 5), mask => {
    if mask > 0 and rng.chance(density) { rng.between(1, 9) } else { 0 }
  }))

  pairs = rng.sample(tally.pairs(), rng.below(tally.pairs().size + 1))
  match tally.fit(Model { pairs, variation: kind }) {
    :excluded(exclusion) => expect exclusion.reason == :not_identified
    :fitted(fit) => {
      without = fit_of(tally, Model { pairs })
      expect fit.deviance <= without.deviance
      if fit.deviance == without.deviance and fit.estimate.unseen is some(count) {
        expect without.estimate.unseen is some(plain) and count.is_near(plain, 1e-6 * plain)
      }
    }
  }
}
