// Compares the package with a plain version: iterative proportional fitting of the whole table.

import random
import unseen { Model }
import ./helpers { letters, tally_of }

data PlainFit { deviance: F64, unseen: F64 }

// Fits the table that has `unseen` keys in cell 0, by scaling it to each margin in turn.
fn plain_fit(counts: [Int], margins: [Int], unseen_count: F64) -> PlainFit {
  var table = counts.map(count => F64(count)), expected = counts.map(_ => 1.0)
  table[0] = unseen_count
  for _ in 0..sweeps {
    for margin in margins {
      var wanted = [0.0; 16], have = [0.0; 16]
      for cell in 0..16 {
        wanted[cell & margin] += table[cell]
        have[cell & margin] += expected[cell]
      }

      for cell in 0..16 {
        if expected[cell] > 0.0 {
          expected[cell] *= wanted[cell & margin] / have[cell & margin]
        }
      }
    }
  }

  var deviance = 0.0
  for cell, count in table {
    if count > 0.0 { deviance += 2.0 * count * (count / expected[cell]).ln() }
  }

  PlainFit { deviance, unseen: expected[0] }
}

// Where the best fit is only a limit, the plain version's error falls as 1 / sweeps.
const sweeps = 1000
const tolerance = 0.02

const cutoff = 3.841459
const pairs: List<(Int, Int)> = [(0, 1), (0, 2), (0, 3), (1, 2), (1, 3), (2, 3)]

test "any model of four lists agrees with the plain version, however sparse the table" {
  var rng = random.new(each(0..120))
  density = rng.float()
  counts =
    List.filled_by(16, cell => if cell > 0 and rng.chance(density) { 1 + rng.below(9) } else { 0 })
  chosen = rng.sample(pairs, rng.below(7))
  margins = [1, 2, 4, 8][..] + chosen.map(((a, b)) => (1 << a) + (1 << b))
  model = Model { pairs: chosen.map(((a, b)) => (letters[a], letters[b])) }

  match tally_of(counts).fit(model) {
    :excluded(exclusion) => {
      expect exclusion.reason == :not_identified
      at_one = plain_fit(counts, margins, 1.0).deviance
      expect plain_fit(counts, margins, 40.0).deviance.is_near(at_one, tolerance)
    }
    :fitted(fit) => {
      at_low = plain_fit(counts, margins, fit.estimate.unseen_low).deviance - fit.deviance
      expect at_low.is_near(cutoff, tolerance)
        or (fit.estimate.unseen_low == 0.0 and at_low < cutoff)
      if fit.estimate.unseen is some(count) and fit.estimate.unseen_high is some(high) {
        plain = plain_fit(counts, margins, count)
        expect plain.unseen.is_near(count, 1e-3) and plain.deviance.is_near(fit.deviance, tolerance)
        expect plain_fit(counts, margins, high).deviance.is_near(fit.deviance + cutoff, tolerance)
      } else {
        expect plain_fit(counts, margins, 1e9).deviance.is_near(fit.deviance, tolerance)
        expect plain_fit(counts, margins, 0.0).deviance > fit.deviance + tolerance
      }
    }
  }
}
