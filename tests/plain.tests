// Compares the package with a plain version: iterative proportional fitting of the whole table.

import random
import unseen { Model, Variation }
import ./helpers { fit_of, letters, tally_of }
import ./studies { Study, sparse_study }

// Where the best fit is only a limit, the plain version's error falls as 1 / sweeps. So what's left
// of it is about the `drift`, which is how far the deviance fell in the second half of the sweeps.
data PlainFit { deviance: F64, unseen: F64, drift: F64 }

const sweeps = 1000

// Fits the table that has `unseen_count` keys in cell 0, by scaling it to each margin in turn. With
// none, it fits just the other cells, which gives the lowest deviance of any unseen count. Scaling
// keeps the factor of (c + j)^-strength that a cell of j lists starts with.
fn plain_fit(
  counts: [Int],
  margins: [Int],
  unseen_count: F64?,
  c: F64 = 1.0,
  strength: F64 = 0.0,
) -> PlainFit {
  var table = counts.map(count => F64(count))
  var expected = List.filled_by(counts.size, cell => (c + F64(cell.count_ones())).pow(-strength))
  table[0] = unseen_count else 0.0
  if unseen_count is none { expected[0] = 0.0 }

  scale_to_margins(edit expected, table, margins, sweeps / 2)
  halfway = deviance_of(table, expected)
  scale_to_margins(edit expected, table, margins, sweeps / 2)
  deviance = deviance_of(table, expected)
  PlainFit { deviance, unseen: expected[0], drift: halfway - deviance }
}

fn scale_to_margins(edit expected: [F64], table: [F64], margins: [Int], most_sweeps: Int) {
  for _ in 0..most_sweeps {
    var is_settled = true
    for margin in margins {
      var wanted = List.filled(margin + 1, 0.0), have = List.filled(margin + 1, 0.0)
      for cell in 0..table.size {
        wanted[cell & margin] += table[cell]
        have[cell & margin] += expected[cell]
      }

      for cell in 0..table.size {
        if expected[cell] > 0.0 {
          factor = wanted[cell & margin] / have[cell & margin]
          expected[cell] *= factor
          if (factor - 1.0).abs() > 1e-11 { is_settled = false }
        }
      }
    }

    if is_settled { return }
  }
}

fn deviance_of(table: [F64], expected: [F64]) -> F64 {
  var deviance = 0.0
  for cell, count in table {
    if count > 0.0 { deviance += 2.0 * count * (count / expected[cell]).ln() }
  }

  deviance
}

const tolerance = 0.02
const cutoff = 3.841459
const cutoff_with_no_overlap = 7.377759
const pairs: List<(Int, Int)> = [(0, 1), (0, 2), (0, 3), (1, 2), (1, 3), (2, 3)]

// How far the deviance has risen at the lower limit.
fn low_cutoff(counts: [Int]) -> F64 {
  for cell, count in counts {
    if count > 0 and cell.count_ones() > 1 { return cutoff }
  }

  cutoff_with_no_overlap
}

test "any model of four lists agrees with the plain version, however sparse the table" {
  var rng = random.new(each(0..120))
  density = rng.float()
  counts =
    List.filled_by(16, cell => if cell > 0 and rng.chance(density) { 1 + rng.below(9) } else { 0 })
  chosen = rng.sample(pairs, rng.below(7))
  margins = [1, 2, 4, 8][..] + chosen.map(((a, b)) => (1 << a) + (1 << b))
  model = Model { pairs: chosen.map(((a, b)) => (letters[a], letters[b])) }

  match tally_of(counts).fit(model) {
    :excluded(exclusion) => {
      expect exclusion.reason == :not_identified
      at_one = plain_fit(counts, margins, 1.0).deviance
      expect plain_fit(counts, margins, 40.0).deviance.is_near(at_one, tolerance)
      aic = tally_of(counts).compare([model]).unidentified[0].aic
      expect aic.is_near(at_one + 2.0 * F64(1 + margins.size), tolerance)
    }
    :fitted(fit) => {
      at_low = plain_fit(counts, margins, fit.estimate.unseen_low).deviance - fit.deviance
      expect at_low.is_near(low_cutoff(counts), tolerance)
        or (fit.estimate.unseen_low == 0.0 and at_low < low_cutoff(counts))
      if fit.estimate.unseen is some(count) and fit.estimate.unseen_high is some(high) {
        plain = plain_fit(counts, margins, count)
        expect plain.unseen.is_near(count, 1e-3) and plain.deviance.is_near(fit.deviance, tolerance)
        expect plain_fit(counts, margins, high).deviance.is_near(fit.deviance + cutoff, tolerance)
      } else {
        expect plain_fit(counts, margins, 1e9).deviance.is_near(fit.deviance, tolerance)
        expect plain_fit(counts, margins, 0.0).deviance > fit.deviance + tolerance
      }
    }
  }
}

// The plain version is never below the true deviance, and is only above it if it's still drifting.
fn PlainFit.allows(self, deviance: F64) -> Bool {
  @deviance - 2.0 * @drift - 1e-5 <= deviance <= @deviance + 1e-5
}

test "any model of five to ten lists agrees with the plain version" {
  list_count = each(5..=10)
  var rng = random.stream(list_count, each(0..20))
  Study { counts, model, terms } = sparse_study(edit rng, list_count)
  lowest = plain_fit(counts, terms, none)
  match tally_of(counts).fit(model) {
    :excluded(exclusion) => {
      expect exclusion.reason == :not_identified
      flat = plain_fit(counts, terms, each(1.0, 40.0))
      expect flat.allows(lowest.deviance) or lowest.allows(flat.deviance)
      aic = tally_of(counts).compare([model]).unidentified[0].aic
      expect lowest.allows(aic - 2.0 * F64(1 + terms.size))
    }
    :fitted(fit) => {
      expect lowest.allows(fit.deviance) and fit.aic == fit.deviance + 2.0 * F64(1 + terms.size)
      at_low = plain_fit(counts, terms, fit.estimate.unseen_low)
      risen = fit.deviance + low_cutoff(counts)
      expect at_low.allows(risen) or (fit.estimate.unseen_low == 0.0 and at_low.deviance < risen)
      if fit.estimate.unseen is some(count) and fit.estimate.unseen_high is some(high) {
        plain = plain_fit(counts, terms, count)
        expect plain.allows(fit.deviance) and plain.unseen.is_near(count, 1e-6 + plain.drift)
        expect plain_fit(counts, terms, high).allows(fit.deviance + cutoff)
      }
    }
  }
}

// Tries strengths from 0 to 200, by a golden-section search. Returns the best one and its fit.
fn plain_varied_fit(
  counts: [Int],
  margins: [Int],
  unseen_count: F64?,
  kind: Variation,
) -> (F64, PlainFit) {
  c = if kind == :mild { 10.0 } else { 3.5 }
  fraction = (5.0.sqrt() - 1.0) / 2.0
  var far = 200.0, near = 0.0, best = (1.0 - fraction) * far
  var fit = plain_fit(counts, margins, unseen_count, c, best)
  for _ in 0..35 {
    tried = near + fraction * (far - near)
    other = plain_fit(counts, margins, unseen_count, c, tried)
    if other.deviance < fit.deviance {
      (near, best, fit) = (best, tried, other)
    } else {
      (near, far) = (tried, near)
    }
  }

  (best, fit)
}

test "models with variation agree with the plain version" {
  set_time_limit(120s)
  (list_count, kind) = (each(4..=6), each(Variation.all))
  var strengths = List<F64>()
  for seed in 0..8 {
    var rng = random.stream(list_count, seed)
    bend = 0.4 * rng.float() - 0.15
    counts = List.filled_by(1 << list_count, cell => {
      mean = 8.0 * (bend * (F64(cell.count_ones()) - 3.0).powi(2)).exp()
      if cell == 0 { 0 } else { 1 + (mean * rng.float()).to_int_clamped() }
    })

    all_pairs = tally_of(counts).pairs()
    model = Model { pairs: rng.sample(all_pairs, rng.below(4)), variation: kind }
    margins = List.filled_by(list_count, list => 1 << list)
      + model.pairs.map(((a, b)) => (1 << (a[0] - 'A')) | (1 << (b[0] - 'A')))

    fit = fit_of(tally_of(counts), model)
    count = fit.estimate.unseen else panic("no cell is empty")
    (strength, plain) = plain_varied_fit(counts, margins, count, kind)
    expect plain.allows(fit.deviance) and plain.unseen.is_near(count, 1e-4 * count)
    expect fit.aic == fit.deviance + 2.0 * F64(2 + margins.size)
    at_high = plain_varied_fit(counts, margins, fit.estimate.unseen_high, kind).1
    at_low = plain_varied_fit(counts, margins, fit.estimate.unseen_low, kind).1
    expect at_high.allows(fit.deviance + cutoff)
    expect at_low.allows(fit.deviance + cutoff)
      or (fit.estimate.unseen_low == 0.0 and at_low.deviance < fit.deviance + cutoff)

    // The best strength is 0 just when the estimate is that of the same pairs without variation.
    without = fit_of(tally_of(counts), Model { pairs: model.pairs })
    expect (strength < 1e-4) == (fit.estimate.unseen == without.estimate.unseen)
    strengths.push(strength)
  }

  expect strengths.any(strength => strength < 1e-4) and strengths.any(strength => strength > 1.0)
}
