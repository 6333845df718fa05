// One model's fit, without variation.

import unseen { Confidence, Exclusion, Fit, Model }
import ./helpers { fit_of, is_about, model_of, tally_of }

test "two lists of 60 and 40 that share 20 suggest 120 in all" {
  estimate = fit_of(tally_of([0, 40, 20, 20]), Model {}).estimate
  expect estimate.seen == 80
    and is_about(estimate.unseen, 40.0)
    and is_about(estimate.total(), 120.0)
  expect estimate.total_low() == 80.0 + estimate.unseen_low
  expect estimate.total_high() == estimate.unseen_high.map(high => 80.0 + high)
}

type Count = Int where 1 <= it <= 60

// The formulas are from Bishop, Fienberg and Holland, "Discrete Multivariate Analysis", chapter 6.
test "three lists give the known formulas" (counts: [Count; 7]) {
  tally = tally_of([0][..] + counts[..])
  [a, b, ab, c, ac, bc, abc] = counts.map(count => F64(count)) else panic("seven cells")
  expect is_about(fit_of(tally, model_of("AB")).estimate.unseen, c * (a + b + ab) / (ac + bc + abc))
  expect is_about(fit_of(tally, model_of("AB BC")).estimate.unseen, a * c / ac)

  saturated = fit_of(tally, model_of("AB AC BC"))
  expect is_about(saturated.estimate.unseen, abc * a * b * c / (ab * ac * bc))
  expect is_about(saturated.deviance, 0.0) and is_about(saturated.aic, 14.0)
}

test "an estimate keeps its digits when it's vastly more than was seen" {
  fit = fit_of(tally_of([0, 2000, 2000, 1, 2000, 1, 1, 2000]), model_of("AB AC BC"))
  expect is_about(fit.estimate.unseen, 2000.0.powi(4)) and is_about(fit.deviance, 0.0)
}

test "a model that the overlaps can't identify is excluded" {
  (counts, pairs) = each(
    (copy [0, 9, 9, 9][..], "AB"),
    (copy [0, 9][..], ""),
    (copy [0, 9, 0, 0][..], ""),
    (copy [0, 0, 0, 0][..], ""),
    (copy [0, 9, 9, 9, 0, 0, 9, 9][..], "AB BC"),
  )

  model = model_of(pairs)
  expect tally_of(counts).fit(model) == :excluded(Exclusion { model, reason: :not_identified })
}

test "a list that has every key leaves none unseen, though there might be a few" {
  estimate = fit_of(tally_of([0, 10, 0, 5]), Model {}).estimate
  expect estimate.total() == 15.0 and estimate.total_low() == 15.0
  expect estimate.total_high() is some(high) and 16.0 < high < 25.0
}

test "an overlap gives no upper limit if the model puts it all down to attraction" {
  tally = tally_of([0, 9, 9, 5, 9, 0, 0, 0])
  expect fit_of(tally, Model {}).estimate.total_high() is not none
  expect fit_of(tally, model_of("AB")).estimate.total_high() is none
}

test "more confidence takes a wider interval" {
  tally = tally_of([0, 40, 20, 20])
  var low = F64.infinity(), high = 0.0
  for confidence in [1e-300, 0.5, 0.95, 1.0 - F64.epsilon()] {
    :fitted(fit) = tally.fit(Model {}, confidence) else panic("it's identified")
    expect fit.estimate.unseen_low < low
      and fit.estimate.unseen_high is some(limit)
      and limit > high
    low = fit.estimate.unseen_low
    high = fit.estimate.unseen_high else panic("it was just tested")
  }
}

test "an interval holds its estimate, however little confidence is asked for" (counts: [Count; 7]) {
  model = model_of(each("AB", "AB BC", "AB AC"))
  :fitted(fit) = tally_of([0][..] + counts[..]).fit(model, 1e-300) else {
    panic("no cell is empty")
  }

  count = fit.estimate.unseen else panic("no cell is empty")
  expect fit.estimate.unseen_low.is_near(count, 1e-5 * count)
    and fit.estimate.unseen_high is some(high)
    and high.is_near(count, 1e-5 * count)
}

test "a confidence is more than 0 and less than 1" {
  expect Confidence.of(each(0.0, 1.0, -0.5, 95.0, F64.nan())) is none
  expect Confidence.of(0.95) == 0.95
}

test "a fit says whether each pair attracts or avoids" {
  // In both, each list has half of 100 keys, so chance would have two of them share 25.
  attracted = fit_of(tally_of([0, 5, 5, 20, 20, 5, 5, 20]), model_of("BA")).dependences
  expect attracted.size == 1
    and attracted[0].pair == ("A", "B")
    and is_about(attracted[0].ratio, 1.6)

  avoiding = fit_of(tally_of([0, 20, 20, 5, 5, 20, 20, 5]), model_of("AB AC")).dependences
  expect is_about(avoiding[0].ratio, 0.4) and is_about(avoiding[1].ratio, 1.0)
}

test "a pair that shares no key has a ratio of 0" {
  expect fit_of(tally_of([0, 9, 9, 0, 9, 5, 5, 0]), model_of("AB")).dependences[0].ratio == 0.0
}

test "a pair has no ratio without an estimate, or with an empty list" {
  expect fit_of(tally_of([0, 9, 9, 5, 9, 0, 0, 0]), model_of("AB")).dependences[0].ratio is none
  expect fit_of(tally_of([0, 9, 9, 5, 0, 0, 0, 0]), model_of("AC")).dependences[0].ratio is none
  expect fit_of(tally_of([0, 0, 9, 0, 9, 0, 5, 0]), model_of("AC")).dependences[0].ratio is none
}

test "a pair that's repeated, in either order, changes nothing but the model's name" {
  tally = tally_of([0, 69, 55, 21, 63, 17, 18, 28])
  once = fit_of(tally, model_of("AB BC"))
  model = model_of(each("AB BC AB", "AB BA BC", "BA CB BC AB"))
  expect fit_of(tally, model) == Fit { ..once, model }

  // The parameters are the intercept, three lists and two pairs.
  expect once.aic == once.deviance + 12.0
}

test "AIC charges for an empty list, and for a pair that shares no key" {
  fit = fit_of(tally_of([0, 9, 9, 5, 0, 0, 0, 0]), model_of("AC"))
  expect fit.aic == fit.deviance + 10.0
}

test "each pair's ratio comes from its own two lists" (counts: [Count; 15]) {
  cells = [0][..] + counts[..]
  fit = fit_of(tally_of(cells), model_of("CB AD DC BD"))
  total = fit.estimate.total() else panic("no cell is empty")
  expect fit.dependences.map(dependence => dependence.pair)
    == [("B", "C"), ("A", "D"), ("C", "D"), ("B", "D")]
  for at, (a, b) in [(2, 4), (1, 8), (4, 8), (2, 8)] {
    by_chance = keys_on(cells, a) * keys_on(cells, b) / total
    expect is_about(fit.dependences[at].ratio, keys_on(cells, a | b) / by_chance)
  }
}

// The number of keys that are on all the lists whose bits the mask has.
fn keys_on(cells: [Int], mask: Int) -> F64 {
  F64(List.filled_by(cells.size, cell => if (cell & mask) == mask { cells[cell] } else { 0 }).sum())
}
