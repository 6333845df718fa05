// Compares which models are excluded with a plain version. The package splits a model into groups,
// and looks for a change that moves the unseen count at no cost. This takes the whole table, and
// looks for the opposite: a reason why there can't be one (Farkas's lemma).

import random
import unseen { Variation }
import ./helpers { tally_of }
import ./studies { Study, sparse_study }

type Verdict = limited | none_unseen | no_upper_limit | excluded

fn verdict_of(study: Study) -> Verdict {
  match tally_of(study.counts).fit(study.model) {
    :excluded(exclusion) => {
      expect exclusion.reason == :not_identified
      :excluded
    }
    :fitted(fit) if fit.estimate.unseen_high is none => :no_upper_limit
    :fitted(fit) => if fit.estimate.unseen == 0.0 { :none_unseen } else { :limited }
  }
}

fn plain_verdict_of(study: Study) -> Verdict {
  match (is_held(study, 1), is_held(study, -1)) {
    (true, true) => :limited
    (true, false) => :none_unseen
    (false, true) => :no_upper_limit
    (false, false) => :excluded
  }
}

// Whether the unseen count is kept from rising (for a sign of 1) or from falling (for -1).
//
// A cell's row says which parameters apply to it, and cell 0 has just the intercept. The count is
// held if that row, times the sign, is a weighted sum of the others. An empty cell's weight can't
// be negative, since nothing keeps its expected count from falling.
fn is_held(study: Study, sign: Int) -> Bool {
  var vectors = List<List<i128>>()
  for cell in 1..study.counts.size {
    var row = [i128(sign)][..] + study.terms.map(term => i128(Int((cell & term) == term)))
    if study.model.variation is some(kind) { row.push(score(kind, cell.count_ones())) }
    vectors.push(row)
    if study.counts[cell] > 0 { vectors.push(row.map(entry => -entry)) }
  }

  // Nothing keeps the strength from rising, so it counts like an empty cell.
  if study.model.variation is not none {
    vectors.push(List.filled(1 + study.terms.size, i128(0)) + [-1])
  }

  can_sum_to_first_axis(vectors)
}

// What a unit of strength does to a cell of j lists, beside cell 0. Nine digits are enough for up
// to seven lists, since no two products of their numbers are equal by coincidence.
fn score(kind: Variation, j: Int) -> i128 {
  c = if kind == :mild { 10.0 } else { 3.5 }
  (1e9 * (c / (c + F64(j))).ln()).to_int() else panic("it's small")
}

// Whether (1, 0, 0, …) is a sum of the vectors, with weights that aren't negative. This is the
// first phase of the simplex method, in exact integers. It starts with the axes as its basis, and
// trades them for vectors. `inverse` is the inverse of the basis, times `scale`.
fn can_sum_to_first_axis(vectors: [List<i128>]) -> Bool {
  rows = List.filled_by(vectors[0].size, row => row)
  var inverse = rows.map(row => rows.map(column => i128(Int(row == column)))), scale: i128 = 1
  var axes = copy rows
  loop {
    prices = rows.map(column => axes.sum(row => inverse[row][column]))
    if prices[0] == 0 { return true }
    entering = vectors.max_by(vector => dot(prices, vector)) else panic("a table has cells")
    if dot(prices, entering) <= 0 { return false }

    // Breaking ties by the later columns keeps the search from going round in a circle.
    weights = inverse.map(row => dot(row, entering))
    candidates = rows.filter(row => weights[row] > 0)
    var leaving = candidates[0]
    for row in candidates {
      if times(inverse[row], weights[leaving]) < times(inverse[leaving], weights[row]) {
        leaving = row
      }
    }

    for row in rows.filter(row => row != leaving) {
      inverse[row] = rows.map(column => {
        (inverse[row][column] * weights[leaving] - inverse[leaving][column] * weights[row]) / scale
      })
    }

    scale = weights[leaving]
    axes.retain(row => row != leaving)
  }
}

fn dot(a: [i128], b: [i128]) -> i128 {
  var sum: i128 = 0
  for at, entry in a { sum += entry * b[at] }
  sum
}

fn times(vector: [i128], factor: i128) -> List<i128> { vector.map(entry => entry * factor) }

test "models of up to ten lists are excluded, or left without a limit, as the plain version says" {
  set_time_limit(120s)
  list_count = each(2..=10)
  var verdicts = Set<Verdict>()
  for seed in 0..40 {
    var rng = random.stream(list_count, seed)
    study = sparse_study(edit rng, list_count)
    verdict = verdict_of(study)
    expect (seed, verdict) == (seed, plain_verdict_of(study))
    verdicts.add(verdict)
  }

  expect verdicts == Set.of(Verdict.all)
}

test "models with variation are excluded, or left without a limit, as the plain version says" {
  set_time_limit(120s)
  (list_count, kind) = (each(3..=7), each(Variation.all))
  var verdicts = Set<Verdict>()
  for seed in 0..150 {
    var rng = random.stream(list_count, seed)
    var study = sparse_study(edit rng, list_count)
    study.model.variation = kind
    verdict = verdict_of(study)
    expect (seed, verdict) == (seed, plain_verdict_of(study))
    verdicts.add(verdict)
  }

  expect verdicts == Set.of(Verdict.all)
}
