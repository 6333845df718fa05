// Sums over all the patterns of a model with variation, of which sixty lists have 2^60.
//
// A pattern is drawn one group at a time. What's drawn next only depends on how many lists the
// pattern has so far, so each sum only has to follow that number. A cell's *size* is its number of
// lists.

import math { dot }
import ./groups { Group, Mask, includes }
import ./loglinear { cell_changes, sums_over_supersets }

// A pattern's weight is the exponential of the sum of the parameters that apply to it, plus an
// extra for its size. `log_total` is the logarithm of the sum of all the weights.
pub type Chain { stages: List<Stage>, pub readonly log_total: F64 }

// `shares` has each cell's probability among the cells of its size. `moves[j][k]` is the
// probability of a cell of size k, for a pattern that has j lists in the earlier groups.
type Stage { terms: List<Mask>, shares: List<F64>, moves: List<List<F64>> }

// `parameters` has one for each term of each group in turn, and `extras` has one for each size of
// pattern. Weights can be far outside a float's range, so they're kept as logarithms.
pub fn Chain.new(groups: [Group], parameters: [F64], extras: [F64]) -> Chain {
  // For each number of lists so far, this is the weight of all the ways to finish the pattern.
  var rest = copy extras
  var stages = List<Stage>(), end = parameters.size
  for group in reverse groups {
    logs = cell_changes(group.terms, parameters[end - group.terms.size..end], group.counts.size)
    end -= group.terms.size

    var by_size = List.filled(group.list_count() + 1, List<F64>())
    for cell, log in logs { by_size[cell.count_ones()].push(log) }
    totals = by_size.map(log_sum)
    ways = List.filled_by(rest.size - group.list_count(), j => {
      List.filled_by(totals.size, k => totals[k] + rest[j + k])
    })

    rest = ways.map(log_sum)
    var shares = List.filled_by(logs.size, cell => (logs[cell] - totals[cell.count_ones()]).exp())

    // Large logarithms leave these adding up to only about 1, which would spoil a small variance.
    sums = sums_by_size(shares, 0)
    for cell, edit share in shares { share /= sums[cell.count_ones()] }
    stages.push(Stage { terms: group.terms, shares, moves: ways.map(shares_of) })
  }

  Chain { stages: stages.reversed(), log_total: rest[0] }
}

// `products` is the lower triangle of the mean products of two statistics.
pub data Moments { means: List<F64>, products: List<List<F64>> }

// A pattern has a statistic for each term, which is 1 if the term applies to it and otherwise 0.
// Its last statistic is the score of its size.
pub fn Chain.moments(self, scores: [F64]) -> Moments {
  // `reach[j]` is the probability of j lists so far, and `marked[t][j]` is that of term t too.
  var reach: List<F64> = [1.0], marked = List<List<F64>>()
  var means = List<F64>(), products = List<List<F64>>()
  for stage in @stages {
    sizes = stage.sizes(reach)
    margins = sums_over_supersets(
      List.filled_by(stage.shares.size, cell => sizes[cell.count_ones()] * stage.shares[cell])
    )

    earlier = marked.map(from => stage.sizes(from))
    any_cell = List.filled(sizes.size, 1.0)
    for edit from in marked { from = stage.advance(from, any_cell) }
    for at, term in stage.terms {
      given_size = sums_by_size(stage.shares, term)
      means.push(margins[term])
      products.push(
        earlier.map(joint => dot(joint, given_size))
          + stage.terms[..=at].map(other => margins[term | other])
      )

      marked.push(stage.advance(reach, given_size))
    }

    reach = stage.advance(reach, any_cell)
  }

  means.push(dot(reach, scores))
  products.push(
    marked.map(joint => dot(joint, scores)) + [dot(reach, scores.map(score => score * score))]
  )

  Moments { means, products }
}

// Given the probability of each number of lists so far, returns that of each size of cell.
fn Stage.sizes(self, from: [F64]) -> List<F64> {
  var sizes = List.filled(@moves[0].size, 0.0)
  for j, moves in @moves {
    for k, move in moves { sizes[k] += from[j] * move }
  }

  sizes
}

// Returns the probability of each number of lists after this group, counting just the fraction
// `kept[k]` of the cells of size k.
fn Stage.advance(self, from: [F64], kept: [F64]) -> List<F64> {
  var to = List.filled(from.size + kept.size - 1, 0.0)
  for j, moves in @moves {
    for k, move in moves { to[j + k] += from[j] * move * kept[k] }
  }

  to
}

// For each size, adds up the cells that the term applies to.
fn sums_by_size(cells: [F64], term: Mask) -> List<F64> {
  var sums = List.filled(cells.size.trailing_zeros() + 1, 0.0)
  for cell, value in cells {
    if includes(cell, term) { sums[cell.count_ones()] += value }
  }

  sums
}

fn shares_of(logs: [F64]) -> List<F64> { loglinear.normalized(logs).map(log => log.exp()) }

// The logarithm of a sum of exponentials. The largest is kept out of the sum, so that the others
// still count if they're under 1e-16 of it.
fn log_sum(logs: [F64]) -> F64 {
  top = logs.find_max_by(log => log) else panic("a sum has terms")
  logs[top] - loglinear.normalized(logs)[top]
}
