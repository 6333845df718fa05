// Fits one group's log-linear model to a complete table, by Newton's method.
//
// With empty cells, the best fit may only be a limit, in which some parameters are infinite. So the
// fit is kept as each cell's share and not as parameters, and it ends when the likelihood stops
// rising. By then those cells' shares are too small to matter.

part polish

import math { dot, exact_dot, sum_of_pairs }
import ./groups { Group, Mask }
import ./identify

// Newton's method stops when a step would gain less than this for each key.
pub const tolerance = 1e-14

// The curvature of each parameter is raised by this fraction. That keeps the equations solvable
// when parameters that run off to infinity cancel each other.
pub const ridge = 1e-13

// A fit usually takes under ten steps, but one whose limit has many empty cells can take hundreds.
const max_steps = 5000

pub data NotConverged {}

// `log_shares` has the logarithm of each cell's probability. Each fit starts from the last one.
pub type Table { counts: List<F64>, terms: List<Mask>, pub readonly log_shares: List<F64> }

pub fn Table.new(group: Group) -> Table {
  Table {
    counts: group.counts.map(count => F64(count)),
    terms: group.terms,
    log_shares: normalized(List.filled(group.counts.size, 0.0)),
  }
}

// The same table for just the keys that the group found, so cell 0 can't be occupied.
pub fn Table.without_missed(group: Group) -> Table {
  var table = Table(group)
  table.log_shares[0] = -F64.infinity()
  table.log_shares = normalized(table.log_shares)
  table
}

// Fits the table with `missed` keys in cell 0, and returns the log likelihood.
pub fn Table.fit(edit self, missed: F64) -> F64 fails NotConverged {
  @counts[0] = missed
  total = @counts.sum()
  if total == 0.0 { return 0.0 }

  if @terms.size + 1 == @counts.size {
    // With a parameter for each cell, the model matches the table exactly.
    @log_shares = normalized(@counts.map(count => count.ln()))
  } else {
    @climb(total)
  }

  var log_likelihood = 0.0
  for cell, count in @counts {
    if count > 0.0 { log_likelihood += count * @log_shares[cell] }
  }

  log_likelihood
}

fn Table.climb(edit self, total: F64, most_steps: Int = max_steps) fails NotConverged {
  // Cell 0 is left out, since it may be vastly larger than the counts that decide the fit.
  least_gain = tolerance * max(@counts[1..].sum(), 1.0)
  observed = sums_over_supersets(@counts)
  for _ in 0..most_steps {
    shares = @log_shares.map(log_share => log_share.exp())
    margins = sums_over_supersets(shares)
    gradient = @terms.map(term => observed[term] - total * margins[term])
    step = solve_equations(curvature(@terms, margins, total), gradient)
    slope = dot(gradient, step)
    changes = cell_changes(@terms, step, @counts.size)

    // The last step is too small for its gain to be measured, but still adds digits to the shares.
    is_last = slope <= least_gain
    length = if is_last { 1.0 } else { step_length(@counts, shares, changes, slope) }
    @move(changes, length)
    if is_last { return }
  }

  fail NotConverged {}
}

fn Table.move(edit self, changes: [F64], length: F64) {
  @log_shares =
    normalized(List.filled_by(changes.size, cell => { @log_shares[cell] + length * changes[cell] }))
}

// Halves the step until it gains a fair part of what its slope promises.
fn step_length(counts: [F64], shares: [F64], changes: [F64], slope: F64) -> F64 fails NotConverged {
  // No share changes by more than a factor of e^8, since the curvature changes as much.
  var length = min(1.0, 8.0 / (changes.map(change => change.abs()).max() else 0.0))
  for _ in 0..max_steps {
    growth = dot(shares, changes.map(change => (length * change).expm1()))
    gain = length * dot(counts, changes) - counts.sum() * growth.log1p()
    if gain >= 0.1 * length * slope { return length }
    length /= 2.0
  }

  fail NotConverged {}
}

// Returns the lower triangle of the negated Hessian of the log likelihood.
fn curvature(terms: [Mask], margins: [F64], total: F64) -> List<List<F64>> {
  List.filled_by(terms.size, row => {
    a = terms[row]
    var entries = terms[..=row].map(b => total * (margins[a | b] - margins[a] * margins[b]))
    entries[row] += ridge * max(total * margins[a], tolerance)
    entries
  })
}

// Solves a positive definite system, given its lower triangle, by Cholesky's method. If the last
// unknown would be below `least_last`, it's held there, and the other equations are solved.
pub fn solve_equations(
  take lower: List<List<F64>>,
  right: [F64],
  least_last: F64? = none,
) -> List<F64> {
  var factor = lower, x = copy right
  for i in 0..x.size {
    for j in 0..=i {
      rest = factor[i][j] - dot(factor[i][..j], factor[j][..j])
      factor[i][j] = if i == j { rest.sqrt() } else { rest / factor[j][j] }
    }

    x[i] = (x[i] - dot(factor[i][..i], x[..i])) / factor[i][i]
  }

  for i in reverse 0..x.size {
    x[i] /= factor[i][i]
    if i == x.size - 1 and least_last is some(least) and x[i] < least { x[i] = least }
    for j in 0..i { x[j] -= factor[i][j] * x[i] }
  }

  x
}

// For each set of lists, adds up the cells that are on all of them.
pub fn sums_over_supersets(cells: [F64]) -> List<F64> {
  var sums = copy cells
  for bit in 0..sums.size.trailing_zeros() {
    for cell in 0..sums.size {
      if (cell & (1 << bit)) != 0 { sums[cell ^ (1 << bit)] += sums[cell] }
    }
  }

  sums
}

// For each cell, adds up the steps of the terms that apply to it.
pub fn cell_changes(terms: [Mask], step: [F64], cell_count: Size) -> List<F64> {
  var sums = List.filled(cell_count, 0.0)
  for at, term in terms { sums[term] = step[at] }
  for bit in 0..cell_count.trailing_zeros() {
    for cell in 0..cell_count {
      if (cell & (1 << bit)) != 0 { sums[cell] += sums[cell ^ (1 << bit)] }
    }
  }

  sums
}

// Shifts logarithms so that the shares add up to 1. The largest is kept out of the sum, so that a
// share within 1e-16 of 1 still has an accurate logarithm.
pub fn normalized(logs: [F64]) -> List<F64> {
  top = logs.find_max_by(log => log) else panic("a table has cells")
  var others = 0.0
  for cell, log in logs {
    if cell != top { others += (log - logs[top]).exp() }
  }

  shift = others.log1p()
  logs.map(log => (log - logs[top]) - shift)
}
