// A plain version of the estimate, for tables whose expected counts span dozens of powers of ten.
//
// It fits the whole table of the seen keys at once, by Newton's method. Each step's equations are
// summed and solved in big integers, so a large cell's rounding error can't hide a small one.

import big { Integer }

// A number is kept as a whole multiple of 2^-bits.
const bits = 500

// `counts` is indexed by the mask of the lists that a key is on, and `terms` has a mask for each
// list and pair. The overlaps have to limit the unseen count on both sides.
pub fn precise_unseen(counts: [Int], terms: [Int]) -> F64 {
  all_terms = terms + [0]
  var logs = counts.map(_ => F64(counts.sum()).ln())
  for _ in 0..2000 {
    step = newton_step(counts, all_terms, logs)
    changes = List.filled_by(counts.size, cell => {
      List
        .filled_by(step.size, at => if applies(all_terms[at], cell) { step[at] } else { 0.0 })
        .sum()
    })

    // A cell that's expected to have under e^-150 keys is taken to be on its way to none.
    moves = List
      .filled_by(counts.size, cell => cell)
      .filter(cell => logs[cell] + max(changes[cell], 0.0) > -150.0)
      .map(cell => changes[cell].abs())
    largest = moves.max() else panic("some cell has keys")
    if largest < 1e-9 { return logs[0].exp() }
    for cell, change in changes { logs[cell] += change * min(1.0, 2.0 / largest) }
  }

  panic("the plain version didn't converge")
}

fn applies(term: Int, cell: Int) -> Bool { (cell & term) == term }

fn newton_step(counts: [Int], terms: [Int], logs: [F64]) -> List<F64> {
  // For each set of lists, these are the expected and the actual keys that are on all of them.
  zero = Integer.from_int(0)
  var expected = counts.map(_ => zero), actual = counts.map(_ => zero)
  for cell in 1..counts.size {
    mean = Integer.from_float(max(logs[cell], -250.0).exp().ldexp(bits)) else panic("it's finite")
    for set in 0..=cell {
      if not applies(set, cell) { continue }
      expected[set] = expected[set].add(mean)
      actual[set] = actual[set].add(Integer.from_int(counts[cell]).shl(bits))
    }
  }

  var rows = terms.map(a => terms.map(b => expected[a | b]) + [actual[a].sub(expected[a])])
  for pivot in 0..terms.size {
    for row in 0..terms.size {
      if row == pivot { continue }
      ratio = rows[row][pivot].shl(2 * bits).div_rem_floor(rows[pivot][pivot])?.quotient
        else panic("no expected count is zero")
      for column in pivot..=terms.size {
        rows[row][column] = rows[row][column].sub(ratio.mul(rows[pivot][column]).shr(2 * bits))
      }
    }
  }

  List.filled_by(terms.size, at => {
    rows[at][terms.size].divide_to_float(rows[at][at]) else panic("no expected count is zero")
  })
}
