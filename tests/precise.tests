// A plain version of the estimate, for tables whose expected counts span dozens of powers of ten.
//
// It fits the whole table of the seen keys at once, by Newton's method. Each step's equations are
// summed and solved in big integers, so a large cell's rounding error can't hide a small one.

import big { Integer }

// A number is kept as a whole multiple of 2^-bits.
const bits = 500

// `counts` is indexed by the mask of the lists that a key is on, and `terms` has a mask for each
// list and pair. `c` is that of any variation. The overlaps have to limit the unseen count on both
// sides.
pub fn precise_unseen(counts: [Int], terms: [Int], c: F64? = none) -> F64 {
  all_terms = terms + [0]
  var logs = counts.map(_ => F64(counts.sum()).ln())
  climb(edit logs, counts, all_terms, none)

  // The strength stays at 0 unless the next step would raise it.
  if c is some(offset) {
    scores = List.filled_by(counts.size, cell => -(offset + F64(cell.count_ones())).ln())
    if newton_step(counts, all_terms, scores, logs)[all_terms.size] > 0.0 {
      climb(edit logs, counts, all_terms, scores)
    }
  }

  logs[0].exp()
}

// `logs` has the logarithm of each cell's expected count, and `scores` has what a unit of strength
// adds to it.
fn climb(edit logs: [F64], counts: [Int], terms: [Int], scores: [F64]?) {
  for _ in 0..2000 {
    step = newton_step(counts, terms, scores, logs)
    changes = List.filled_by(counts.size, cell => {
      own = List.filled_by(terms.size, at => if applies(terms[at], cell) { step[at] } else { 0.0 })
      own.sum() + if scores is some(all) { step[terms.size] * all[cell] } else { 0.0 }
    })

    // A cell that's expected to have under e^-150 keys is taken to be on its way to none.
    moves = List
      .filled_by(counts.size, cell => cell)
      .filter(cell => logs[cell] + max(changes[cell], 0.0) > -150.0)
      .map(cell => changes[cell].abs())
    largest = moves.max() else panic("some cell has keys")
    if largest < 1e-9 { return }
    for cell, change in changes { logs[cell] += change * min(1.0, 2.0 / largest) }
  }

  panic("the plain version didn't converge")
}

fn applies(term: Int, cell: Int) -> Bool { (cell & term) == term }

fn whole(x: F64, places: Int) -> Integer {
  Integer.from_float(x.ldexp(places)) else panic("it's finite")
}

// A score is kept as a whole multiple of 2^-score_bits, which leaves it as it is.
const score_bits = 52

fn newton_step(counts: [Int], terms: [Int], scores: [F64]?, logs: [F64]) -> List<F64> {
  size = terms.size + Int(scores is not none)
  var rows = List.filled(size, List.filled(size + 1, Integer.from_int(0)))
  for cell in 1..counts.size {
    mean = whole(max(logs[cell], -250.0).exp(), bits)
    surplus = Integer.from_int(counts[cell]).shl(bits).sub(mean)

    // These are the parameters that apply to the cell, and what a unit of each adds to it.
    var factors = List
      .filled_by(terms.size, at => (at, whole(1.0, score_bits)))
      .filter(((at, _)) => applies(terms[at], cell))
    if scores is some(all) { factors.push((terms.size, whole(all[cell], score_bits))) }
    for (a, factor) in factors {
      rows[a][size] = rows[a][size].add(surplus.mul(factor).shl(score_bits))
      for (b, other) in factors { rows[a][b] = rows[a][b].add(mean.mul(factor).mul(other)) }
    }
  }

  for pivot in 0..size {
    for row in 0..size {
      if row == pivot { continue }
      ratio = rows[row][pivot].shl(2 * bits).div_rem_floor(rows[pivot][pivot])?.quotient
        else panic("no expected count is zero")
      for column in pivot..=size {
        rows[row][column] = rows[row][column].sub(ratio.mul(rows[pivot][column]).shr(2 * bits))
      }
    }
  }

  List.filled_by(size, at => {
    rows[at][size].divide_to_float(rows[at][at]) else panic("no expected count is zero")
  })
}
