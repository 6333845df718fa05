// Carries a fit on until even its smallest cells are right, where the estimate depends on them.
//
// In a lopsided table, the cells that decide the unseen count may be expected to have 1e-20 keys,
// beside others with millions. Each parameter applies to some large cell, whose rounding error then
// hides them. So here the fit moves along axes that each leave the larger cells exactly alone.

part of loglinear

// An axis is settled when its slope is this fraction of the keys that it moves.
const polish_tolerance = 1e-10

// `changes` is a direction, scaled so that its own cell changes by 1. `observed` is the sum of each
// change times its cell's count, without cell 0. Its large terms cancel exactly.
data Axis { changes: List<F64>, observed: F64 }

// Fits the table with `missed` keys in cell 0, and returns how many more keys it expects in the
// other cells than they have. The group mustn't be one that fits any count equally well.
pub fn Table.precise_surplus(edit self, missed: F64) -> F64 fails NotConverged {
  _ = @fit(missed)
  log_total = @counts.sum().ln()
  for _ in 0..max_steps {
    means = @log_shares.map(log_share => (log_share + log_total).exp())
    axes = @axes()
    gradient = axes.map(axis => axis.observed + axis.changes[0] * missed - dot(axis.changes, means))

    // Only the first axis moves cell 0, so the other cells that it moves decide the surplus.
    deciding = axes[0].changes[1..]
    scale = keys_moved(deciding, means[1..])
    errors = List.filled_by(axes.size, at => {
      gradient[at].abs() / (keys_moved(axes[at].changes, means) + scale)
    })

    if errors.all(error => error <= polish_tolerance) {
      // The surplus is also what cell 0 lacks. The smaller numbers give it with less error.
      return if missed < scale {
        missed - means[0]
      } else {
        dot(deciding, means[1..]) - axes[0].observed
      }
    }

    negligible = ridge * scale
    changes =
      changes_along(axes, solve_equations(curvature_along(axes, means, negligible), gradient))

    // A step is sure to gain if no cell that matters grows by more than a factor of e.
    var length = 1.0
    for cell, change in changes {
      room = max(1.0, negligible.ln() - log_total - @log_shares[cell])
      if change > room { length = min(length, room / change) }
    }

    @move(changes, length)
  }

  fail NotConverged {}
}

// Returns an axis for cell 0, and then for each of the largest cells that aren't decided already.
fn Table.axes(self) -> List<Axis> fails NotConverged {
  order =
    List.filled_by(@counts.size, cell => cell).sorted_by(cell => (cell > 0, -@log_shares[cell]))
  basis = identify.basis(@terms, order) catch _ { fail NotConverged {} }
  basis.map(((own, direction)) => {
    whole = direction.map(change => F64(change))
    Axis {
      changes: whole.map(change => change / whole[own]),
      observed: exact_dot(whole[1..], @counts[1..]) / whole[own],
    }
  })
}

fn keys_moved(changes: [F64], means: [F64]) -> F64 {
  sum_of_pairs(changes, means, (change, mean) => change.abs() * mean)
}

// Returns the lower triangle of the negated Hessian. `least` is added to its diagonal, since cells
// on their way to no keys would leave an axis with no curvature.
fn curvature_along(axes: [Axis], means: [F64], least: F64) -> List<List<F64>> {
  List.filled_by(axes.size, row => {
    moved = List.filled_by(means.size, cell => axes[row].changes[cell] * means[cell])
    var entries = axes[..=row].map(axis => dot(moved, axis.changes))
    entries[row] += least
    entries
  })
}

// For each cell, adds up what the steps along the axes do to it.
fn changes_along(axes: [Axis], step: [F64]) -> List<F64> {
  var sums = axes[0].changes.map(_ => 0.0)
  for at, axis in axes {
    for cell, change in axis.changes { sums[cell] += step[at] * change }
  }

  sums
}
