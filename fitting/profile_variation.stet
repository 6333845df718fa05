// The estimate and the limits of a model with variation.

part of profile

// A strength below this can't be told from 0, and moves the estimate by about as little.
const least_strength = 1e-9

// A deviance is right to within this for each key seen.
const most_rounding = 1e-10

// `plain` is the solution for the same pairs without variation, which is the answer if the best
// strength is 0. The limits are still found anew, since other counts may fit better with more.
pub fn solve_with_variation(
  design: Design,
  leeway: Leeway,
  plain: Solution,
  cutoff: F64,
) -> Solution fails NotConverged {
  var best = Best { unseen: plain.unseen, deviance: plain.deviance }
  if not leeway.can_fall { best = best_over_strengths(design, leeway.freedom, best) }
  if leeway.freedom.can_grow { best.unseen = none }

  // This table starts afresh, since the best fit may have left parameters close to infinite.
  var table = loglinear_variation.Table(design)
  counts = design.counts.values()
  (exact_fit, seen) = (exact_fit_of(counts), F64(counts.sum()))
  with_limits(best.unseen, best.deviance, cutoff, count => {
    2.0 * (best_possible(exact_fit, seen, count) - table.fit(count))
  })
}

data Best { unseen: F64?, deviance: F64 }

// Returns the best fit at any strength. `plain` is the best at a strength of 0.
fn best_over_strengths(design: Design, freedom: Freedom, plain: Best) -> Best fails NotConverged {
  var table = loglinear_variation.Table(design)
  fitted = lowest_deviance(edit table, design)
  if table.is_held_at_zero() { return plain }

  // A strength of 0 is one of the choices, so only rounding can put this fit behind the plain one.
  if fitted > plain.deviance + most_rounding * F64(design.counts.values().sum()) {
    fail NotConverged {}
  }

  deviance = min(fitted, plain.deviance)
  if freedom.can_grow { return Best { unseen: none, deviance } }
  if freedom.can_vanish { return Best { unseen: 0.0, deviance } }
  unseen = table.expected_unseen()
  if table.strength() < least_strength { plain } else { Best { unseen, deviance } }
}

// The deviance of a model with variation that isn't identified.
pub fn flat_deviance_with_variation(design: Design) -> F64 fails NotConverged {
  // With no keys, there's nothing to fit.
  if design.counts.is_empty() { return 0.0 }
  var table = loglinear_variation.Table(design)
  lowest_deviance(edit table, design)
}

// Fits the keys that were seen, which gives the deviance at the best unseen count.
fn lowest_deviance(edit table: loglinear_variation.Table, design: Design) -> F64
    fails NotConverged {
  counts = design.counts.values()
  finite(2.0 * (best_possible(exact_fit_of(counts), F64(counts.sum()), 0.0) - table.fit(none)))
}
