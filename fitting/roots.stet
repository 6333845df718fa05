// Finds where a function of the unseen count crosses zero.

import ./loglinear { NotConverged }

// A bracket is narrow enough at this fraction of its size.
const tolerance = 1e-11

// This many widenings reach 1e180, and a bracket takes far fewer steps to narrow.
const max_steps = 300

// Returns the point from `start` to `end` at which `f` turns from negative to positive, or `start`
// if it isn't negative there. `end` may be infinite, and `f` mustn't be negative at it.
pub fn crossing(start: F64, end: F64, f: fn(F64) -> F64 fails NotConverged) -> F64
    fails NotConverged {
  require 0.0 <= start <= end, start.is_finite()

  claim if succeeds { start <= result <= end and result.is_finite() }

  var low = Point { x: start, y: f(start) }
  if low.y >= 0.0 { return start }
  for _ in 0..max_steps {
    invariant start <= low.x <= end and low.x.is_finite()

    x = min(4.0 * low.x + 1.0, end)
    if not x.is_finite() { break }
    high = Point { x, y: f(x) }
    if high.y >= 0.0 { return narrow(low, high, f) }
    low = high
  }

  fail NotConverged {}
}

data Point { x: F64, y: F64 }

// The Illinois method: it cuts the bracket where a straight line would cross, and halves the height
// of an end that stays put twice running, so that both ends close in.
fn narrow(below: Point, above: Point, f: fn(F64) -> F64 fails NotConverged) -> F64
    fails NotConverged {
  require below.x <= above.x

  claim if succeeds { below.x <= result <= above.x }

  var low = below, high = above, previous_y = 0.0
  for _ in 0..max_steps {
    invariant below.x <= low.x <= high.x <= above.x

    x = low.x + (high.x - low.x) * (low.y / (low.y - high.y))
    if x <= low.x { return low.x }
    if x >= high.x { return high.x }
    if x.is_nan() { break }
    if high.x - low.x <= tolerance * high.x { return x }

    y = f(x)
    if y < 0.0 {
      low = Point { x, y }
      if previous_y < 0.0 { high.y /= 2.0 }
    } else {
      high = Point { x, y }
      if previous_y > 0.0 { low.y /= 2.0 }
    }

    previous_y = y
  }

  fail NotConverged {}
}
