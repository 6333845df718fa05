// Fits a log-linear model with variation, by Newton's method. As without variation, the best fit
// may only be a limit, so it ends when the likelihood stops rising.

import math { dot, sum_of_pairs }
import ./chains { Chain }
import ./designs { Design }
import ./groups { Group }
import ./loglinear { NotConverged, ridge, solve_equations, tolerance }

// A step can take a millisecond, and a fit that needs more than this is seldom getting anywhere.
const max_steps = 500

// The log likelihood can be out by this fraction of the numbers that are added up to give it.
const rounding = 1e-15

// `parameters` has one for each term, and then the strength. `observed` has each one's statistic,
// added up over the keys. Each fit starts from the last one.
pub type Table {
  groups: List<Group>,
  seen: F64,
  scores: List<F64>,
  observed: List<F64>,
  parameters: List<F64>,
}

pub fn Table.new(design: Design) -> Table {
  // The strength's statistic is -ln(offset + j). Adding a straight line in j gives the same model,
  // and this one leaves 0 for the commonest patterns, so that their rounding doesn't hide the rest.
  scores = List.filled_by(design.list_count() + 1, j => {
    F64(j) * (1.0 / design.offset).log1p() - (F64(j) / design.offset).log1p()
  })

  var observed = design.groups.flat_map(group => {
    margins = loglinear.sums_over_supersets(group.counts.map(count => F64(count)))
    group.terms.map(term => margins[term])
  })

  var by_size = List.filled(scores.size, 0)
  for pattern, count in design.counts { by_size[pattern.count_ones()] += count }
  observed.push(dot(by_size.map(count => F64(count)), scores))
  Table {
    groups: design.groups,
    seen: F64(by_size.sum()),
    scores,
    parameters: List.filled(observed.size, 0.0),
    observed,
  }
}

pub fn Table.strength(self) -> F64 { @parameters[@parameters.size - 1] }

// Fits the table with this many unseen, and returns the log likelihood. With none, it fits just the
// keys that were seen, which is to let the unseen count be whatever suits the model.
pub fn Table.fit(edit self, unseen: F64?, most_steps: Int = max_steps) -> F64 fails NotConverged {
  total = @seen + (unseen else 0.0)
  var chain = @chain(unseen), last_slope = F64.infinity()
  for _ in 0..most_steps {
    Slopes { gradient, curvature, .. } = @slopes(chain, total)
    step = solve_equations(curvature, gradient, least_last: -@strength())
    slope = dot(gradient, step)
    chain = @move(step, slope, chain, unseen)
    if slope <= tolerance * @seen { return @log_likelihood(chain, total) }
    if slope > 0.5 * last_slope { chain = @stretch(step, slope, chain, unseen) }
    last_slope = slope
  }

  fail NotConverged {}
}

// The slopes can be out by about 1e-13 for each key seen, so one above this is real.
const least_sure_slope = 1e-10

// After `fit(none)`, says whether the strength is 0 and would clearly fit worse if it rose.
pub fn Table.is_held_at_zero(self) -> Bool {
  last = @parameters.size - 1
  @strength() == 0.0
    and @slopes(@chain(none), @seen).gradient[last]
      < -least_sure_slope * @seen * @scores[@scores.size - 1]
}

// After `fit(none)`, returns the unseen count that the fit expects. An error in the slopes moves
// its logarithm by about that error times its variance, so it fails if the likelihood is too flat.
pub fn Table.expected_unseen(self) -> F64 fails NotConverged {
  chain = @chain(none)
  Slopes { means, curvature, .. } = @slopes(chain, @seen)
  variance = dot(means, solve_equations(curvature, means))
  count = (@seen.ln() - chain.log_total).exp()
  if not (least_sure_slope * @seen * variance <= 1.0 and count >= 0.0 and count.is_finite()) {
    fail NotConverged {}
  }

  count
}

// Halves the step until it gains a fair part of what its slope promises, as far as can be measured.
fn Table.move(edit self, step: [F64], slope: F64, from: Chain, unseen: F64?) -> Chain
    fails NotConverged {
  if not slope.is_finite() { fail NotConverged {} }
  total = @seen + (unseen else 0.0)
  start = copy @parameters
  least = @log_likelihood(from, total) - @error(from, total)
  var length = 1.0
  for _ in 0..max_steps {
    @parameters = List.filled_by(start.size, at => start[at] + length * step[at])
    chain = @chain(unseen)
    if @log_likelihood(chain, total) >= least + 0.1 * length * slope { return chain }
    length /= 2.0
  }

  fail NotConverged {}
}

// Goes on along a step, twice as far each time, while the likelihood rises almost as steeply. On
// the way to an infinite strength, the curvature can be far below the ridge, so steps fall short.
fn Table.stretch(edit self, step: [F64], slope: F64, take from: Chain, unseen: F64?) -> Chain {
  total = @seen + (unseen else 0.0)
  var reached = from, length = 1.0
  for _ in 0..max_steps {
    start = copy @parameters
    @parameters = List.filled_by(start.size, at => start[at] + length * step[at])
    chain = @chain(unseen)
    if not (@strength() >= 0.0 and dot(@slopes(chain, total).gradient, step) > 0.25 * slope) {
      @parameters = start
      break
    }

    reached = chain
    length *= 2.0
  }

  reached
}

fn Table.chain(self, unseen: F64?) -> Chain {
  var extras = @scores.map(score => @strength() * score)
  if unseen is none { extras[0] = -F64.infinity() }
  Chain(@groups, @parameters[..@parameters.size - 1], extras)
}

fn Table.log_likelihood(self, chain: Chain, total: F64) -> F64 {
  dot(@parameters, @observed) - total * chain.log_total
}

// How far rounding may have moved the log likelihood.
fn Table.error(self, chain: Chain, total: F64) -> F64 {
  parts = sum_of_pairs(@parameters, @observed, (parameter, sum) => parameter.abs() * sum)
  rounding * (parts + total * chain.log_total.abs() + @seen)
}

// `curvature` is the lower triangle of the negated Hessian of the log likelihood.
data Slopes { means: List<F64>, gradient: List<F64>, curvature: List<List<F64>> }

fn Table.slopes(self, chain: Chain, total: F64) -> Slopes {
  chains.Moments { means, products } = chain.moments(@scores)
  Slopes {
    gradient: List.filled_by(means.size, at => @observed[at] - total * means[at]),
    curvature: List.filled_by(means.size, a => {
      var entries = List.filled_by(a + 1, b => total * (products[a][b] - means[a] * means[b]))
      entries[a] += ridge * max(total * products[a][a], tolerance)
      entries
    }),
    means,
  }
}
