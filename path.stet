// Looks for several dependent pairs among many lists, by adding the best pair for as long as it
// clearly helps. It's a rule of thumb, which can miss a dependence.

part of unseen

const max_pairs_on_path = 10

// A model, as its links in order and their groups, and what it gives.
data Trial { links: List<(Int, Int)>, groups: List<grouping.Group>, solution: profile.Solution }

// The sizes of two lists, and the number of keys on both.
data Overlap { smaller: Int, larger: Int, on_both: Int }

data Candidate { link: (Int, Int), overlap: Overlap }

// Returns the links of each model that the search moves to, starting from independence.
fn Tally.path(self, links: [(Int, Int)]) -> List<List<(Int, Int)>> {
  // A pair has to lower the AIC by more than 2 ln(P), and AIC charges 2 for it.
  least_gain = 2.0 * F64(links.size).ln() + 2.0

  shared = @shared_keys()
  candidates = links.map(((a, b)) => Candidate { link: (a, b), overlap: @overlap(a, b, shared) })
  var path = List<List<(Int, Int)>>()
  var current = @trial([], least_gain) catch _ { return [] }
  for _ in 0..max_pairs_on_path {
    trials = @trials(current, candidates, least_gain)
    deviances = trials.map(trial => trial.solution.deviance)
    best = first_lowest(deviances, tie_margin(@seen)) else break
    if current.solution.deviance - deviances[best] <= least_gain { break }
    current = trials[best]
    path.push(current.links)
  }

  path
}

// Fits the models with one more link that might be the next on the path, and returns them in the
// order of that link. Nearly all of the links join two groups, and few of those have to be fitted.
fn Tally.trials(self, current: Trial, candidates: [Candidate], least_gain: F64) -> List<Trial> {
  claim every trial in result { trial.solution.deviance.is_finite() }

  group_of = grouping.labels(@names.size, current.links)
  var curve = profile.Curve(current.groups, @counts.values())

  // The likeliest go first, so that the others have the most to beat.
  unseen = current.solution.unseen else current.solution.low
  queue = candidates.sorted_by(candidate => -@gain(candidate.overlap, unseen))

  // Of the links that join two groups, those with the same overlap tie, so only the first counts.
  var settled = Set<Overlap>()
  var trials = List<Trial>(), lowest = current.solution.deviance - least_gain
  for Candidate { link: (a, b), overlap } in queue {
    if current.links.has((a, b)) { continue }
    joins_groups = group_of[a] != group_of[b]
    if joins_groups and settled.has(overlap) { continue }

    // This leaves room for a tie, and as much again for rounding.
    target = lowest + 2.0 * tie_margin(@seen)
    is_worth_fitting = not joins_groups
      or (@could_reach(target, current.solution, edit curve, overlap) catch _ { true })
    if is_worth_fitting {
      trial = @trial((current.links + [(a, b)]).sorted(), least_gain) catch _ { continue }
      lowest = min(lowest, trial.solution.deviance)
      trials.push(trial)
    }

    if joins_groups { settled.add(overlap) }
  }

  trials.sorted_by(trial => trial.links)
}

fn Tally.trial(self, take links: List<(Int, Int)>, least_gain: F64) -> Trial fails Reason {
  layout = @lay_out(links, none)
  Trial { links, solution: @solve(layout, least_gain), groups: layout.groups }
}

// After looking at this many spans of the unseen count, it's quicker to fit the model.
const max_spans = 200

// Returns false only if a link that joins two groups can't bring the deviance down to `target`.
//
// The current deviance, the link's gain and the new deviance each fall to one low point as the
// unseen count grows, and then rise. So on a span to one side of the current estimate, the new
// deviance is at least the lesser of the current ones at its ends, less the greater of the gains
// there. A span that this doesn't rule out is halved.
fn Tally.could_reach(
  self,
  target: F64,
  current: profile.Solution,
  edit curve: profile.Curve,
  overlap: Overlap,
) -> Bool fails NotConverged {
  // With no upper limit, the groups share no key, and the gain falls to 0 as the count grows.
  (some(estimate), some(high)) = (current.unseen, current.high) else return false

  // If the new deviance has risen by this count, it's no lower beyond it.
  far = F64(@seen) + 2.0 * high
  at_estimate = current.deviance - @gain(overlap, estimate)
  at_far = curve.deviance(far) - @gain(overlap, far)
  if at_estimate <= target or at_far <= at_estimate + tie_margin(@seen) { return true }

  var spans: List<(F64, F64)> = [(0.0, estimate), (estimate, far)]
  for _ in 0..max_spans {
    (from, to) = spans.pop() else return false
    most_gain = max(@gain(overlap, from), @gain(overlap, to))
    if min(curve.deviance(from), curve.deviance(to)) - most_gain > target { continue }
    middle = ((from.log1p() + to.log1p()) / 2.0).expm1()
    spans.extend([(from, middle), (middle, to)])
  }

  true
}

// How much a link that joins two groups lowers the deviance, if this many are unseen. That's just
// the G statistic of its two lists, whatever else they're linked to.
fn Tally.gain(self, overlap: Overlap, unseen: F64) -> F64 {
  Overlap { smaller, larger, on_both } = overlap
  together = @log_likelihood([smaller - on_both, larger - on_both, on_both], unseen)
  2.0 * (together - @log_likelihood([smaller], unseen) - @log_likelihood([larger], unseen))
}

// The sum of n ln(n / total) over these cells, and one more that has the rest of the population.
fn Tally.log_likelihood(self, cells: [Int], unseen: F64) -> F64 {
  found = cells.sum()
  rest = F64(@seen - found) + unseen
  total = F64(@seen) + unseen
  rest_part = if rest == 0.0 { 0.0 } else { -rest * (F64(found) / rest).log1p() }
  rest_part + cells.sum(n => if n == 0 { 0.0 } else { F64(n) * (F64(n) / total).ln() })
}

// `shared` is from `shared_keys`.
fn Tally.overlap(self, a: Int, b: Int, shared: [List<Int>]) -> Overlap {
  (one, other) = (@sizes[a], @sizes[b])
  Overlap { smaller: min(one, other), larger: max(one, other), on_both: shared[a][b] }
}

// For each list and each later one, returns the number of keys that are on both.
fn Tally.shared_keys(self) -> List<List<Int>> {
  var shared = List.filled(@names.size, List.filled(@names.size, 0))
  for pattern, count in @counts {
    var earlier = List<Int>()
    for list, is_listed in pattern {
      if not is_listed { continue }
      for other in earlier { shared[other][list] += count }
      earlier.push(list)
    }
  }

  shared
}
