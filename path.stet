// Looks for several dependent pairs among many lists, by adding the best pair for as long as it
// clearly helps. It's a rule of thumb, which can miss a dependence.

part of unseen

const max_pairs_on_path = 10

// A model, as its links in order, and what it gives.
data Trial { links: List<(Int, Int)>, solution: profile.Solution }

// Returns the links of each model that the search moves to, starting from independence.
fn Tally.path(self, candidates: [(Int, Int)]) -> List<List<(Int, Int)>> {
  // A pair has to lower the AIC by more than 2 ln(P), and AIC charges 2 for it.
  least_gain = 2.0 * F64(candidates.size).ln() + 2.0

  // Each model's limits are where its deviance has risen by `least_gain`, as `could_gain` needs.
  shared = @shared_keys()
  var path = List<List<(Int, Int)>>()
  var current = Trial { links: [], solution: @solve([], least_gain) catch _ { return [] } }
  for _ in 0..max_pairs_on_path {
    var trials = List<Trial>()
    for (a, b) in candidates {
      if current.links.has((a, b)) { continue }
      if not @could_gain(current, a, b, shared[a][b], least_gain) { continue }
      links = (current.links + [(a, b)]).sorted()
      solution = @solve(links, least_gain) catch _ { continue }
      trials.push(Trial { links, solution })
    }

    deviances = trials.map(trial => trial.solution.deviance)
    best = first_lowest(deviances, tie_margin(@seen)) else break
    if current.solution.deviance - deviances[best] <= least_gain { break }
    current = trials[best]
    path.push(current.links)
  }

  path
}

// Returns false only if linking a and b can't lower the deviance by more than `least_gain`. That
// saves fitting nearly all of the pairs.
//
// If one of them has no link yet, the new link lowers the deviance at each unseen count by just the
// G statistic of their two lists. Suppose that's at most `least_gain` at both of the current
// limits. Then it's no more between them, and the new deviance is lowest between them too, since
// each of the two falls to one low point and then rises. With no upper limit, the lists share no
// key, and their statistic only falls.
fn Tally.could_gain(self, current: Trial, a: Int, b: Int, on_both: Int, least_gain: F64) -> Bool {
  if [a, b].all(list => current.links.any(link => link.0 == list or link.1 == list)) { return true }

  profile.Solution { low, high, .. } = current.solution
  [low, high else low].any(unseen => {
    together = @log_likelihood([@sizes[a] - on_both, @sizes[b] - on_both, on_both], unseen)
    apart = @log_likelihood([@sizes[a]], unseen) + @log_likelihood([@sizes[b]], unseen)
    2.0 * (together - apart) > least_gain
  })
}

// The sum of n ln(n / total) over these cells, and one more that has the rest of the population.
fn Tally.log_likelihood(self, cells: [Int], unseen: F64) -> F64 {
  found = cells.sum()
  rest = F64(@seen - found) + unseen
  total = F64(@seen) + unseen
  rest_part = if rest == 0.0 { 0.0 } else { -rest * (F64(found) / rest).log1p() }
  rest_part + cells.sum(n => if n == 0 { 0.0 } else { F64(n) * (F64(n) / total).ln() })
}

// For each list and each later one, returns the number of keys that are on both.
fn Tally.shared_keys(self) -> List<List<Int>> {
  var shared = List.filled(@names.size, List.filled(@names.size, 0))
  for pattern, count in @counts {
    var earlier = List<Int>()
    for list, is_listed in pattern {
      if not is_listed { continue }
      for other in earlier { shared[other][list] += count }
      earlier.push(list)
    }
  }

  shared
}
