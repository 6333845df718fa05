// Rules out links that can't be the next on the path in rivals.stet, without fitting their models.
// It only saves time: the path is the same as if every link were fitted in every round.
//
// It works on links that join two groups, which nearly all do. What such a link gains depends only
// on its two lists' sizes and the keys that they share. A link within a group is always fitted.

part of unseen

// The sizes of two lists, and the number of keys on both.
data Overlap { smaller: Int, larger: Int, on_both: Int }

data Candidate { link: (Int, Int), overlap: Overlap }

fn Tally.candidates(self, links: [(Int, Int)]) -> List<Candidate> {
  shared = @shared_keys()
  links.map(((a, b)) => Candidate {
    link: (a, b),
    overlap: Overlap {
      smaller: min(@sizes[a], @sizes[b]),
      larger: max(@sizes[a], @sizes[b]),
      on_both: shared[a][b],
    },
  })
}

// The likeliest go first, so that the others have the most to beat. Those with the same overlap
// stay in order, since the first of them wins their tie.
fn Tally.likeliest_first(
  self,
  candidates: [Candidate],
  current: profile.Solution,
) -> List<Candidate> {
  unseen = current.unseen else current.low
  candidates.sorted_by(candidate => -@gain(candidate.overlap, unseen))
}

// What one round of the path knows so far. `current`, `group_of` and `curve` describe the model
// that it starts from. `to_beat` is the deviance that a link has to reach to be chosen, and
// `settled` has the overlaps of the links between groups that have been fitted or ruled out.
type Screen {
  current: profile.Solution,
  group_of: List<Int>,
  curve: profile.Curve,
  to_beat: F64,
  settled: Set<Overlap> = Set(),
}

fn Screen.new(tally: Tally, current: Trial, least_gain: F64) -> Screen {
  Screen {
    current: current.solution,
    group_of: grouping.labels(tally.names.size, current.links),
    curve: profile.Curve(current.groups, tally.counts.values()),
    to_beat: current.solution.deviance - least_gain,
  }
}

// Returns true only if the candidate can't be chosen in this round.
fn Screen.rules_out(edit self, tally: Tally, candidate: Candidate) -> Bool {
  if not @joins_groups(candidate) { return false }

  // Links with the same overlap tie, so only the first counts.
  if @settled.has(candidate.overlap) { return true }

  // This leaves room for a tie, and as much again for rounding.
  target = @to_beat + 2.0 * tie_margin(tally.seen)
  could_win = tally.could_reach(target, @current, edit @curve, candidate.overlap) catch _ { true }
  if not could_win { @settled.add(candidate.overlap) }
  not could_win
}

// Notes the deviance of a candidate that was fitted.
fn Screen.record(edit self, candidate: Candidate, deviance: F64) {
  @to_beat = min(@to_beat, deviance)
  if @joins_groups(candidate) { @settled.add(candidate.overlap) }
}

fn Screen.joins_groups(self, candidate: Candidate) -> Bool {
  @group_of[candidate.link.0] != @group_of[candidate.link.1]
}

// After looking at this many spans of the unseen count, it's quicker to fit the model.
const max_spans = 200

// Returns false only if a link that joins two groups can't bring the deviance down to `target`.
//
// The current deviance, the link's gain and the new deviance each fall to one low point as the
// unseen count grows, and then rise. So on a span to one side of the current estimate, the new
// deviance is at least the lesser of the current ones at its ends, less the greater of the gains
// there. A span that this doesn't rule out is halved.
fn Tally.could_reach(
  self,
  target: F64,
  current: profile.Solution,
  edit curve: profile.Curve,
  overlap: Overlap,
) -> Bool fails NotConverged {
  // With no upper limit, the groups share no key, and the gain falls to 0 as the count grows.
  (some(estimate), some(high)) = (current.unseen, current.high) else return false

  // If the new deviance has risen by this count, it's no lower beyond it. Any count above the
  // estimate would be sound. It has usually risen by this one, because the current deviance is
  // already up by the path's `least_gain` at `high`, which `Tally.trial` sees to.
  far = F64(@seen) + 2.0 * high
  at_estimate = current.deviance - @gain(overlap, estimate)
  at_far = curve.deviance(far) - @gain(overlap, far)
  if at_estimate <= target or at_far <= at_estimate + tie_margin(@seen) { return true }

  var spans: List<(F64, F64)> = [(0.0, estimate), (estimate, far)]
  for _ in 0..max_spans {
    (from, to) = spans.pop() else return false
    most_gain = max(@gain(overlap, from), @gain(overlap, to))
    if min(curve.deviance(from), curve.deviance(to)) - most_gain > target { continue }
    middle = ((from.log1p() + to.log1p()) / 2.0).expm1()
    spans.extend([(from, middle), (middle, to)])
  }

  true
}

// How much a link that joins two groups lowers the deviance, if this many are unseen. That's just
// the G statistic of its two lists, whatever else they're linked to.
fn Tally.gain(self, overlap: Overlap, unseen: F64) -> F64 {
  Overlap { smaller, larger, on_both } = overlap
  together = @log_likelihood([smaller - on_both, larger - on_both, on_both], unseen)
  2.0 * (together - @log_likelihood([smaller], unseen) - @log_likelihood([larger], unseen))
}

// The sum of n ln(n / total) over these cells, and one more that has the rest of the population.
fn Tally.log_likelihood(self, cells: [Int], unseen: F64) -> F64 {
  found = cells.sum()
  rest = F64(@seen - found) + unseen
  total = F64(@seen) + unseen
  rest_part = if rest == 0.0 { 0.0 } else { -rest * (F64(found) / rest).log1p() }
  rest_part + cells.sum(n => if n == 0 { 0.0 } else { F64(n) * (F64(n) / total).ln() })
}

// For each list and each later one, returns the number of keys that are on both.
fn Tally.shared_keys(self) -> List<List<Int>> {
  var shared = List.filled(@names.size, List.filled(@names.size, 0))
  for pattern, count in @counts {
    var earlier = List<Int>()
    for list, is_listed in pattern {
      if not is_listed { continue }
      for other in earlier { shared[other][list] += count }
      earlier.push(list)
    }
  }

  shared
}
