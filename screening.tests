import random

test "screening never rules out a deviance that a link really reaches, whatever's linked already" {
  var rng = random.new(each(0..300))
  (list_count, density, most) = (rng.between(3, 6), rng.float(), 10.pow(rng.between(1, 6)))
  tally = scaled_tally(
    List.filled_by(1 << list_count, cell => {
      if cell > 0 and rng.chance(density) { rng.between(1, 1 + rng.below(2) * most) } else { 0 }
    }),
    1,
  )

  pairs = pairs_of(List.filled_by(list_count, list => list))
  links = rng.sample(pairs, rng.below(list_count))
  current = tally.trial(links, 6.0) catch _ { return }
  var curve = profile.Curve(current.groups, tally.counts.values())
  group_of = grouping.labels(list_count, links)
  margin = tie_margin(tally.seen)
  joining = pairs.filter(((a, b)) => group_of[a] != group_of[b])
  for Candidate { link, overlap } in tally.candidates(joining) {
    reached = (tally.trial(links + [link], 6.0) catch _ { continue }).solution.deviance + margin
    if reached < current.solution.deviance {
      expect tally.could_reach(reached, current.solution, edit curve, overlap)
    }
  }
}
