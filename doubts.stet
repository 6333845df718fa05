// Leaves out a list that's in doubt, to show how much the answer depends on it.

part of unseen

// Returns the tally that the other lists would have if they were counted alone.
fn Tally.without(self, doubted: Int) -> Tally {
  var names = copy @names
  _ = names.remove(doubted)

  var counts = Map<Pattern, Int>()
  for pattern, count in @counts {
    rest = pattern[..doubted] + pattern[doubted + 1..]
    if rest.has(true) { counts.get_or_insert(rest, 0) += count }
  }

  Tally {
    names,
    sizes: grouping.list_sizes(names.size, counts),
    counts,
    seen: counts.values().sum(),
  }
}
