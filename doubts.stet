// Leaves out a list that's in doubt, to show how much the answer depends on it.

part of unseen

pub data UnknownList { name: Text }

UnknownList is Shown {
  fn text(self) -> Text { "no list is named {@name}" }
}

// The answer across models that the other lists give, with their own default rivals. The keys that
// only the named list found still count as seen, so the unseen can be set beside a report's. No
// total or limit is below the number seen, even if the other lists' is.
pub fn Tally.across_models_without(self, name: Str, confidence: Confidence = 0.95) -> Estimate
    fails UnknownList {
  doubted = @names.find(name) else fail UnknownList { name }
  report = @without(doubted).compare(confidence: confidence) catch _ {
    panic("a rival's pairs are the tally's own")
  }

  report.across_models().after_seeing(@seen)
}

// Returns the tally that the other lists would have if they were counted alone.
fn Tally.without(self, doubted: Int) -> Tally {
  var names = copy @names
  _ = names.remove(doubted)

  var counts = Map<Pattern, Int>()
  for pattern, count in @counts {
    rest = pattern[..doubted] + pattern[doubted + 1..]
    if rest.has(true) { counts.get_or_insert(rest, 0) += count }
  }

  Tally {
    names,
    sizes: grouping.list_sizes(names.size, counts),
    counts,
    seen: counts.values().sum(),
  }
}
