// Leaves out a list that's in doubt, to show how much the answer depends on it.

part of unseen

pub data UnknownList { name: Text }

UnknownList is Shown {
  fn text(self) -> Text { "no list is named {@name}" }
}

// The answer across models that the other lists give, with their own default rivals. The keys that
// only the named list found still count as seen, so the unseen can be set beside a report's. No
// total or limit is below the number seen, even if the other lists' is. If their upper limit is,
// they're contradicted, and the population is only known to be at least what was seen.
pub fn Tally.across_models_without(self, name: Str, confidence: Confidence = 0.95) -> Estimate
    fails UnknownList {
  claim fails == not @names.has(name)
  claim if succeeds { result.seen == @seen }
  claim if succeeds and not @has_overlap() { result.unseen_high is none }

  // The figures come from the default rivals of the other lists, at the confidence asked for.
  claim before Tally.without(whole, doubted) { identical(whole, self) and @names[doubted] == name }
  claim before Tally.compare(compared, models, level) {
    models is none
      and level == confidence
      and last Tally.without returned others
      and identical(compared, others)
  }

  claim if succeeds {
    last Tally.compare returned report and result.follows_from(report.across_models())
  }

  // I'm only given an upper limit if the other lists allow as many as I've seen.
  claim if succeeds and result.unseen_high is not none {
    last Tally.compare returned report
      and report.across_models().total_high() is some(high)
      and high >= F64(@seen)
  }

  doubted = @names.find(name) else fail UnknownList { name }
  report = @without(doubted).compare(confidence: confidence) catch _ {
    panic("a rival's pairs are the tally's own")
  }

  report.across_models().after_seeing(@seen)
}

// Returns the tally that the other lists would have if they were counted alone.
fn Tally.without(self, doubted: Int) -> Tally {
  require 0 <= doubted < @names.size

  claim result.names == @names[..doubted] + @names[doubted + 1..]
  claim result.seen <= @seen
  claim if result.has_overlap() { @has_overlap() }

  // A key is counted in its pattern on the other lists, unless it's on none of them.
  claim every rest: Pattern {
    result.count_of(rest) == keys_left_in(rest, @counts.entry_list(), doubted)
  }

  var names = copy @names
  _ = names.remove(doubted)

  var counts = Map<Pattern, Int>()
  for at in 0..@counts.size {
    invariant counts.values().sum() <= @counts.values()[..at].sum()
    invariant @has_overlap() or every rest, _ in counts { not is_overlap(rest) }
    invariant every rest: Pattern {
      (counts.get(rest) else 0) == keys_left_in(rest, @counts.entry_list()[..at], doubted)
    }

    pattern = @counts.key_at(at)
    rest = pattern[..doubted] + pattern[doubted + 1..]
    if rest.has(true) { counts.get_or_insert(rest, 0) += @counts.value_at(at) }
  }

  Tally {
    names,
    sizes: grouping.list_sizes(names.size, counts),
    counts,
    seen: counts.values().sum(),
  }
}

// The number of keys that are on some other list, and have this pattern apart from the doubted one.
spec fn keys_left_in(rest: [Bool], entries: [MapEntry<Pattern, Int>], doubted: Int) -> Int {
  entries.sum(entry => {
    if rest.has(true) and 0 <= doubted < entry.key.size and entry.key.without(doubted) == rest {
      entry.value
    } else {
      0
    }
  })
}
