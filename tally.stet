// Counts the keys by which lists they appear on. The models see nothing but these counts.

part of unseen

// One list, such as the defects that one reviewer found. Keys are the same if they're `==`, and a
// key that's repeated counts once.
pub data Source<K: Key> { name: Text, keys: List<K> }

// Says for each list, in the order that they were given, whether a key is on it.
pub type Pattern = List<Bool>

// `counts` has each pattern that some key has, and `seen` is the number of distinct keys. `sizes`
// has the number on each list.
pub type Tally {
  pub readonly names: List<Text>,
  pub readonly sizes: List<Int>,
  pub readonly counts: Map<Pattern, Int>,
  pub readonly seen: Size,
}
  claim @seen == @counts.values().sum()
  claim every pattern, count in @counts { pattern.size == @names.size and count > 0 }

// Models refer to lists by name, so two lists can't share one.
pub data RepeatedName { name: Text }

RepeatedName is Shown {
  fn text(self) -> Text { "two lists are named {@name}" }
}

// Counts how many distinct keys have each pattern of appearance.
pub fn count<K: Key + Copy>(sources: [Source<K>]) -> Tally fails RepeatedName {
  claim fails == any i in 0..sources.size {
    any j in 0..i { sources[i].name == sources[j].name }
  }

  claim if succeeds { result.names == sources.map(source => source.name) }
  claim if succeeds { result.seen == patterns_by_key(sources).size }
  claim if succeeds {
    every pattern: Pattern {
      result.count_of(pattern) == patterns_by_key(sources).values().count_of(pattern)
    }
  }

  claim if succeeds and are_disjoint(sources) { not result.has_overlap() }

  for i, source in sources {
    if sources[..i].any(earlier => earlier.name == source.name) {
      fail RepeatedName { name: source.name }
    }
  }

  patterns = patterns_by_key(sources)
  prove if are_disjoint(sources) {
    every _, pattern in patterns { not is_overlap(pattern) }
  }

  var counts = Map<Pattern, Int>()
  for at in 0..patterns.size {
    invariant counts.values().sum() == at
    invariant if are_disjoint(sources) {
      every pattern, _ in counts { not is_overlap(pattern) }
    }

    invariant every pattern: Pattern {
      (counts.get(pattern) else 0) == patterns.values()[..at].count_of(pattern)
    }

    counts.increment(patterns.value_at(at))
  }

  Tally {
    names: sources.map(source => source.name),
    sizes: grouping.list_sizes(sources.size, counts),
    counts,
    seen: patterns.size,
  }
}

fn patterns_by_key<K: Key + Copy>(sources: [Source<K>]) -> Map<K, Pattern> {
  claim every key: K {
    result.has(key) == sources.any(source => source.keys.has(key))
  }

  claim every key, pattern in result {
    pattern.size == sources.size
      and every i in 0..sources.size { pattern[i] == sources[i].keys.has(key) }
  }

  var patterns = Map<K, Pattern>()
  for i, source in sources {
    invariant every key: K {
      patterns.has(key) == sources[..i].any(done => done.keys.has(key))
    }

    invariant every key, pattern in patterns {
      pattern.size == sources.size
        and every j in 0..sources.size { pattern[j] == (j < i and sources[j].keys.has(key)) }
    }

    for at, key in source.keys {
      invariant every other: K {
        patterns.has(other)
          == (sources[..i].any(done => done.keys.has(other)) or source.keys[..at].has(other))
      }

      invariant every other, pattern in patterns {
        pattern.size == sources.size
          and pattern[i] == source.keys[..at].has(other)
          and every j in 0..sources.size {
            j == i or pattern[j] == (j < i and sources[j].keys.has(other))
          }
      }

      edit pattern = patterns.get_or_insert_by(key, () => List.filled(sources.size, false))
      pattern[i] = true
    }
  }

  patterns
}

// Returns the number of keys that are on exactly the lists that the pattern marks.
pub fn Tally.count_of(self, pattern: [Bool]) -> Int { @counts.get(pattern) else 0 }

// Returns the positions of the lists that aren't empty.
fn Tally.lists_with_keys(self) -> List<Int> {
  List.filled_by(@names.size, list => list).filter(list => @sizes[list] > 0)
}

// Whether some key is on two lists or more.
pub fn Tally.has_overlap(self) -> Bool {
  claim result == any pattern, _ in @counts {
    any i in 0..pattern.size {
      any j in 0..i { pattern[i] and pattern[j] }
    }
  }

  @counts.any((pattern, _) => is_overlap(pattern))
}

fn is_overlap(pattern: [Bool]) -> Bool {
  pattern.find(true) != pattern.find_last_where(is_listed => is_listed)
}

// No key is on two of the lists.
pub spec fn are_disjoint<K: Key>(sources: [Source<K>]) -> Bool {
  every i in 0..sources.size {
    every j in 0..i {
      every key in sources[i].keys { not sources[j].keys.has(key) }
    }
  }
}
