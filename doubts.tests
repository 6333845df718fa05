type SmallKey = Int where 0 <= it < 12

test "a tally without one list is that of the others, counted alone" (lists: [List<SmallKey>; 4]) {
  sources = List.filled_by(each(1..=4), list => Source { name: "{list}", keys: lists[list] })
  for doubted in 0..sources.size {
    expect count(sources).without(doubted) == count(sources[..doubted] + sources[doubted + 1..])
  }
}
