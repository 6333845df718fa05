// Counting the keys.

import unseen { RepeatedName, Source }

test "each key is counted in the pattern of the lists that have it" {
  tally = unseen.count([
    Source<Text> { name: "Ann", keys: ["typo", "gap", "typo", "date"] },
    Source<Text> { name: "Bo", keys: ["gap", "link", "date"] },
    Source<Text> { name: "Cy", keys: [] },
  ])

  expect tally.names == ["Ann", "Bo", "Cy"] and tally.seen == 4 and tally.has_overlap()
  expect tally.counts.size == 3
  expect tally.count_of([true, false, false]) == 1
  expect tally.count_of([false, true, false]) == 1
  expect tally.count_of([true, true, false]) == 2
  expect tally.count_of([false, false, false]) == 0
}

test "a key that's repeated on one list isn't an overlap" {
  tally = unseen.count([Source { name: "A", keys: [1, 1] }, Source { name: "B", keys: [2] }])
  expect tally.seen == 2 and not tally.has_overlap()
}

type Kind = typo | gap
data Defect { page: Int, kind: Kind }

fn defects(kind: Kind, pages: [Int]) -> List<Defect> { pages.map(page => Defect { page, kind }) }

test "keys that are records are the same only if all their fields are" {
  tally = unseen.count([
    Source { name: "Ann", keys: defects(:typo, [1, 2, 3, 4, 5, 6]) },
    Source { name: "Bo", keys: defects(:typo, [1, 2, 3]) + defects(:gap, [4, 5]) },
  ])

  expect tally.seen == 8 and tally.count_of([true, true]) == 3
  expect "{tally.compare().across_models()}" == "2.0 (0.0 to 16.7)"
}

test "two lists can't share a name" {
  sources = ["A", "B", "A"].map(name => Source { name, keys: [1] })
  expect unseen.count(sources) fails RepeatedName { name: "A" }
  expect "{RepeatedName { name: "A" }}" == "two lists are named A"
}

type SmallKey = Int where 0 <= it < 12

test "the counts agree with looking for every key on every list" (lists: [List<SmallKey>; 3]) {
  tally = unseen.count(List.filled_by(3, i => Source { name: "{i}", keys: lists[i] }))
  keys = List.filled_by(12, key => key).filter(key => lists.any(list => list.has(key)))
  expect tally.seen == keys.size and tally.sizes == lists[..].map(list => Set.of(list).size)
  for bits in 0..8 {
    pattern = List.filled_by(3, i => ((bits >> i) & 1) == 1)
    expect tally.count_of(pattern) == keys.count(key => lists.map(list => list.has(key)) == pattern)
  }
}
