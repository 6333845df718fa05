test "linked lists share a table, and the others get their own" {
  counts = Map<List<Bool>, Int>.of_pairs([
    ([true, false, false, false], 1),
    ([true, true, true, false], 20),
    ([false, true, false, false], 300),
    ([false, false, true, true], 4000),
  ])

  expect split(list_sizes(4, counts), [(0, 2), (2, 3)], counts) == some([
    Group { counts: [300, 1, 0, 20, 0, 0, 4000, 0], terms: [1, 2, 4, 0b011, 0b110] },
    Group { counts: [4001, 320], terms: [1] },
  ])
}

test "the limit is on the size of a group, and not on the number of lists" {
  chain = List.filled_by(max_group_size, list => (list, list + 1))
  expect split(List.filled(100, 0), chain[1..], Map())?.size == 100 - max_group_size + 1
  expect split(List.filled(100, 0), chain, Map()) is none
}
