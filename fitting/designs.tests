const counts = Map<List<Bool>, Int>.of_pairs([
  ([true, false, false, false], 1),
  ([true, false, true, true], 20),
  ([false, false, true, false], 300),
])

test "a design puts each group's lists together, and leaves out an empty list and its pairs" {
  design = lay_out(grouping.list_sizes(4, counts), [(1, 2), (0, 3)], counts, 3.5) else {
    panic("a small model")
  }

  expect design.groups == [
    Group { counts: [300, 1, 0, 20], terms: [1, 2, 0b11] },
    Group { counts: [1, 320], terms: [1] },
  ]

  expect design.counts == Map.of_pairs([(0b001, 1), (0b111, 20), (0b100, 300)])
  expect design.list_count() == 3 and design.terms() == [0b001, 0b010, 0b011, 0b100]
}
