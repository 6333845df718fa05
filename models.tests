test "a pair counts once, however it's written" {
  model = Model { pairs: [("C", "A"), ("A", "B"), ("A", "C")] }
  expect model.links(["A", "B", "C"]) == [(0, 2), (0, 1)]
}

test "a pair has to name two different lists" {
  expect Model { pairs: [("A", "X")] }.links(["A", "B"]) fails :unknown_list("X")
  expect Model { pairs: [("X", "A")] }.links(["A", "B"]) fails :unknown_list("X")
  expect Model { pairs: [("B", "B")] }.links(["A", "B"]) fails :same_list("B")
  expect "{BadPair.unknown_list("X")}" == "a model refers to X, but no list has that name"
  expect "{BadPair.same_list("B")}" == "a model pairs B with itself"
}
