import random

test "a pair counts once, however it's written" {
  model = Model { pairs: [("C", "A"), ("A", "B"), ("A", "C")] }
  expect model.links(["A", "B", "C"]) == [(0, 2), (0, 1)]
}

test "a pair has to name two different lists" {
  expect Model { pairs: [("A", "X")] }.links(["A", "B"]) fails :unknown_list("X")
  expect Model { pairs: [("X", "A")] }.links(["A", "B"]) fails :unknown_list("X")
  expect Model { pairs: [("B", "B")] }.links(["A", "B"]) fails :same_list("B")
  expect "{BadPair.unknown_list("X")}" == "a model refers to X, but no list has that name"
  expect "{BadPair.same_list("B")}" == "a model pairs B with itself"
}

// No model of pairs is known to overflow, so this group also has a term for every three lists.
test "an overflow in the search is a numerical failure, and doesn't blame the overlaps" {
  cells = List.filled_by(1024, cell => cell)
  terms = cells.filter(cell => 1 <= cell.count_ones() <= 3)
  var rng = random.new(1)
  keys = rng.sample(cells[1..], terms.size)
  tally = count(List.filled_by(10, list => Source {
    name: "{list}",
    keys: keys.filter(key => grouping.includes(key, 1 << list)),
  }))

  groups = [grouping.Group { counts: cells.map(cell => Int(keys.has(cell))), terms }]
  expect identify.freedom(groups, tally.seen) fails identify.Overflow {}
  expect tally.solve_groups(groups, 0.95) fails :numerical_failure
}
