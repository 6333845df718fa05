import random

// No model of pairs is known to overflow, so this group also has a term for every three lists.
test "an overflow in the simplex method is a numerical failure, and doesn't blame the overlaps" {
  cells = List.filled_by(1024, cell => cell)
  terms = cells.filter(cell => 1 <= cell.count_ones() <= 3)
  var rng = random.new(1)
  keys = rng.sample(cells[1..], terms.size)
  tally = count(List.filled_by(10, list => Source {
    name: "{list}",
    keys: keys.filter(key => grouping.includes(key, 1 << list)),
  }))

  groups = [grouping.Group { counts: cells.map(cell => Int(keys.has(cell))), terms }]
  expect identify.freedom(groups, tally.seen) fails identify.Overflow {}
  expect tally.solve_groups(groups, 3.84) fails :numerical_failure
}
