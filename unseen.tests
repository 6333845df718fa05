import random

test "a pair counts once, however it's written" {
  model = Model { pairs: [("C", "A"), ("A", "B"), ("A", "C")] }
  expect model.links(["A", "B", "C"]) == [(0, 2), (0, 1)]
}

test "a pair has to name two different lists" {
  expect Model { pairs: [("A", "X")] }.links(["A", "B"]) fails :unknown_list("X")
  expect Model { pairs: [("X", "A")] }.links(["A", "B"]) fails :unknown_list("X")
  expect Model { pairs: [("B", "B")] }.links(["A", "B"]) fails :same_list("B")
  expect "{BadPair.unknown_list("X")}" == "a model refers to X, but no list has that name"
  expect "{BadPair.same_list("B")}" == "a model pairs B with itself"
}

// No model of pairs is known to overflow, so this group also has a term for every three lists.
test "an overflow in the search is a numerical failure, and doesn't blame the overlaps" {
  cells = List.filled_by(1024, cell => cell)
  terms = cells.filter(cell => 1 <= cell.count_ones() <= 3)
  var rng = random.new(1)
  keys = rng.sample(cells[1..], terms.size)
  tally = count(List.filled_by(10, list => Source {
    name: "{list}",
    keys: keys.filter(key => grouping.includes(key, 1 << list)),
  }))

  groups = [grouping.Group { counts: cells.map(cell => Int(keys.has(cell))), terms }]
  expect identify.freedom(groups, tally.seen) fails identify.Overflow {}
  expect tally.solve_groups(groups, 0.95) fails :numerical_failure
}

// `cells` is indexed by the mask of the lists that a key is on, and counts in units of `scale`.
fn scaled_tally(cells: [Int], scale: Int) -> Tally {
  names = List.filled_by(cells.size.trailing_zeros(), list => "{list}")
  var counts = Map<Pattern, Int>()
  for cell, count in cells {
    pattern = List.filled_by(names.size, list => grouping.includes(cell, 1 << list))
    if count > 0 { counts[pattern] = count * scale }
  }

  Tally { names, sizes: grouping.list_sizes(names.size, counts), counts, seen: cells.sum() * scale }
}

// Scaling a table scales its deviances, so it keeps its ties. They're read from the small table,
// where they're easy to tell from real differences.
test "at any size, fits that tie are in the order given, and the rest are in order of AIC" {
  var rng = random.new(each(0..60))
  density = rng.float()
  cells = List.filled_by(1 << rng.between(3, 4), cell => {
    if cell > 0 and rng.chance(density) { rng.between(1, 9) } else { 0 }
  })

  small = scaled_tally(cells, 1)
  var models = small.rivals()
  rng.shuffle(edit models)
  small_aics = Map.of(small.compare().fits, fit => (fit.model, fit.aic))
  fits = scaled_tally(cells, each(1, 1000, 1_000_000)).compare(models).fits
  for at, later in fits {
    for earlier in fits[..at] {
      if small_aics[earlier.model].is_near(small_aics[later.model], 1e-8) {
        expect models.find_where(model => model == earlier.model or model == later.model)
          == models.find(earlier.model)
      } else {
        expect earlier.aic < later.aic
      }
    }
  }
}
