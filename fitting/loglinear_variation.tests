import ./groups as grouping
import ./patterns { design_of, entries_of }

// `cells` is indexed by the mask of the lists that a key is on.
fn table_of(cells: [Int], links: [(Int, Int)], offset: F64) -> Table {
  Table(design_of(cells.size.trailing_zeros(), links, entries_of(cells), offset))
}

// The log likelihood of a model that matches these counts exactly.
fn exact_fit(counts: [Int]) -> F64 {
  counts.filter(count => count > 0).sum(count => F64(count) * (F64(count) / F64(counts.sum())).ln())
}

test "counts that were made with a strength of 2 give it back" {
  // With an offset of 1, these are 3600 / (1 + j)^2. Then two of the lists attract each other.
  cells = List.filled_by(16, cell => {
    3600 / (1 + Int(cell.count_ones())).pow(2) * if grouping.includes(cell, 0b101) { 3 } else { 1 }
  })

  seen = [0][..] + cells[1..]
  var table = table_of(seen, [(0, 2)], 1.0)
  expect table.fit(none).is_near(exact_fit(seen), 1e-8) and table.strength().is_near(2.0, 1e-9)
  expect table.fit(3600.0).is_near(exact_fit(cells), 1e-8) and table.strength().is_near(2.0, 1e-9)
}

test "the strength stops at 0 when two lists share fewer keys than chance would give" {
  var table = table_of([0, 20, 30, 10], [], each(3.5, 10.0))
  expect table.fit(90.0).is_near(exact_fit([90, 20, 30, 10]), 1e-9) and table.strength() > 0.0
  expect table.fit(40.0).is_near(exact_fit([30, 70]) + exact_fit([40, 60]), 1e-9)
  expect table.strength() == 0.0
}

test "a fit that's only a limit is still reached" {
  // Every key is on one list or on all three, which takes an infinite strength.
  cells = [0, 5, 5, 0, 5, 0, 0, 9]
  var table = table_of(cells, [], each(3.5, 10.0))
  expect table.fit(none).is_near(exact_fit(cells), 1e-10)
}

test "a limit is reached even when the curvature on the way is far below the ridge" {
  entries = [(1, 3), (4, 1), (15, 1), (127, 8), (511, 3), (32_767, 9)]
  var table = Table(design_of(15, [], entries, 10.0))
  expect table.fit(none).is_near(exact_fit(entries.map(((_, count)) => count)), 1e-9)
}

test "a fit that runs out of steps fails, and doesn't pass for converged" {
  var table = table_of([0, 10, 20, 30, 40, 50, 60, 70], [], 10.0)
  expect table.fit(900.0, most_steps: 2) fails NotConverged {}
  expect table.fit(900.0) succeeds
}
