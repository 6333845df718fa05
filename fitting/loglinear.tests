const chain = [1, 2, 4, 0b011, 0b110]
const triangle = [1, 2, 4, 0b011, 0b110, 0b101]

fn fitted_shares(counts: [Int], terms: [Mask], missed: F64) -> List<F64> {
  var table = Table(Group { counts, terms })
  _ = table.fit(missed)
  table.log_shares.map(log => log.exp())
}

type Count = Int where 0 <= it <= 1_000_000

test "a fit has the margins of its table, whichever cells are empty" (counts: [Count; 8]) {
  total = F64(counts.sum())
  if total == 0.0 { return }
  terms = each(copy chain[..], copy triangle[..])
  shares = fitted_shares(counts, terms, F64(counts[0]))
  expect shares.sum().is_near(1.0, 1e-12)
  for term in terms {
    cells = [1, 2, 3, 4, 5, 6, 7].filter(cell => (cell & term) == term)
    margin = F64(cells.sum(cell => counts[cell])) / total
    expect cells.sum(cell => shares[cell]).is_near(margin, 1e-11)
  }
}

test "a chain's fit is the product of its margins, even when nearly everything is missed" {
  missed = each(0.0, 7.0, 1e6, 1e30)
  shares = fitted_shares([0, 10, 20, 30, 40, 50, 60, 70], chain, missed)

  // This is the cell of the first and third lists, which are independent among keys off the second.
  expected = 60.0 * 90.0 / (100.0 + missed) / (280.0 + missed)
  expect (shares[0b101] * (280.0 + missed)).is_near(expected * (280.0 + missed), 1e-9)
}

test "the log likelihood keeps its digits when nearly everything is missed" {
  var table = Table(Group { counts: [0, 10], terms: [1] })
  expect table.fit(1e30).is_near(10.0 * (1e-29).ln() - 10.0, 1e-10)
}

test "without the missed cell, the found keys take all of the share" {
  var table = Table.without_missed(Group { counts: [9, 1, 1, 0, 2, 0, 0, 0], terms: chain })
  expect table.fit(0.0).is_near(2.0 * (0.25).ln() + 2.0 * (0.5).ln(), 1e-10)
}

test "a fit that runs out of steps fails, and doesn't pass for converged" {
  var table = Table(Group { counts: [900, 10, 20, 30, 40, 50, 60, 70], terms: triangle })
  expect table.climb(1180.0, most_steps: 2) fails NotConverged {}
  table.climb(1180.0)
}
