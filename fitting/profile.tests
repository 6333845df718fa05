test "the cutoffs are those of a chi-square table" {
  expect cutoff_for(0.95).is_near(3.841458820694124, 1e-9)
  expect cutoff_for(0.99).is_near(6.634896601021213, 1e-9)
  expect cutoff_for(0.5).is_near(0.454936423119572, 1e-9)
  expect cutoff_for(1.0 - F64.epsilon()) < 70.0 and cutoff_for(1e-300) == 0.0
}

// Solves for two independent lists.
fn solve_two(only_a: Int, only_b: Int, both: Int) -> Solution {
  groups = [(only_b, only_a + both), (only_a, only_b + both)].map(((missed, found)) => Group {
    counts: [missed, found],
    terms: [1],
  })

  freedom = Freedom { can_grow: both == 0, can_vanish: only_a * only_b == 0 }
  solve(groups, [only_a, only_b, both], freedom, 3.84)
}

// The textbook G statistic of a two-by-two table.
fn g_statistic(a: F64, b: F64, c: F64, d: F64) -> F64 {
  cells = [(a, a + b, a + c), (b, a + b, b + d), (c, c + d, a + c), (d, c + d, b + d)]
  2.0 * cells.sum(((n, row, column)) => {
    if n == 0.0 { 0.0 } else { n * (n * (a + b + c + d) / (row * column)).ln() }
  })
}

type Count = Int where 0 <= it <= 1000

test "two lists give the Lincoln-Petersen estimate, with limits at the cutoff" (
  a: Count,
  b: Count,
  both: Count,
) {
  if both == 0 { return }
  solution = solve_two(a, b, both)
  expected = F64(a * b) / F64(both)
  expect solution.unseen is some(unseen) and unseen.is_near(expected, 1e-9 * (1.0 + expected))
  expect solution.deviance.is_near(0.0, 1e-9)
  expect solution.high is some(high)
    and g_statistic(high, F64(a), F64(b), F64(both)).is_near(3.84, 1e-6)

  at_low = g_statistic(solution.low, F64(a), F64(b), F64(both))
  expect at_low.is_near(3.84, 1e-6) or (solution.low == 0.0 and at_low < 3.84)
}

test "two lists with no overlap still give a lower limit" {
  solution = solve_two(20, 30, 0)
  expect solution.unseen is none and solution.high is none and solution.deviance.is_near(0.0, 1e-9)
  expect g_statistic(solution.low, 20.0, 30.0, 0.0).is_near(3.84, 1e-6)
}

test "a deviance that isn't finite counts as a failure to converge" {
  expect finite(each(F64.nan(), F64.infinity(), -F64.infinity())) fails NotConverged {}
  expect finite(-1e-13) == -1e-13
}
