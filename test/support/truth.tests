import /tests/helpers { tally_of }

test "an interval holds just the populations between its limits" {
  // The total is from 84.1 to 205.4.
  estimate = tally_of([0, 20, 30, 10]).compare().best()
  (population, is_held) = each((84, false), (85, true), (205, true), (206, false))
  expect holds_truth(estimate, population, each(Unlimited.all)) == is_held
}

test "an interval with no upper limit only holds the truth where that's allowed" {
  // The total is at least 544.9.
  estimate = tally_of([0, 43, 43, 0]).compare().best()
  expect holds_truth(estimate, 545, :passes) and not holds_truth(estimate, 544, :passes)
  expect not holds_truth(estimate, 545, :misses)
}
