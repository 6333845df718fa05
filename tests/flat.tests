// Lopsided tables, whose likelihood is almost flat over many powers of ten.

import ./helpers { fit_of, model_of, tally_of }

test "an estimate is within 1% of the right answer, however flat the likelihood" {
  (many, right) = each((400_000, 774_596.0), (500_000, 968_245.0))
  tally = tally_of([0, many, 1, 1, 1, many, many, 1, 1, 0, 0, 0, 1, many, 0, many])
  estimate = fit_of(tally, model_of("AB AC AD BC BD CD")).estimate
  expect estimate.unseen is some(count) and count.is_near(right, 0.01 * right)
  expect estimate.unseen_low < right and estimate.unseen_high is some(high) and right < high
}
