// Lopsided tables, whose likelihood is almost flat over many powers of ten.

import unseen { Exclusion, Model, Variation }
import ./helpers { fit_of, flat_counts, model_of, tally_of, varied }

test "an estimate is within 1% of the right answer, however flat the likelihood" {
  (many, right) = each((400_000, 774_596.0), (500_000, 968_245.0))
  tally = tally_of(flat_counts(many))
  estimate = fit_of(tally, model_of("AB AC AD BC BD CD")).estimate
  expect estimate.unseen is some(count) and count.is_near(right, 0.01 * right)
  expect estimate.unseen_low < right and estimate.unseen_high is some(high) and right < high
}

test "variation whose best strength is 0 keeps that estimate" {
  many = each(1000, 400_000)
  tally = tally_of(flat_counts(many))
  without = fit_of(tally, model_of("AB AC AD BC BD CD"))
  fit = fit_of(tally, varied("AB AC AD BC BD CD", each(Variation.all)))
  expect fit.estimate.unseen == without.estimate.unseen and fit.deviance == without.deviance
}

test "variation that the arithmetic can't settle is excluded, and widens nothing" {
  // The right estimate is 0.00008, and the likelihood is almost flat around it.
  tally = tally_of([0, 0, 188_550, 1, 1, 132_262, 172_711, 1, 1, 0, 1, 1, 0, 1, 123_492, 1])
  model = varied("AB AC AD BC BD CD", :mild)
  report = tally.compare([Model {}, model])
  expect report.excluded == [Exclusion { model, reason: :numerical_failure }]
  expect report.across_models() == report.best()
}
