// Models with variation that the caller asks for.

import unseen { Exclusion, Model, Variation }
import ./helpers { fit_of, is_about, tally_of, varied }

test "variation is named after any pairs, and a model has none unless it's asked for" {
  expect varied("", :mild).name() == "mild variation"
  expect varied("AB CA", :strong).name() == "A*B + C*A + strong variation"
  expect Model {}.variation is none and Model { pairs: [("A", "B")] }.name() == "A*B"
}

test "three lists can be asked for variation" {
  fit = fit_of(tally_of([0, 20, 20, 5, 20, 5, 5, 5]), varied("", :mild))
  expect "{fit.estimate}" == "416.9 (48.4 to 3894.7)" and fit.aic.to_fixed(1) == "10.0"
}

test "two lists with variation have only a lower limit" {
  fit = fit_of(tally_of([0, 20, 30, 10]), varied("", each(Variation.all)))
  expect "{fit.estimate}" == "no estimate (at least 24.1, no upper limit)"
  expect is_about(fit.aic, 8.0)
}

test "with fewer than two lists that have keys, variation isn't identified" {
  tally = each(tally_of([0, 10]), tally_of([0, 10, 0, 0]), tally_of([0, 0]), tally_of([0]))
  model = varied("", each(Variation.all))
  report = tally.compare([model])
  expect report.excluded == [Exclusion { model, reason: :not_identified }]
  expect is_about(report.unidentified[0].aic, 2.0 * F64(2 + tally.names.size))
}

test "a model with variation that allows any count widens the interval if it fits best" {
  // Each list has all the keys of the next, and more.
  report = tally_of([0, 30, 0, 30, 0, 0, 0, 30]).compare([Model {}, varied("", :strong)])
  expect report.best().unseen_high is not none and report.across_models().unseen_high is none
  expect report.better_unidentified() is some(rival)
    and rival.model == varied("", :strong)
    and is_about(rival.aic, 10.0)
}

test "a pair's ratio uses the total that variation gives" {
  fit = fit_of(tally_of([0, 20, 20, 5, 20, 5, 5, 5]), varied("BA", :strong))
  total = fit.estimate.total() else panic("no cell is empty")
  expect total > 500.0 and fit.dependences.size == 1 and fit.dependences[0].pair == ("A", "B")
  expect is_about(fit.dependences[0].ratio, 10.0 * total / (35.0 * 35.0))
}
