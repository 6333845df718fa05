// A model that allows any count is excluded, but it counts against the best fit if it beats it.

import unseen { Exclusion, Model }
import ./helpers { is_about, model_of, outdone_counts, tally_of }

test "an excluded model that fits better leaves no limits across the models" {
  tally = tally_of(outdone_counts)
  report = tally.compare()
  all_pairs = model_of("AB AC BC")
  expect "{report.best()}" == "0.0 (0.0 to 2.6)" and report.support(report.fits[0]) == 1.0
  expect report.fits[0].model.name() == "A*C + B*C" and report.fits[0].aic.to_fixed(1) == "26.3"
  expect report.excluded.has(Exclusion { model: all_pairs, reason: :not_identified })
  expect report.better_unidentified() is some(rival)
    and rival.model == all_pairs
    and is_about(rival.aic, 14.0)
  expect "{report.across_models()}" == "0.0 (at least 0.0, no upper limit)"
  expect "{report}".contains(
    "  because A*B + A*C + B*C fits better (AIC 14.0), and allows any count\n"
  )

  others = tally.compare(tally.rivals().filter(model => model != all_pairs))
  expect "{others.across_models()}" == "0.0 (0.0 to 2.6)" and others.fits == report.fits
  expect not "{others}".contains("allows any count")
}

test "an excluded model that fits worse widens nothing" {
  report = tally_of([0, 20, 30, 10]).compare()
  expect is_about(report.fits[0].aic, 6.0) and is_about(report.unidentified[0].aic, 8.0)
  expect "{report.across_models()}" == "60.0 (24.1 to 145.4)"
}

test "an excluded model that fits better keeps the best estimate, but takes away both its limits" {
  report = tally_of(outdone_counts).compare([Model {}, model_of("AB AC BC")])
  across = report.across_models()
  expect report.best().unseen_low > 0.0 and across.unseen == report.best().unseen
  expect across.unseen_low == 0.0 and across.unseen_high is none
}

test "of the excluded models that fit better, the first with the lowest AIC is named" {
  // D is empty, so a pair with it only costs 2.
  tally = tally_of(outdone_counts[..] + List.filled(8, 0))
  (first, second) = each(("AB AC BC", "CB CA BA"), ("CB CA BA", "AB AC BC"))
  report = tally.compare(["AB AC BC AD", "", first, second].map(model_of))
  expect report.unidentified.size == 3 and report.better_unidentified()?.model == model_of(first)
}

test "an excluded model that only ties with the best widens nothing" {
  // C is empty, so both models match the counts exactly, and each pays for one pair.
  scale = each(1..=40)
  tally = tally_of([0, 20, 30, 10, 0, 0, 0, 0].map(count => count * scale))
  report = tally.compare([model_of("AB"), model_of("AC")])
  expect is_about(report.unidentified[0].aic, report.fits[0].aic)
  expect report.across_models() == report.best() and report.best().unseen_high is not none
}
