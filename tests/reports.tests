// Comparing models, and the answer across them.

import unseen { Exclusion, Fit, Model, Source }
import ./helpers { is_about, model_of, tally_of }

// The hepatitis A outbreak in Chao and others, "The applications of capture-recapture models to
// epidemiological data" (2001). They give 388 for independence and 1,313 for all three pairs.
test "a published study gives the published estimates" {
  report = tally_of([0, 69, 55, 21, 63, 17, 18, 28]).compare()
  totals = Map.of(report.fits, fit => (fit.model.name(), fit.estimate.total() else 0.0))
  expect report.seen == 271 and totals.size == 8 and report.excluded.is_empty()
  expect totals["independent"].is_near(388.0, 1.0)
    and totals["A*B + A*C + B*C"].is_near(1313.0, 1.0)
  expect report.fits[0].model.name() == "A*B + A*C + B*C"
}

test "a strong dependence is found, and independence doesn't count as plausible" {
  // Of 1,000 keys, C finds half, whatever A and B did. A and B mostly find the same ones.
  report = tally_of([0, 50, 50, 200, 200, 50, 50, 200]).compare()
  expect report.fits[0].model.name() == "A*B" and is_about(report.best().total(), 1000.0)
  expect report.support(report.fits[0]) == 1.0
    and is_about(report.support(report.fits[1]), (-1.0).exp())
  expect report.fits.map(fit => fit.aic).is_sorted()

  plausible = report.fits.filter(fit => report.is_plausible(fit))
  expect plausible.size == 4 and plausible.all(fit => fit.model.pairs.has(("A", "B")))

  across = report.across_models()
  expect across.unseen == report.best().unseen and across.unseen_low < report.best().unseen_low
  expect across.unseen_low == plausible.map(fit => fit.estimate.unseen_low).min()
  expect across.unseen_high == plausible.filter_map(fit => fit.estimate.unseen_high).max()
}

test "one plausible model with no upper limit leaves none across the models" {
  report = tally_of([0, 5, 5, 1, 5, 1, 0, 0]).compare()
  expect report.best().total_high() is not none and report.across_models().total_high() is none
}

test "two lists can't identify their own dependence" {
  report = tally_of([0, 40, 20, 20]).compare()
  expect report.fits.map(fit => fit.model.name()) == ["independent"]
  expect report.excluded.map(exclusion => exclusion.model.name()) == ["A*B"]
}

test "the caller can choose the models and the confidence" {
  tally = tally_of([0, 69, 55, 21, 63, 17, 18, 28])
  report = tally.compare([model_of("CA")], confidence: 0.8)
  expect report.fits.size == 1 and report.confidence == 0.8
  expect tally.fit(model_of("CA"), 0.8) == :fitted(report.fits[0])
  expect tally.compare([Model {}, model_of("AZ")]) fails :unknown_list("Z")
}

test "an empty list of models doesn't stand for the default rivals" {
  report = tally_of([0, 20, 30, 10]).compare(List<Model>())
  expect report.fits.is_empty() and report.excluded.is_empty()
  expect "{report}" == """
    Seen    60
    Unseen  no estimate (at least 0.0, no upper limit)
    Total   no estimate (at least 60.0, no upper limit)
    """
}

test "a list that's given twice is paired with its copy, and adds nothing to the answer" {
  tally = tally_of([0, 0, 0, 20, 30, 0, 0, 10])
  report = tally.compare()
  expect report.fits[0].model.name() == "A*B" and "{report.best()}" == "60.0 (24.1 to 145.4)"
  expect "{report.across_models()}" == "60.0 (24.1 to 145.4)"
  expect report.excluded == ["AB AC", "AB BC", "AB AC BC"].map(pairs => Exclusion {
    model: model_of(pairs),
    reason: :not_identified,
  })

  expect "{tally.across_models_without("B")}" == "60.0 (24.1 to 145.4)"
  expect "{tally.across_models_without("C")}" == "no estimate (at least 0.0, no upper limit)"
}

test "with nothing to go on, the population is only known to be at least what was seen" {
  tally = each(tally_of([0]), tally_of([0, 7]), tally_of([0, 0, 0, 0]), tally_of([0, 7, 0, 0]))
  report = tally.compare()
  estimate = each(report.best(), report.across_models())
  expect report.fits.is_empty() and not report.excluded.is_empty()
  expect estimate.total() is none and estimate.total_high() is none
  expect estimate.total_low() == F64(tally.seen)
}

type Count = Int where 0 <= it <= 20

test "the order of the lists doesn't change any model's answer" (lists: [List<Count>; 3]) {
  sources = List.filled_by(3, at => Source { name: "{at}", keys: lists[at] })
  tally = unseen.count(sources)
  report = tally.compare()
  turned = unseen.count(sources.reversed()).compare(tally.rivals())
  expect turned.excluded == report.excluded
  for fit in report.fits {
    other = turned.fits.first_where(other => other.model == fit.model) else panic("it was fitted")
    expect is_about(other.aic, fit.aic)
      and is_about(other.estimate.unseen_low, fit.estimate.unseen_low)
    expect is_about(other.estimate.unseen else 0.0, fit.estimate.unseen else 0.0)
    expect is_about(other.estimate.unseen_high else 0.0, fit.estimate.unseen_high else 0.0)
  }
}

test "a model that's given twice is reported twice" {
  report = tally_of([0, 40, 20, 20]).compare([Model {}, model_of("AB"), Model {}, model_of("AB")])
  expect report.fits.map(fit => fit.model.name()) == ["independent", "independent"]
  expect report.excluded.map(exclusion => exclusion.model.name()) == ["A*B", "A*B"]
}

// An eighth of the support is an AIC that's higher by 2 ln 8, or 4.158883.
test "a model is plausible down to an eighth of the best one's support" {
  report = tally_of([0, 40, 20, 20]).compare()
  best = report.fits[0]
  expect report.is_plausible(Fit { ..best, aic: best.aic + each(0.0, 2.0, 4.15888) })
  expect not report.is_plausible(Fit { ..best, aic: best.aic + each(4.15889, 5.9, 1e6) })
}

test "the interval across models is just wide enough for the close rivals" (counts: [Count; 7]) {
  report = tally_of([0][..] + counts[..]).compare()
  lowest_aic = report.fits.map(fit => fit.aic).min() else return
  close = report.fits.filter(fit => fit.aic - lowest_aic <= 4.158883).map(fit => fit.estimate)
  across = report.across_models()
  expect across.unseen == close[0].unseen and report.best() == close[0]
  if report.unidentified.any(rival => rival.aic < lowest_aic - 1e-10 * F64(report.seen)) {
    expect across.unseen_low == 0.0 and across.unseen_high is none
    return
  }

  expect across.unseen_low == close.map(estimate => estimate.unseen_low).min()
  expect (across.unseen_high else F64.infinity())
    == close.map(estimate => estimate.unseen_high else F64.infinity()).max()
}
