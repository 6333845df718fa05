// Laws about several calls, from the lists of keys to the answer. Users can't import this file.

import ./unseen { Confidence, Estimate, Model, Outcome, Pair, Source, Tally, Variation }

// If no key is on two lists, the population gets no finite upper limit.
pub fn answers_for(sources: [Source<Int>]) -> (Estimate, Estimate) {
  claim if succeeds and unseen.are_disjoint(sources) {
    result.0.total_high() is none and result.1.total_high() is none
  }

  report = unseen.count(sources).compare()
  (report.best(), report.across_models())
}

// If a model with variation has a fit, so do the same pairs without it, and theirs is no closer.
pub fn fits_for(
  tally: Tally,
  pairs: [Pair],
  kind: Variation,
  confidence: Confidence,
) -> (Outcome, Outcome) {
  claim if succeeds and result.0 is :fitted(varied) {
    result.1 is :fitted(plain) and varied.deviance <= plain.deviance
  }

  (tally.fit(Model { pairs, variation: kind }, confidence), tally.fit(Model { pairs }, confidence))
}

// An estimate of the total lies within its own limits, whatever rounding does to the sums.
pub proof fn total_is_within_limits(estimate: Estimate) {
  claim if estimate.total() is some(total) { estimate.total_low() <= total }
  claim if estimate.total_high() is some(high) { estimate.total() is some(total) and total <= high }
}

// The claims on `count` are proved for each type of key that it's called with here.
pub fn count_texts(sources: [Source<Text>]) -> unseen.Tally { unseen.count(sources) }
