// Laws about several calls, from the lists of keys to the answer. Users can't import this file.

import ./unseen { Estimate, Source }

// If no key is on two lists, the population gets no finite upper limit.
pub fn answers_for(sources: [Source<Int>]) -> (Estimate, Estimate) {
  claim if succeeds and unseen.are_disjoint(sources) {
    result.0.total_high() is none and result.1.total_high() is none
  }

  report = unseen.count(sources).compare()
  (report.best(), report.across_models())
}
