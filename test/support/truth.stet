// Judges an estimate against a population whose size is known, for both the tests and the scripts.

import unseen { Estimate }

// What an interval with no upper limit does. It `passes` if its lower limit is low enough, always
// `misses`, or `panics`, in a study where it should never turn up.
pub type Unlimited = passes | misses | panics

pub fn holds_truth(estimate: Estimate, population: Int, if_unlimited: Unlimited) -> Bool {
  is_high_enough = match (estimate.total_high(), if_unlimited) {
    (some(high), _) => F64(population) <= high
    (none, :passes) => true
    (none, :misses) => false
    (none, :panics) => panic("there should be an upper limit, but the unseen are {estimate}")
  }

  is_high_enough and estimate.total_low() <= F64(population)
}
