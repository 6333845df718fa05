// Judges each possible unseen count by how well the model fits the table that it would complete.
//
// The deviance of that table is lowest at the maximum-likelihood estimate, and rises on each side.
// The interval has the counts whose deviance is within a cutoff of the lowest (Regal and
// Hook, "Goodness-of-fit based confidence intervals for estimates of the size of a closed
// population", 1984).

part profile_variation

import ./designs { Design }
import ./groups { Group }
import ./identify { Freedom }
import ./identify_variation { Leeway }
import ./loglinear { NotConverged, Table }
import ./loglinear_variation
import ./roots { crossing }

// `unseen` and `high` are none if the fit goes on improving as the unseen count grows.
pub data Solution { unseen: F64?, low: F64, high: F64?, deviance: F64 }

// `counts` has the number of keys in each pattern, and `groups` has those keys too.
pub fn solve(groups: [Group], counts: [Int], freedom: Freedom, cutoff: F64) -> Solution
    fails NotConverged {
  claim if succeeds { result.low >= 0.0 and result.low.is_finite() }
  claim if succeeds { result.deviance.is_finite() }
  claim if succeeds { (result.unseen is none) == freedom.can_grow }
  claim if succeeds { (result.high is none) == freedom.can_grow }
  claim if succeeds and result.unseen is some(unseen) and result.high is some(high) {
    result.low <= unseen <= high and high.is_finite()
  }

  var profile = Profile(groups, counts)
  unseen: F64? = if freedom.can_grow {
    none
  } else if freedom.can_vanish {
    0.0
  } else {
    profile.estimate()
  }

  deviance = if unseen is some(count) {
    profile.deviance(count)
  } else {
    profile.deviance_at_infinity()
  }

  with_limits(unseen, finite(deviance), cutoff, count => profile.deviance(count))
}

// Finds the counts on each side of the estimate at which the deviance has risen by the cutoff.
fn with_limits(
  estimate: F64?,
  deviance: F64,
  cutoff: F64,
  deviance_at: fn(F64) -> F64 fails NotConverged,
) -> Solution fails NotConverged {
  unseen = estimate else {
    low = crossing(0.0, F64.infinity(), count => deviance + cutoff - deviance_at(count))
    return Solution { unseen: none, low, high: none, deviance }
  }

  high = crossing(unseen, F64.infinity(), count => deviance_at(count) - deviance - cutoff)

  // The estimate is in its own interval, even if the cutoff is smaller than the rounding error.
  low = crossing(0.0, unseen, count => {
    if count == unseen { cutoff } else { deviance + cutoff - deviance_at(count) }
  })

  Solution { unseen, low, high, deviance }
}

// The deviance of a model that isn't identified, which is the same for every unseen count.
pub fn flat_deviance(groups: [Group], counts: [Int]) -> F64 fails NotConverged {
  finite(Profile(groups, counts).deviance_at_infinity())
}

// Models are ranked by their deviance, so one that isn't a number mustn't get out.
fn finite(deviance: F64) -> F64 fails NotConverged {
  if not deviance.is_finite() { fail NotConverged {} }
  deviance
}

// Returns the value that chi-square with one degree of freedom stays below with this probability.
pub fn cutoff_for(confidence: F64) -> F64 {
  root = crossing(0.0, F64.infinity(), x => (1.0 - confidence) - x.erfc()) catch _ {
    panic("erfc falls smoothly to 0")
  }

  2.0 * root * root
}

// A model's deviance at any unseen count. `known` has those so far, by the bits of their count.
pub type Curve { profile: Profile, known: Map<u64, F64> }

pub fn Curve.new(groups: [Group], counts: [Int]) -> Curve {
  Curve { profile: Profile(groups, counts), known: Map() }
}

pub fn Curve.deviance(edit self, unseen: F64) -> F64 fails NotConverged {
  if @known.get(unseen.bits()) is some(deviance) { return deviance }
  deviance = finite(@profile.deviance(unseen))
  @known[unseen.bits()] = deviance
  deviance
}

// `exact_fit` is the sum of n ln n over the patterns' counts.
type Profile { parts: List<Part>, seen: F64, exact_fit: F64 }

// Equal groups share one fit. Among many short lists, most are as long as some other.
type Part { group: Group, copies: Int, found: F64, table: Table }

fn Profile.new(groups: [Group], counts: [Int]) -> Profile {
  var copies = Map<Group, Int>()
  for group in groups { copies.increment(group) }

  Profile {
    parts: copies.map((group, count) => Part {
      group,
      copies: count,
      found: F64(group.found()),
      table: Table(group),
    }),
    seen: F64(counts.sum()),
    exact_fit: exact_fit_of(counts),
  }
}

// Fits the model as if this many were unseen, and returns the log likelihood.
fn Profile.fit(edit self, unseen: F64) -> F64 fails NotConverged {
  var log_likelihood = 0.0
  for edit part in @parts {
    log_likelihood += F64(part.copies) * part.table.fit(@seen - part.found + unseen)
  }

  log_likelihood
}

// `surplus` can be out by about 1e-13 for each key seen, so a value above this is real.
const least_sure_surplus = 1e-10

// Returns the unseen count at which the surplus is zero, to within 0.1% and a millionth of a key.
// Unless the surplus has clearly risen by then, rounding may have put the zero there, so it's found
// again the slow way.
fn Profile.estimate(edit self) -> F64 fails NotConverged {
  claim if succeeds { result >= 0.0 and result.is_finite() }

  rough = crossing(0.0, F64.infinity(), count => @surplus(count))
  if @surplus(1.001 * rough + 1e-6) > least_sure_surplus * @seen { return rough }

  fits_any =
    @parts.map(part => identify.fits_any_count(part.group) catch _ { fail NotConverged {} })
  crossing(0.0, F64.infinity(), count => @precise_surplus(count, fits_any))
}

// How many more keys the fit expects to be seen than really were. It's zero at the estimate.
fn Profile.surplus(edit self, unseen: F64) -> F64 fails NotConverged {
  _ = @fit(unseen)
  log_unseen_share = @parts.sum(part => F64(part.copies) * part.table.log_shares[0])
  -(@seen + unseen) * log_unseen_share.expm1() - @seen
}

// The same, without subtracting large numbers that are nearly equal. It joins the groups one at a
// time, as two independent lists that each have a surplus of their own. A group that fits any count
// has none. `found` needn't be the true count for the groups so far, as long as it ends at `seen`.
fn Profile.precise_surplus(edit self, unseen: F64, fits_any: [Bool]) -> F64 fails NotConverged {
  total = @seen + unseen
  var found = 0.0, surplus = 0.0
  for at, edit part in @parts {
    missed = @seen - part.found + unseen
    own = if fits_any[at] { 0.0 } else { part.table.precise_surplus(missed) }
    for _ in 0..part.copies {
      added = min(part.found, @seen - found)
      both = part.found - added

      // This is the difference between the products of the two lists' diagonal cells.
      cross = (@seen - found - added + unseen) * both - (found - both) * added
      surplus = cross / total
        + surplus * ((missed - own) / total)
        + own * ((@seen - found + unseen) / total)
      found += added
    }
  }

  surplus
}

fn Profile.deviance(edit self, unseen: F64) -> F64 fails NotConverged {
  2.0 * (best_possible(@exact_fit, @seen, unseen) - @fit(unseen))
}

// The log likelihood of a model that matches the table exactly, when this many are unseen.
fn best_possible(exact_fit: F64, seen: F64, unseen: F64) -> F64 {
  unseen_part = if unseen == 0.0 { 0.0 } else { -unseen * (seen / unseen).log1p() }
  exact_fit - seen * (seen + unseen).ln() + unseen_part
}

// The limit of the deviance for a model that can grow. No key is then in two groups, so each group
// only has to fit the keys that it found.
fn Profile.deviance_at_infinity(self) -> F64 fails NotConverged {
  var log_likelihood = 0.0
  for part in @parts {
    var table = Table.without_missed(part.group)
    log_likelihood += F64(part.copies) * (table.fit(0.0) + times_log(part.found))
  }

  2.0 * (@exact_fit - log_likelihood)
}

fn exact_fit_of(counts: [Int]) -> F64 { counts.sum(count => times_log(F64(count))) }

fn times_log(x: F64) -> F64 {
  if x == 0.0 { 0.0 } else { x * x.ln() }
}
