// An estimate with its interval. The rules that every answer obeys are stated here.

part of unseen

// The fields are about the members that no list has. The `total` methods add those that were seen.
//
// `unseen` is none if no finite count fits best, and `unseen_high` is none if there's no finite
// upper limit.
pub type Estimate {
  pub readonly seen: Size,
  pub readonly unseen: F64?,
  pub readonly unseen_low: F64,
  pub readonly unseen_high: F64?,
}
  claim @unseen_low >= 0.0 and @unseen_low.is_finite()
  claim if @unseen is some(unseen) { @unseen_low <= unseen and unseen.is_finite() }
  claim if @unseen_high is some(high) {
    @unseen is some(unseen) and unseen <= high and high.is_finite()
  }

// The estimated size of the whole population.
pub fn Estimate.total(self) -> F64? {
  claim (result is none) == (@unseen is none)
  claim if result is some(total) { total >= F64(@seen) }

  F64(@seen) + try @unseen
}

// The lower limit for the whole population.
pub fn Estimate.total_low(self) -> F64 {
  claim result >= F64(@seen)

  F64(@seen) + @unseen_low
}

// The upper limit for the whole population, or none if there's no finite one.
pub fn Estimate.total_high(self) -> F64? {
  claim (result is none) == (@unseen_high is none)
  claim if result is some(high) { high >= F64(@seen) }

  F64(@seen) + try @unseen_high
}

// What can be said with no model: the population is at least what was seen.
fn Estimate.unknown(seen: Size) -> Estimate {
  Estimate { seen, unseen: none, unseen_low: 0.0, unseen_high: none }
}

// Keeps the estimate, and stretches its interval to take in another one.
fn Estimate.widened(self, other: Estimate) -> Estimate {
  unseen_high = if @unseen_high is some(a) and other.unseen_high is some(b) {
    max(a, b)
  } else {
    none
  }

  Estimate { ..self, unseen_low: min(@unseen_low, other.unseen_low), unseen_high }
}

// Keeps the totals, now that some of the unseen have been found. The population is at least what
// was seen, so a total or a lower limit that's below `seen` rises to it. An upper limit that's
// below it shows the whole estimate to be wrong.
fn Estimate.after_seeing(self, seen: Size) -> Estimate {
  require seen >= @seen

  claim result.seen == seen and result.follows_from(self)

  if @total_high() is some(high) and high < F64(seen) { return Estimate.unknown(seen) }

  found = F64(seen - @seen)
  prove found >= 0.0 and found.is_finite()
  prove (@unseen_low - found).is_finite()
  Estimate {
    seen,
    unseen: @unseen.map(unseen => max(unseen - found, 0.0)),
    unseen_low: max(@unseen_low - found, 0.0),
    unseen_high: @unseen_high.map(high => max(high - found, 0.0)),
  }
}

// It says nothing if more have been seen than the other allows, and otherwise has its totals.
pub spec fn Estimate.follows_from(self, other: Estimate) -> Bool {
  if other.total_high() is some(high) and high < F64(@seen) {
    @unseen is none and @unseen_low == 0.0 and @unseen_high is none
  } else {
    @has_totals_of(other)
  }
}

// Each figure is the other's, less the keys that only this one has seen, or 0 if they're more.
pub spec fn Estimate.has_totals_of(self, other: Estimate) -> Bool {
  found = F64(@seen - other.seen)
  found >= 0.0
    and is_left(@unseen, other.unseen, found)
    and is_left(@unseen_low, other.unseen_low, found)
    and is_left(@unseen_high, other.unseen_high, found)
}

spec fn is_left(left: F64?, figure: F64?, found: F64) -> Bool {
  match figure {
    some(count) => left is some(rest) and rest == if count < found { 0.0 } else { count - found }
    none => left is none
  }
}

// Whether this interval has all of another in it.
pub spec fn Estimate.covers(self, other: Estimate) -> Bool {
  @unseen_low <= other.unseen_low
    and if @unseen_high is some(high) { other.unseen_high is some(inner) and inner <= high }
}
