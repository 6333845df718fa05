// Fits one model to a tally, or says why it has to be excluded.

part of unseen

// The share of repeated studies in which an interval should hold the true count.
pub type Confidence = F64 where 0.0 < it < 1.0

// `deviance` measures how far the model is from the counts of the patterns, and is 0 for a perfect
// match. `aic` adds 2 for each parameter, so of two models, the one with less is better supported.
pub data Fit {
  model: Model,
  estimate: Estimate,
  deviance: F64,
  aic: F64,
  dependences: List<Dependence>,
}

// One of a model's pairs. `ratio` is the keys that its lists share, divided by the number that
// they'd share by chance in a population of the estimated size. So they attract each other if it's
// above 1, and avoid each other if it's below. It's none with no estimate, or with an empty list.
pub data Dependence { pair: Pair, ratio: F64? }

pub table Reason    | explanation: Str {
  not_identified    | "the overlaps fit any unseen count equally well"
  too_many_linked   | "its pairs link more than {grouping.max_group_size} lists together"
  numerical_failure | "the arithmetic couldn't reach an answer"
  too_many_lists    | "variation can't be fitted to more than {designs.max_lists} lists with keys"
}

pub data Exclusion { model: Model, reason: Reason }

// A model that's excluded as `not_identified`. It allows any unseen count, but still has an AIC.
pub data Unidentified { model: Model, aic: F64 }

pub type Outcome = fitted(Fit) | excluded(Exclusion)

// Fits one model. To see how much its assumptions matter, use `compare`.
pub fn Tally.fit(self, model: Model, confidence: Confidence = 0.95) -> Outcome fails BadPair {
  claim fails == not model.is_valid_for(@names)
  claim if succeeds and result is :excluded(exclusion) { exclusion.model == model }
  claim if succeeds and result is :fitted(fit) {
    fit.model == model
      and fit.estimate.seen == @seen
      and not fit.aic.is_nan()
      and (@has_overlap() or fit.estimate.unseen_high is none)
  }

  // A model is only called unidentified, or given a number, if the check has finished and says so.
  claim if succeeds and model.variation is none {
    (result is :excluded(exclusion) and exclusion.reason == :not_identified)
      == (last identify.freedom returned found and @is_flat(found))
  }

  claim if succeeds and model.variation is not none {
    (result is :excluded(exclusion) and exclusion.reason == :not_identified)
      == (last identify_variation.leeway returned found and @is_flat(found.freedom))
  }

  claim if succeeds and result is :fitted(_) {
    if model.variation is none {
      last identify.freedom returned found and not @is_flat(found)
    } else {
      last identify_variation.leeway returned found and not @is_flat(found.freedom)
    }
  }

  // Only variation limits the number of lists, and empty ones don't count.
  claim if succeeds {
    (result is :excluded(exclusion) and exclusion.reason == :too_many_lists)
      == (model.variation is not none and @lists_with_keys().size > 60)
  }

  // AIC charges for the intercept, each list, each distinct pair and any variation.
  claim if succeeds and result is :fitted(fit) {
    strengths = if model.variation is none { 0 } else { 1 }
    fit.aic == fit.deviance + 2.0 * F64(1 + @names.size + model.links(@names).size + strengths)
  }

  links = model.links(@names)
  solution = @solve(@lay_out(links, model.variation), @cutoff(confidence)) catch reason {
    return :excluded(Exclusion { model, reason })
  }

  profile.Solution { unseen, low, high, deviance } = solution
  estimate = Estimate { seen: @seen, unseen, unseen_low: low, unseen_high: high }
  :fitted(Fit {
    model,
    estimate,
    deviance,
    aic: @aic(deviance, links, model.variation),
    dependences: links.map(((a, b)) => Dependence {
      pair: (@names[a], @names[b]),
      ratio: @overlap_ratio(a, b, estimate),
    }),
  })
}

// How far the deviance rises from the estimate to a limit. Chi-square is a poor guide with no
// overlap at all. The chance of that is then about e^(-rise / 2), so the lower limit goes where it
// has fallen to one side's share of the misses.
fn Tally.cutoff(self, confidence: Confidence) -> F64 {
  if @has_overlap() {
    profile.cutoff_for(confidence)
  } else {
    -2.0 * ((1.0 - confidence) / 2.0).ln()
  }
}

fn Tally.aic(self, deviance: F64, links: [(Int, Int)], variation: Variation?) -> F64 {
  deviance + 2.0 * F64(1 + @names.size + links.size + Int(variation is not none))
}

// A model's lists, arranged for fitting. It only has a `design` if it has variation.
data Layout { groups: List<grouping.Group>, design: designs.Design? = none }

// Splits a model's links into groups, or fails if the model is too large to fit.
fn Tally.lay_out(self, links: [(Int, Int)], variation: Variation?) -> Layout fails Reason {
  if variation is not none and not @can_fit_variation() { fail :too_many_lists }
  groups = grouping.split(@sizes, links, @counts) else fail :too_many_linked
  kind = variation else return Layout { groups }
  design = designs.lay_out(@sizes, links, @counts, kind.offset) else fail :too_many_linked
  Layout { groups, design }
}

// If this is false, every model with variation is excluded as `too_many_lists`.
fn Tally.can_fit_variation(self) -> Bool { @lists_with_keys().size <= designs.max_lists }

// Finds the estimate, and the limits at which the deviance has risen by `cutoff`.
fn Tally.solve(self, layout: Layout, cutoff: F64) -> profile.Solution fails Reason {
  design = layout.design else return @solve_groups(layout.groups, cutoff)
  var leeway = identify_variation.leeway(design) catch _ { fail :numerical_failure }
  leeway.freedom = @identified(leeway.freedom)

  // This comes second, so that a model that allows any count is never called a numerical failure.
  plain = @solve_groups(layout.groups, cutoff) catch _ { fail :numerical_failure }
  profile.solve_with_variation(design, leeway, plain, cutoff) catch _ { fail :numerical_failure }
}

// Solves for the model's pairs alone, without any variation.
fn Tally.solve_groups(self, groups: [grouping.Group], cutoff: F64) -> profile.Solution
    fails Reason {
  claim fails :not_identified == (last identify.freedom returned found and @is_flat(found))
  claim if succeeds { last identify.freedom returned found and not @is_flat(found) }
  claim if fails { fails :not_identified or fails :numerical_failure }

  found = identify.freedom(groups, @seen) catch _ { fail :numerical_failure }
  freedom = @identified(found)
  profile.solve(groups, @counts.values(), freedom, cutoff) catch _ { fail :numerical_failure }
}

// Returns what the unseen count is free to do, or fails if it can both grow and vanish.
fn Tally.identified(self, found: identify.Freedom) -> identify.Freedom fails Reason {
  // With no overlap, `found` already says that the count can grow. Saying it again lets us prove
  // that there's no upper limit, without a proof of the simplex method that found it.
  can_grow = found.can_grow or not @has_overlap()
  if can_grow and found.can_vanish { fail :not_identified }
  identify.Freedom { ..found, can_grow }
}

// Every unseen count fits equally well.
spec fn Tally.is_flat(self, freedom: identify.Freedom) -> Bool {
  freedom.can_vanish and (freedom.can_grow or not @has_overlap())
}

// Works out the AIC of a model that `fit` has excluded as `not_identified`. Only a report needs it,
// so `fit` doesn't spend the time.
fn Tally.unidentified(self, model: Model) -> Unidentified fails BadPair {
  claim fails == not model.is_valid_for(@names)
  claim if succeeds { result.model == model }

  links = model.links(@names)
  layout = @lay_out(links, model.variation) catch _ {
    panic("a model that's too large is excluded for that, and not as `not_identified`")
  }

  // If this fit fails, the model might match the counts exactly. Assuming so can only widen the
  // interval across models, where leaving it out could give a limit that the lists don't support.
  deviance = match layout.design {
    none => profile.flat_deviance(layout.groups, @counts.values())
    some(design) => profile.flat_deviance_with_variation(design)
  } catch _ {
    0.0
  }

  Unidentified { model, aic: @aic(deviance, links, model.variation) }
}

fn Tally.overlap_ratio(self, a: Int, b: Int, estimate: Estimate) -> F64? {
  if @sizes[a] == 0 or @sizes[b] == 0 { return none }
  var on_both = 0
  for pattern, count in @counts {
    if pattern[a] and pattern[b] { on_both += count }
  }

  F64(on_both) * (try estimate.total()) / (F64(@sizes[a]) * F64(@sizes[b]))
}
