// Fits one model to a tally, or says why it has to be excluded.

part of unseen

// The share of repeated studies in which an interval should hold the true count.
pub type Confidence = F64 where 0.0 < it < 1.0

// `deviance` measures how far the model is from the counts of the patterns, and is 0 for a perfect
// match. `aic` adds 2 for each parameter, so of two models, the one with less is better supported.
pub data Fit {
  model: Model,
  estimate: Estimate,
  deviance: F64,
  aic: F64,
  dependences: List<Dependence>,
}

// One of a model's pairs. `ratio` is the keys that its lists share, divided by the number that
// they'd share by chance in a population of the estimated size. So they attract each other if it's
// above 1, and avoid each other if it's below. It's none with no estimate, or with an empty list.
pub data Dependence { pair: Pair, ratio: F64? }

pub table Reason    | explanation: Str {
  not_identified    | "the overlaps fit any unseen count equally well"
  too_many_linked   | "its pairs link more than {grouping.max_group_size} lists together"
  numerical_failure | "the arithmetic couldn't reach an answer"
  too_many_lists    | "variation can't be fitted to more than {designs.max_lists} lists with keys"
}

pub data Exclusion { model: Model, reason: Reason }

// A model that's excluded as `not_identified`. It allows any unseen count, but still has an AIC.
pub data Unidentified { model: Model, aic: F64 }

pub type Outcome = fitted(Fit) | excluded(Exclusion)

// Fits one model. To see how much its assumptions matter, use `compare`.
pub fn Tally.fit(self, model: Model, confidence: Confidence = 0.95) -> Outcome fails BadPair {
  claim fails == not model.is_valid_for(@names)
  claim if succeeds and result is :excluded(exclusion) { exclusion.model == model }
  claim if succeeds and result is :fitted(fit) {
    fit.model == model
      and fit.estimate.seen == @seen
      and not fit.aic.is_nan()
      and (@has_overlap() or fit.estimate.unseen_high is none)
  }

  // A model is only called unidentified, or given a number, if the search has finished and says so.
  claim if succeeds and model.variation is none {
    (result is :excluded(exclusion) and exclusion.reason == :not_identified)
      == (last identify.freedom returned found and @is_flat(found))
  }

  claim if succeeds and model.variation is not none {
    (result is :excluded(exclusion) and exclusion.reason == :not_identified)
      == (last strength.leeway returned found and @is_flat(found.freedom))
  }

  claim if succeeds and result is :fitted(_) {
    if model.variation is none {
      last identify.freedom returned found and not @is_flat(found)
    } else {
      last strength.leeway returned found and not @is_flat(found.freedom)
    }
  }

  // Only variation limits the number of lists, and empty ones don't count.
  claim if succeeds {
    (result is :excluded(exclusion) and exclusion.reason == :too_many_lists)
      == (model.variation is not none and @lists_with_keys().size > 60)
  }

  // AIC charges for the intercept, each list, each distinct pair and any variation.
  claim if succeeds and result is :fitted(fit) {
    strengths = if model.variation is none { 0 } else { 1 }
    fit.aic == fit.deviance + 2.0 * F64(1 + @names.size + model.links(@names).size + strengths)
  }

  links = model.links(@names)
  cutoff = @cutoff(confidence)
  solution = match model.variation {
    none => @solve(links, cutoff)
    some(kind) => @solve_varied(links, kind, cutoff)
  } catch reason {
    return :excluded(Exclusion { model, reason })
  }

  profile.Solution { unseen, low, high, deviance } = solution
  estimate = Estimate { seen: @seen, unseen, unseen_low: low, unseen_high: high }
  :fitted(Fit {
    model,
    estimate,
    deviance,
    aic: @aic(deviance, links, model.variation),
    dependences: links.map(((a, b)) => Dependence {
      pair: (@names[a], @names[b]),
      ratio: @overlap_ratio(a, b, estimate),
    }),
  })
}

// How far the deviance rises from the estimate to a limit. Chi-square is a poor guide with no
// overlap at all. The chance of that is then about e^(-rise / 2), so the lower limit goes where it
// has fallen to one side's share of the misses.
fn Tally.cutoff(self, confidence: Confidence) -> F64 {
  if @has_overlap() {
    profile.cutoff_for(confidence)
  } else {
    -2.0 * ((1.0 - confidence) / 2.0).ln()
  }
}

fn Tally.aic(self, deviance: F64, links: [(Int, Int)], variation: Variation?) -> F64 {
  deviance + 2.0 * F64(1 + @names.size + links.size + Int(variation is not none))
}

// Works out the AIC of a model that `fit` has excluded as `not_identified`.
fn Tally.unidentified(self, model: Model) -> Unidentified fails BadPair {
  claim fails == not model.is_valid_for(@names)
  claim if succeeds { result.model == model }

  links = model.links(@names)
  groups = grouping.split(@sizes, links, @counts) else panic("`fit` split it")

  // If this fit fails, the model might match the counts exactly. Assuming so can only widen the
  // interval across models, where leaving it out could give a limit that the lists don't support.
  deviance = match model.variation {
    none => profile.flat_deviance(groups, @counts.values())
    some(kind) => profile.varied_flat_deviance(@design(links, kind))
  } catch _ {
    0.0
  }

  Unidentified { model, aic: @aic(deviance, links, model.variation) }
}

fn Tally.solve(self, links: [(Int, Int)], cutoff: F64) -> profile.Solution fails Reason {
  groups = grouping.split(@sizes, links, @counts) else fail :too_many_linked
  @solve_groups(groups, cutoff)
}

fn Tally.solve_groups(self, groups: [grouping.Group], cutoff: F64) -> profile.Solution
    fails Reason {
  claim fails :not_identified == (last identify.freedom returned found and @is_flat(found))
  claim if succeeds { last identify.freedom returned found and not @is_flat(found) }
  claim if fails { fails :not_identified or fails :numerical_failure }

  var freedom = identify.freedom(groups, @seen) catch _ { fail :numerical_failure }

  // The search above finds this too. It's said again so that the rule's proof needn't follow it.
  if not @has_overlap() { freedom.can_grow = true }
  if freedom.can_grow and freedom.can_vanish { fail :not_identified }

  profile.solve(groups, @counts.values(), freedom, cutoff) catch _ { fail :numerical_failure }
}

fn Tally.solve_varied(self, links: [(Int, Int)], kind: Variation, cutoff: F64) -> profile.Solution
    fails Reason {
  if @lists_with_keys().size > designs.max_lists { fail :too_many_lists }
  groups = grouping.split(@sizes, links, @counts) else fail :too_many_linked
  design = @design(links, kind)
  var leeway = strength.leeway(design) catch _ { fail :numerical_failure }

  // As in `solve_groups`, this is only said again for the proof.
  if not @has_overlap() { leeway.freedom.can_grow = true }
  if leeway.freedom.can_grow and leeway.freedom.can_vanish { fail :not_identified }

  plain = @solve_groups(groups, cutoff) catch _ { fail :numerical_failure }
  profile.solve_varied(design, leeway, plain, cutoff) catch _ { fail :numerical_failure }
}

// The links mustn't join too many lists.
fn Tally.design(self, links: [(Int, Int)], kind: Variation) -> designs.Design {
  designs.lay_out(@sizes, links, @counts, kind.offset) else panic("they were split already")
}

// Every unseen count fits equally well.
spec fn Tally.is_flat(self, freedom: identify.Freedom) -> Bool {
  freedom.can_vanish and (freedom.can_grow or not @has_overlap())
}

fn Tally.overlap_ratio(self, a: Int, b: Int, estimate: Estimate) -> F64? {
  var on_a = 0, on_b = 0, on_both = 0
  for pattern, count in @counts {
    if pattern[a] { on_a += count }
    if pattern[b] { on_b += count }
    if pattern[a] and pattern[b] { on_both += count }
  }

  if on_a == 0 or on_b == 0 { return none }
  F64(on_both) * (try estimate.total()) / (F64(on_a) * F64(on_b))
}
