// Compares rival models, to show how much the answer depends on which one is believed.

part of unseen

// `fits` is in order of AIC, so the best supported model is first. Those that tie, to within
// rounding error, are in the order given. `unidentified` has the AIC of each model in `excluded`
// whose reason is `not_identified`, in the same order.
pub type Report {
  pub readonly seen: Size,
  pub readonly confidence: Confidence,
  pub readonly fits: List<Fit>,
  pub readonly excluded: List<Exclusion>,
  pub readonly unidentified: List<Unidentified>,
}
  claim every fit in @fits { fit.estimate.seen == @seen }
  claim every later in 0..@fits.size {
    every earlier in 0..=later { @fits[earlier].aic - tie_margin(@seen) <= @fits[later].aic }
  }

// Fits each of the models, or each of `rivals()` if none are given.
pub fn Tally.compare(self, models: [Model]? = none, confidence: Confidence = 0.95) -> Report
    fails BadPair {
  spec asked = models else @rivals()

  claim fails == any model in asked { not model.is_valid_for(@names) }
  claim if succeeds { result.seen == @seen and result.confidence == confidence }
  claim if succeeds {
    result.fits.size + result.excluded.size == asked.size
      and every model in asked { result.mentions(model) }
  }

  // Each entry is just what `fit` said.
  claim if succeeds {
    every fit in result.fits {
      any Tally.fit returned outcome { identical(outcome, :fitted(fit)) }
    }
  }

  claim if succeeds {
    every exclusion in result.excluded {
      any Tally.fit returned outcome { identical(outcome, :excluded(exclusion)) }
    }
  }

  // Just the models that allow any count are weighed against the best fit.
  claim if succeeds {
    result.unidentified.map(rival => rival.model)
      == result.excluded
        .filter(exclusion => exclusion.reason == :not_identified)
        .map(exclusion => exclusion.model)
  }

  // Models with the same AIC stay in the order given.
  claim if succeeds {
    every j in 0..result.fits.size {
      every i in 0..j {
        if result.fits[i].aic == result.fits[j].aic {
          comes_before(asked, result.fits[i].model, result.fits[j].model)
        }
      }
    }
  }

  // Rounding doesn't choose the best: a model that ties for it only follows those given before it.
  claim if succeeds {
    every j in 0..result.fits.size {
      if result.fits.all(other => result.fits[j].aic - tie_margin(@seen) <= other.aic) {
        every i in 0..j {
          comes_before(asked, result.fits[i].model, result.fits[j].model)
        }
      }
    }
  }

  claim if succeeds and not @has_overlap() { result.has_no_upper_limit() }

  var fits = List<Fit>(), excluded = List<Exclusion>(), unidentified = List<Unidentified>()
  for at, model in (models else @rivals()) {
    invariant every fit in fits { asked[..at].has(fit.model) }
    invariant every j in 0..fits.size {
      every i in 0..j { comes_before(asked, fits[i].model, fits[j].model) }
    }

    match @fit(model, confidence) {
      :fitted(fit) => fits.push(fit)
      :excluded(exclusion) => {
        if exclusion.reason == :not_identified { unidentified.push(@unidentified(model)) }
        excluded.push(exclusion)
      }
    }
  }

  Report { seen: @seen, confidence, fits: ranked(fits, tie_margin(@seen)), excluded, unidentified }
}

// The answer of the best supported model. Its interval assumes that this model is right. If every
// model was excluded, it has no estimate and no upper limit.
pub fn Report.best(self) -> Estimate {
  claim result.seen == @seen
  claim if @fits.is_empty() {
    result.unseen is none and result.unseen_low == 0.0
  } else {
    identical(result, @fits[0].estimate)
      and every fit in @fits { @fits[0].aic - tie_margin(@seen) <= fit.aic }
  }

  claim if @has_no_upper_limit() { result.unseen_high is none }

  @fits.first()?.estimate else Estimate.unknown(@seen)
}

// The same estimate, with an interval that takes in those of all the plausible models. If a
// model that allows any count fits better than the best, it runs from 0 with no upper limit. If a
// model was excluded for having too many lists, it just has no upper limit.
pub fn Report.across_models(self) -> Estimate {
  claim result.seen == @seen and identical(result.unseen, @best().unseen)
  claim every fit in @fits {
    if @is_plausible(fit) { result.covers(fit.estimate) }
  }

  claim result.covers(@best())

  // No fit beats the best, so only an excluded model can allow any count and fit better.
  claim if @is_outdone() { result.unseen_low == 0.0 and result.unseen_high is none }

  // A rival that couldn't be tried might have allowed far more.
  claim if @has_untried_variation() { result.unseen_high is none }

  // Otherwise it's no wider than it has to be: each limit is the best model's, or a plausible
  // one's.
  claim @is_outdone() or result.unseen_low == @best().unseen_low or any fit in @fits {
    @is_plausible(fit) and result.unseen_low == fit.estimate.unseen_low
  }

  claim if not @is_outdone() and not @has_untried_variation() {
    result.unseen_high == @best().unseen_high or any fit in @fits {
      @is_plausible(fit) and result.unseen_high == fit.estimate.unseen_high
    }
  }

  claim if @has_no_upper_limit() { result.unseen_high is none }

  var estimate = @best()
  if @better_unidentified() is not none { return estimate.widened(Estimate.unknown(@seen)) }
  for fit in @fits {
    if @is_plausible(fit) { estimate = estimate.widened(fit.estimate) }
  }

  if @has_too_many_lists() { Estimate { ..estimate, unseen_high: none } } else { estimate }
}

fn Report.has_too_many_lists(self) -> Bool {
  @excluded.any(exclusion => exclusion.reason == :too_many_lists)
}

// The model that leaves `across_models()` with no upper limit, by fitting better than the best
// while it allows any count. Of several, it's the one with the lowest AIC, or the first given on a
// tie.
pub fn Report.better_unidentified(self) -> Unidentified? {
  claim (result is not none) == @is_outdone()
  claim if result is some(named) {
    named.aic < @fits[0].aic - tie_margin(@seen)
      and any rival in @unidentified { identical(rival, named) }
  }

  best = try @fits.first()
  better = @unidentified.filter(rival => rival.aic < best.aic - tie_margin(@seen))
  better[try first_lowest(better.map(rival => rival.aic), tie_margin(@seen))]
}

// How likely one of this report's fits is beside the best one, going by AIC. The best has 1.
pub fn Report.support(self, fit: Fit) -> F64 {
  require not @fits.is_empty()

  ((@fits[0].aic - fit.aic) / 2.0).exp()
}

// Odds of 8 to 1 are the usual mark of fairly strong evidence against a model.
const least_plausible_support = 1.0 / 8.0

// Whether one of this report's fits has at least an eighth of the best one's support.
pub fn Report.is_plausible(self, fit: Fit) -> Bool {
  require not @fits.is_empty()

  claim result == (((@fits[0].aic - fit.aic) / 2.0).exp() >= 0.125)

  @support(fit) >= least_plausible_support
}

pub spec fn Report.mentions(self, model: Model) -> Bool {
  @fits.any(fit => fit.model == model) or @excluded.any(exclusion => exclusion.model == model)
}

// Some model that isn't identified has a lower AIC than the best fit, and doesn't tie with it.
pub spec fn Report.is_outdone(self) -> Bool {
  not @fits.is_empty()
    and any rival in @unidentified { rival.aic < @fits[0].aic - tie_margin(@seen) }
}

pub spec fn Report.has_untried_variation(self) -> Bool {
  any exclusion in @excluded { exclusion.reason == :too_many_lists }
}

pub spec fn Report.has_no_upper_limit(self) -> Bool {
  every fit in @fits { fit.estimate.unseen_high is none }
}

pub spec fn comes_before(models: [Model], first: Model, second: Model) -> Bool {
  any at in 0..models.size { models[at] == second and models[..at].has(first) }
}
