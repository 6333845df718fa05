// Chooses the models that `compare` tries unless it's given others. All of that choice is here.
// screening.stet only saves it from fitting models that it wouldn't choose.

part of unseen

// Every choice of pairs makes 64 models for this many lists, and 1,024 for one more.
const max_lists_for_every_model = 4

// With fewer lists, variation can't be told from dependent pairs.
const min_lists_for_variation = 4

const max_pairs_on_path = 10

// The models that `compare` tries unless it's given others. For up to four lists, that's every
// choice of pairs. For more, it's independence, each single pair, (up to ten lists) all the pairs
// at once, and then the models that a search finds by adding one pair at a time. From four lists
// on, each kind of variation follows: alone, and then with the best of those choices of pairs.
// Empty lists are left out, so that they can't change the answer.
pub fn Tally.rivals(self) -> List<Model> {
  lists = @lists_with_keys()
  links = pairs_of(lists)
  var models = @rivals_without_variation(lists.size, links)
  if lists.size < min_lists_for_variation { return models }

  pairs = @pairs_for_variation(models, links.size)
  for kind in Variation.all { models.push(Model { variation: kind }) }
  if pairs.is_empty() { return models }
  for kind in Variation.all { models.push(Model { pairs, variation: kind }) }
  models
}

// `links` has every pair of the lists with keys.
fn Tally.rivals_without_variation(self, list_count: Size, links: [(Int, Int)]) -> List<Model> {
  pairs = @named(links)
  if list_count <= max_lists_for_every_model { return models_from(pairs) }

  var models = models_from(pairs, most: 1)
  if list_count <= grouping.max_group_size { models.push(Model { pairs }) }
  for step in @path(links) { models.push_unique(Model { pairs: @named(step) }) }
  models
}

// Returns the pairs of the best of these rivals, to be tried again with variation.
fn Tally.pairs_for_variation(self, rivals: [Model], pair_count: Size) -> List<Pair> {
  // Variation would be excluded whatever its pairs, and finding the best takes a fit of each rival.
  // It's still a rival without pairs, since its exclusion is what takes the upper limit away.
  if not @can_fit_variation() { return [] }

  // The model of every pair can mimic variation, so it's often the best just when there is some.
  @best_model(rivals.filter(model => model.pairs.size < pair_count))?.pairs else []
}

// Returns the model that a report on these would put first, or none if they're all excluded.
fn Tally.best_model(self, models: [Model]) -> Model? {
  var fits = List<Fit>()
  for model in models {
    outcome = @fit(model) catch _ { panic("a rival's pairs are the tally's own") }
    if outcome is :fitted(fit) { fits.push(fit) }
  }

  fits[try first_lowest(fits.map(fit => fit.aic), tie_margin(@seen))].model
}

// A model, as its links in order and their groups, and what it gives.
data Trial { links: List<(Int, Int)>, groups: List<grouping.Group>, solution: profile.Solution }

// Looks for several dependent pairs among many lists. It starts from independence, adds the best
// link for as long as that clearly helps, and returns the links of each model that it moves to.
// It's a rule of thumb, which can miss a dependence.
fn Tally.path(self, links: [(Int, Int)]) -> List<List<(Int, Int)>> {
  // A pair has to lower the AIC by more than 2 ln(P), and AIC charges 2 for it.
  least_gain = 2.0 * F64(links.size).ln() + 2.0

  candidates = @candidates(links)
  var path = List<List<(Int, Int)>>()
  var current = @trial([], least_gain) catch _ { return [] }
  for _ in 0..max_pairs_on_path {
    trials = @trials(current, candidates, least_gain)
    deviances = trials.map(trial => trial.solution.deviance)
    best = first_lowest(deviances, tie_margin(@seen)) else break
    if current.solution.deviance - deviances[best] <= least_gain { break }
    current = trials[best]
    path.push(current.links)
  }

  path
}

// Fits the models with one more link that might be the next on the path. It returns them in the
// order of that link, which is what breaks a tie.
fn Tally.trials(self, current: Trial, candidates: [Candidate], least_gain: F64) -> List<Trial> {
  claim every trial in result { trial.solution.deviance.is_finite() }

  var screen = Screen(self, current, least_gain), trials = List<Trial>()
  for candidate in @likeliest_first(candidates, current.solution) {
    if current.links.has(candidate.link) or screen.rules_out(self, candidate) { continue }
    trial = @trial((current.links + [candidate.link]).sorted(), least_gain) catch _ { continue }
    screen.record(candidate, trial.solution.deviance)
    trials.push(trial)
  }

  trials.sorted_by(trial => trial.links)
}

// Fits a model for the path, or fails if it's excluded.
fn Tally.trial(self, take links: List<(Int, Int)>, least_gain: F64) -> Trial fails Reason {
  layout = @lay_out(links, none)

  // A trial's limits are never reported, so they aren't for any confidence. With `least_gain` as
  // the cutoff, they mark where the model has lost as much as a link has to gain. `could_reach`
  // uses the upper one to judge how far out it has to look.
  Trial { links, solution: @solve(layout, cutoff: least_gain), groups: layout.groups }
}

fn Tally.named(self, links: [(Int, Int)]) -> List<Pair> {
  links.map(((a, b)) => (@names[a], @names[b]))
}
