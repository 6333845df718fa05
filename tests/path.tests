// The rivals that a search adds, for more than four lists.

import random
import unseen { Model, Pair, Source, Tally }
import ./helpers {
  both_kinds, counts_by_size, is_about, model_of, paired_counts, rivals_without_variation, tally_of,
}

test "two dependent pairs are found among eleven lists" {
  tally = tally_of(paired_counts(11, 2))
  report = tally.compare()
  expect tally.seen == 8183 and rivals_without_variation(tally)[56..] == [model_of("AB CD")]
  expect report.fits[0].model.name() == "A*B + C*D" and is_about(report.fits[0].aic, 28.0)
  expect "{tally.compare(rivals_without_variation(tally)).across_models()}" == "9.0 (3.8 to 15.5)"
  expect "{report.across_models()}" == "9.0 (3.8 to 16.0)"
}

test "three dependent pairs are found among twelve lists" {
  tally = tally_of(paired_counts(12, 3))
  expect tally.seen == 32_741
    and rivals_without_variation(tally)[67..] == [model_of("AB CD"), model_of("AB CD EF")]
  expect "{tally.compare(rivals_without_variation(tally)).across_models()}" == "27.0 (17.4 to 37.9)"
  expect "{tally.compare().across_models()}" == "27.0 (17.4 to 38.4)"
}

test "the search adds no rival for independent lists" {
  tally = tally_of(paired_counts(11, 0))
  report = tally.compare()
  expect tally.rivals() == unseen.models_from(tally.pairs(), most: 1) + both_kinds(Model {})
  expect report.fits.size == 58 and report.fits[0].model == Model {}
  expect "{tally.compare(rivals_without_variation(tally)).across_models()}" == "1.0 (0.0 to 3.5)"
  expect "{report.across_models()}" == "1.0 (0.0 to 3.7)"
}

test "models that the caller passes aren't added to" {
  report = tally_of(paired_counts(5, 2)).compare([Model {}, model_of("AB")])
  expect report.fits.map(fit => fit.model.name()) == ["A*B", "independent"]
  expect report.excluded.is_empty()
}

test "a pair is found even if its dependence only shows beside two others" {
  // A and B share just what chance would give, but C tends to find what either of them did.
  tally = tally_of(List.filled_by(32, mask => {
    if mask == 0 { 0 } else { 20 * [9, 5, 5, 1, 1, 5, 5, 9][mask & 0b111] }
  }))

  expect rivals_without_variation(tally)[12..] == [model_of("AC BC"), model_of("AB AC BC")]
}

// Each list has some keys of its own choosing, and may copy or shun those of an earlier one.
fn dependent_study(edit rng: random.Rng, list_count: Size) -> Tally {
  population = 4 << rng.below(9)
  (reach, leaning) = (rng.float(), rng.float())
  var found = List<List<Bool>>()
  for list in 0..list_count {
    chance = 0.9 * reach * rng.float()
    on_partner = if list > 0 and rng.chance(leaning) { rng.float() } else { chance }
    partner = if list > 0 { copy found[rng.below(list)] } else { List.filled(population, false) }
    var own = partner.map(is_found => rng.chance(if is_found { on_partner } else { chance }))
    own[rng.below(population)] = true
    found.push(own)
  }

  unseen.count(List.filled_by(list_count, list => Source {
    name: "{list}",
    keys: List.filled_by(population, key => key).filter(key => found[list][key]),
  }))
}

fn aic_of(tally: Tally, pairs: [Pair]) -> F64? {
  :fitted(fit) = tally.fit(Model { pairs }) else return none
  fit.aic
}

// The rule as it's worded, with a whole fit for every pair in every round. No list may be empty.
fn plain_rivals(tally: Tally) -> List<Model> {
  pairs = tally.pairs()
  var rivals = [Model {}][..] + pairs.map(pair => Model { pairs: [pair] })
  if tally.names.size <= 10 { rivals.push(Model { pairs }) }

  var chosen = List<Pair>()
  while chosen.size < 10 {
    aic = aic_of(tally, chosen) else break
    tried = pairs.filter(added => not chosen.has(added)).filter_map(added => {
      longer = pairs.filter(pair => pair == added or chosen.has(pair))
      (try aic_of(tally, longer), longer)
    })

    lowest = tried.map(trial => trial.0).min() else break
    if not aic - lowest > 2.0 * F64(pairs.size).ln() { break }
    chosen = tried.filter(trial => trial.0 <= lowest + 1e-10 * F64(tally.seen))[0].1
    if not rivals.has(Model { pairs: chosen }) { rivals.push(Model { pairs: chosen }) }
  }

  best = tally.compare(rivals.filter(model => model.pairs != pairs)).fits[0].model
  rivals + both_kinds(Model {}) + if best == Model {} { [] } else { both_kinds(best) }
}

test "the rivals are those of fitting every pair in every round" {
  set_time_limit(120s)
  list_count = each(5, 6, 8, 12)
  var rng = random.stream(list_count, each(0..100))
  tally = dependent_study(edit rng, list_count)
  expect tally.rivals() == plain_rivals(tally)
}

// Every pair attracts about as much as the others, so most of them tie, or nearly do.
test "with a shared core of keys, the rivals are those of fitting every pair in every round" {
  set_time_limit(120s)
  var rng = random.new(each(0..40))
  (core, own, more) = (rng.between(2, 30), 4 << rng.below(7), rng.below(4))
  reach = min(1.0, 0.7 + rng.float())
  tally = unseen.count(List.filled_by(rng.between(5, 9), list => Source {
    name: "{list}",
    keys: List.filled_by(core, at => (-1, at)).filter(_ => rng.chance(reach))
      + List.filled_by(own + rng.below(more + 1), at => (list, at)),
  }))

  expect tally.rivals() == plain_rivals(tally)
}

// Each list shares 20 keys with the next, and has 5 of its own. One key is on them all.
fn chain(list_count: Size) -> Tally {
  unseen.count(List.filled_by(list_count, list => Source {
    name: "{list}",
    keys: List.filled_by(45, at => 25 * list + at) + [-1],
  }))
}

test "the path stops at ten pairs" {
  tally = chain(14)
  expect rivals_without_variation(tally)[92..].map(model => model.pairs.size)
    == [2, 3, 4, 5, 6, 7, 8, 9, 10]
  expect tally.rivals() == plain_rivals(tally)
}

test "the path passes over a pair that would link too many lists" {
  tally = chain(11)
  expect tally.compare().excluded.is_empty() and tally.rivals() == plain_rivals(tally)
  expect rivals_without_variation(tally)[56..].any(model => model.pairs.size == 9)
}

test "a path that reaches all the pairs of five lists doesn't give that model twice" {
  tally = tally_of(counts_by_size(5, [0, 4000, 1000, 500, 500, 1000]))
  expect rivals_without_variation(tally)[11..].map(model => model.pairs.size)
    == [10, 2, 3, 4, 5, 6, 7, 8, 9]
}
