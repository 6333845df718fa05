// Studies of more lists than a whole table could hold, such as a catch on each day of a season.

import random
import unseen { Model, Source, Variation }
import ./formulas { log_likelihood }
import ./helpers { fit_of, is_about }

// Each list has `size` draws from the population.
fn catches(edit rng: random.Rng, population: Int, sizes: [Int]) -> List<Source<Int>> {
  List.filled_by(sizes.size, day => Source {
    name: "{day}",
    keys: List.filled_by(sizes[day], _ => rng.below(population)),
  })
}

// If no list is in two pairs, each pair and each other list just gets its own shares.
test "up to sixty lists agree with the formula for pairs that don't touch" {
  var rng = random.new(each(0..30))
  sizes = List.filled_by(rng.between(11, 60), _ => rng.below(12))
  sources = catches(edit rng, rng.between(20, 200), sizes)
  keys = Set.of(sources.flat_map(source => source.keys)).keys()

  var shuffled = copy sources
  rng.shuffle(edit shuffled)
  paired = 2 * rng.below(4)
  pairs = shuffled[..paired].chunks(2).map(two => (two[0].name, two[1].name))
  groups = shuffled[..paired].chunks(2).map(two => copy two)
    + shuffled[paired..].chunks(1).map(one => copy one)

  fit = fit_of(unseen.count(sources), Model { pairs })
  count = fit.estimate.unseen else panic("the lists overlap")
  high = fit.estimate.unseen_high else panic("the lists overlap")
  [at_count, below, above, at_low, at_high] = [
    count,
    0.999 * count,
    1.001 * count,
    fit.estimate.unseen_low,
    high,
  ].map(tried => {
    2.0 * (
      log_likelihood(sources, keys, tried) - groups.sum(group => log_likelihood(group, keys, tried))
    )
  }) else panic("five counts")

  expect is_about(fit.deviance, at_count) and at_count < min(below, above)
  expect is_about(at_high - at_count, 3.841458820694)
  expect is_about(at_low - at_count, 3.841458820694)
    or (fit.estimate.unseen_low == 0.0 and at_low - at_count < 3.841458820694)
}

// With `counts[j]` keys on j lists, and every list as long as the others, a model of no pairs only
// has to fit those counts. Returns its deviance with this many unseen, give or take a constant.
fn even_deviance(counts: [Int], unseen_count: F64, c: F64) -> F64 {
  table = [unseen_count][..] + counts[1..].map(count => F64(count))
  sizes = List.filled_by(table.size, j => j)
  log_ways = sizes.map(
    j => F64(table.size).ln_gamma() - F64(j + 1).ln_gamma() - F64(table.size - j).ln_gamma()
  )
  lowest(0.0, 100.0, strength => lowest(-9.0, 9.0, log_odds => {
    logs = sizes.map(j => F64(j) * log_odds - strength * (c + F64(j)).ln())
    log_total = sizes.sum(j => (log_ways[j] + logs[j]).exp()).ln() - table.sum().ln()
    2.0 * (unseen_count * unseen_count.ln() - sizes.sum(j => table[j] * (logs[j] - log_total)))
  }))
}

// The least value of a convex function.
fn lowest(from: F64, to: F64, f: fn(F64) -> F64) -> F64 {
  var low = from, high = to
  for _ in 0..50 {
    third = (high - low) / 3.0
    if f(low + third) < f(high - third) { high -= third } else { low += third }
  }

  f(low)
}

test "up to sixty lists of equal length agree with the formula for variation" {
  (list_count, kind) = each((11, Variation.mild), (30, :strong), (60, :mild), (60, :strong))

  // For each j, there are this many keys on each run of j lists, which may wrap around.
  runs = [0, 9, 4, 2, 1, 0, 1]
  tally = unseen.count(List.filled_by(list_count, list => Source {
    name: "{list}",
    keys: List.filled_by(runs.size, j => j).flat_map(j => {
      List.filled_by(j * runs[j], at => (j, at / j, (list + at % j) % list_count))
    }),
  }))

  counts = List.filled_by(list_count + 1, j => list_count * (runs.get(j) else 0))
  estimate = fit_of(tally, Model { variation: kind }).estimate
  count = estimate.unseen else panic("the lists overlap")
  high = estimate.unseen_high else panic("the lists overlap")
  [at_count, below, above, at_low, at_high] = [
    count,
    0.999 * count,
    1.001 * count,
    estimate.unseen_low,
    high,
  ].map(tried => even_deviance(counts, tried, kind.offset)) else panic("five counts")

  expect tally.seen == counts.sum() and at_count < min(below, above)
  expect (at_low - at_count).is_near(3.841459, 1e-5)
    and (at_high - at_count).is_near(3.841459, 1e-5)
}

// The next three are well within a test's limit if the work is in proportion, and far over it if
// not.

test "listing models takes work in proportion to their number" {
  (pair_count, most, model_count) = each((200_000, 1, 200_001), (600, 2, 180_301), (16, 16, 65_536))
  pairs = List.filled_by(pair_count, at => ("a{at}", "b{at}"))
  expect unseen.models_from(pairs, most).size == model_count
}

test "a model doesn't go through every pattern again for each list that it leaves alone" {
  var rng = random.new(1)
  tally = unseen.count(catches(edit rng, 50_000, List.filled(1000, 250)))
  models = unseen.models_from(tally.pairs().first_items(200), most: 1)
  expect tally.compare(models).fits.size == 201
}

test "the search for more rivals doesn't fit every pair of independent lists" {
  var rng = random.new(1)
  tally = unseen.count(catches(edit rng, 5000, List.filled(700, 30)))
  expect tally.rivals().size == 1 + 700 * 699 / 2 + 2
}
