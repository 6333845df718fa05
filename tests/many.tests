// Studies of more lists than a whole table could hold, such as a catch on each day of a season.

import random
import unseen { Model, Source }
import ./helpers { fit_of, is_about }

// Each list has `size` draws from the population.
fn catches(edit rng: random.Rng, population: Int, sizes: [Int]) -> List<Source<Int>> {
  List.filled_by(sizes.size, day => Source {
    name: "{day}",
    keys: List.filled_by(sizes[day], _ => rng.below(population)),
  })
}

// The sum of n ln(n / total) over the patterns that the keys have on these lists. The pattern of no
// list also gets the unseen keys.
fn log_likelihood(lists: [Source<Int>], keys: [Int], unseen_count: F64) -> F64 {
  var counts = Map<List<Bool>, F64>.of_pairs([(lists.map(_ => false), unseen_count)])
  for key in keys {
    counts.get_or_insert(lists.map(list => list.keys.has(key)), 0.0) += 1.0
  }

  total = F64(keys.size) + unseen_count
  counts.values().filter(count => count > 0.0).sum(count => count * (count / total).ln())
}

// If no list is in two pairs, each pair and each other list just gets its own shares.
test "up to sixty lists agree with the formula for pairs that don't touch" {
  var rng = random.new(each(0..30))
  sizes = List.filled_by(rng.between(11, 60), _ => rng.below(12))
  sources = catches(edit rng, rng.between(20, 200), sizes)
  keys = Set.of(sources.flat_map(source => source.keys)).keys()

  var shuffled = copy sources
  rng.shuffle(edit shuffled)
  paired = 2 * rng.below(4)
  pairs = shuffled[..paired].chunks(2).map(two => (two[0].name, two[1].name))
  groups = shuffled[..paired].chunks(2).map(two => copy two)
    + shuffled[paired..].chunks(1).map(one => copy one)

  fit = fit_of(unseen.count(sources), Model { pairs })
  count = fit.estimate.unseen else panic("the lists overlap")
  high = fit.estimate.unseen_high else panic("the lists overlap")
  [at_count, below, above, at_low, at_high] = [
    count,
    0.999 * count,
    1.001 * count,
    fit.estimate.unseen_low,
    high,
  ].map(tried => {
    2.0 * (
      log_likelihood(sources, keys, tried) - groups.sum(group => log_likelihood(group, keys, tried))
    )
  }) else panic("five counts")

  expect is_about(fit.deviance, at_count) and at_count < min(below, above)
  expect is_about(at_high - at_count, 3.841458820694)
  expect is_about(at_low - at_count, 3.841458820694)
    or (fit.estimate.unseen_low == 0.0 and at_low - at_count < 3.841458820694)
}

test "lists of equal size that don't overlap each count toward the lower limit" {
  sources = List.filled_by(each(2, 3, 20), day => Source<Int> {
    name: "{day}",
    keys: [2 * day, 2 * day + 1],
  })

  keys = sources.flat_map(source => source.keys)
  fit = fit_of(unseen.count(sources), Model {})
  low = fit.estimate.unseen_low
  apart = sources.sum(source => log_likelihood([source], keys, low))
  expect is_about(fit.deviance, 0.0)
  expect is_about(2.0 * (log_likelihood(sources, keys, low) - apart), 3.841458820694)
}

// The next three are well within a test's limit if the work is in proportion, and far over it if
// not.

test "listing models takes work in proportion to their number" {
  (pair_count, most, model_count) = each((200_000, 1, 200_001), (600, 2, 180_301), (16, 16, 65_536))
  pairs = List.filled_by(pair_count, at => ("a{at}", "b{at}"))
  expect unseen.models_from(pairs, most).size == model_count
}

test "a model doesn't go through every pattern again for each list that it leaves alone" {
  var rng = random.new(1)
  tally = unseen.count(catches(edit rng, 50_000, List.filled(1000, 250)))
  models = unseen.models_from(tally.pairs().first_items(200), most: 1)
  expect tally.compare(models).fits.size == 201
}

test "the search for more rivals doesn't fit every pair of independent lists" {
  var rng = random.new(1)
  tally = unseen.count(catches(edit rng, 5000, List.filled(700, 30)))
  expect tally.rivals().size == 1 + 700 * 699 / 2
}
