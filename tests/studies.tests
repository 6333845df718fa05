// Draws random lists, tables and models for the other tests.

import random
import unseen { Model, Source }
import ./helpers { letters }

// Each list draws its keys from the population. Some also repeat an earlier list's, which gives the
// rivals a dependence to find.
pub fn random_lists(
  edit rng: random.Rng,
  population: Int,
  list_count: Size,
  least_draws: Size,
  most_draws: Size,
) -> List<Source<Int>> {
  var sources = List.filled_by(list_count, list => Source {
    name: "{list}",
    keys: List.filled_by(rng.between(least_draws, most_draws), _ => rng.below(population)),
  })

  for at in 1..sources.size {
    if rng.chance(0.3) { sources[at].keys += copy sources[rng.below(at)].keys }
  }

  sources
}

// `counts` is indexed by the mask of the lists that a key is on. `terms` has a mask for each list
// and for each of the model's pairs.
pub data Study { counts: List<Int>, model: Model, terms: List<Int> }

// There are about as many patterns as parameters, or fewer, since that's where identification is in
// doubt. Half of the models link all the lists together, and the rest may fall into groups.
pub fn sparse_study(edit rng: random.Rng, list_count: Size) -> Study {
  var links = List<(Int, Int)>()
  density = rng.float()
  is_connected = rng.chance(0.5)
  for b in 1..list_count {
    partner = rng.below(b)
    for a in 0..b {
      if rng.chance(density) or (is_connected and a == partner) { links.push((a, b)) }
    }
  }

  var counts = List.filled(1 << list_count, 0)
  share = 0.05 + 0.6 * rng.float().powi(2)
  for _ in 0..rng.between(1, 2 * (list_count + links.size)) {
    var cell = 1 << rng.below(list_count)
    for list in 0..list_count { cell |= Int(rng.chance(share)) << list }
    counts[cell] += rng.between(1, 5)
  }

  Study {
    counts,
    model: Model { pairs: links.map(((a, b)) => (letters[a], letters[b])) },
    terms: List.filled_by(list_count, list => 1 << list)
      + links.map(((a, b)) => (1 << a) | (1 << b)),
  }
}
