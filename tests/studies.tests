// Draws tables and models of any number of lists up to ten, for the plain versions to judge.

import random
import unseen { Model }
import ./helpers { letters }

// `counts` is indexed by the mask of the lists that a key is on. `terms` has a mask for each list
// and for each of the model's pairs.
pub data Study { counts: List<Int>, model: Model, terms: List<Int> }

// There are about as many patterns as parameters, or fewer, since that's where identification is in
// doubt. Half of the models link all the lists together, and the rest may fall into groups.
pub fn sparse_study(edit rng: random.Rng, list_count: Size) -> Study {
  var links = List<(Int, Int)>()
  density = rng.float()
  is_connected = rng.chance(0.5)
  for b in 1..list_count {
    partner = rng.below(b)
    for a in 0..b {
      if rng.chance(density) or (is_connected and a == partner) { links.push((a, b)) }
    }
  }

  var counts = List.filled(1 << list_count, 0)
  share = 0.05 + 0.6 * rng.float().powi(2)
  for _ in 0..rng.between(1, 2 * (list_count + links.size)) {
    var cell = 1 << rng.below(list_count)
    for list in 0..list_count { cell |= Int(rng.chance(share)) << list }
    counts[cell] += rng.between(1, 5)
  }

  Study {
    counts,
    model: Model { pairs: links.map(((a, b)) => (letters[a], letters[b])) },
    terms: List.filled_by(list_count, list => 1 << list)
      + links.map(((a, b)) => (1 << a) | (1 << b)),
  }
}
