import random
import ./patterns { design_of }

fn one_key_each(masks: [Mask]) -> List<(Mask, Int)> { masks.map(mask => (mask, 1)) }

// Returns whether the unseen count can grow and can vanish, and whether the strength can fall.
fn leeway_of(list_count: Size, links: [(Int, Int)], masks: [Mask]) -> (Bool, Bool, Bool) {
  found = leeway(design_of(list_count, links, one_key_each(masks), 10.0))
  expect leeway(design_of(list_count, links, one_key_each(masks), 3.5)) == found
  (found.freedom.can_grow, found.freedom.can_vanish, found.can_fall)
}

test leeway_of {
  0, [], []                    => (true, true, true)
  1, [], [1]                   => (true, true, true)
  2, [], [1, 2, 3]             => (true, false, true)
  2, [], [1, 3]                => (true, true, true)
  3, [], [1, 2, 3, 4, 5, 6, 7] => (false, false, false)
  3, [], [1, 2, 3, 4, 5, 6]    => (false, false, true)
  3, [], [1, 2, 4, 7]          => (true, false, false)
  3, [], [1, 3, 7]             => (true, true, false)
  3, [(0, 1), (0, 2), (1, 2)], [1, 2, 3, 4, 5, 6, 7] => (true, false, true)
}

test "sixty lists are settled, whether their keys are on few, many or all of them" {
  all = (1 << 60) - 1
  singles = List.filled_by(60, list => 1 << list)
  chain = List.filled_by(9, list => (list, list + 1))
  expect leeway_of(60, [], singles + [all]) == (true, false, false)
  expect leeway_of(60, [], singles + [all, 0b11]) == (false, false, false)
  expect leeway_of(60, chain, singles + [0b101 << 20]) == (false, false, true)

  // These are too few to decide the parameters, and the numbers pass 2^64 on the way.
  var rng = random.new(1)
  dense = List.filled_by(58, _ => rng.below(all))
  expect leeway(design_of(60, [], one_key_each(dense), 3.5)).freedom
    == Freedom { can_grow: false, can_vanish: false }
}

test "patterns that rule a change of strength out by trading a list need no simplex steps" {
  var rng = random.new(1)
  masks = List.filled_by(5, _ => rng.below(1 << 60) | rng.below(1 << 60))
  found = leeway(design_of(60, [], one_key_each(masks), 10.0), most_steps: 0)
  expect not found.freedom.can_grow and not found.can_fall
}

test "logarithms that truly add up to the same are exactly equal" {
  expect whole_log(24).add(whole_log(30)) == whole_log(20).add(whole_log(36))
  expect whole_log(127).to_float() == 127.0.ln().ldexp(52)
}

test "the simplex method fails if it runs out of steps, and doesn't guess" {
  expect leeway(design_of(4, [], [(15, 1)], 10.0), most_steps: 1) fails NotConverged {}
}
