// However the lists overlap, finding the rivals shouldn't take much longer than fitting them once.

import random
import unseen { Source }

// The lists may share a core of keys, differ in length, come from several ponds, have shy members,
// or repeat part of an earlier list.
fn draw_lists(edit rng: random.Rng) -> List<Source<Int>> {
  (core, reach) = (rng.below(3) * rng.between(1, 20), min(1.0, 2.0 * rng.float()))
  (least, more) = (5 << rng.below(7), rng.below(2) * rng.below(60))
  (ponds, copying) = (1 + rng.below(2) * rng.below(4), F64(rng.below(2)) * rng.float())
  (population, shyness) = (least << rng.between(2, 16), 1.0 + F64(rng.below(3)))
  var lists = List<Source<Int>>()
  for list in 0..120 {
    var keys = List.filled_by(core, key => -1 - key).filter(_ => rng.chance(reach))
    for _ in 0..least + rng.below(more + 1) {
      member = (F64(population) * rng.float().pow(shyness)).to_int_clamped()
      keys.push(list % ponds * population + member)
    }

    if list > 0 and rng.chance(copying) {
      earlier = lists[rng.below(list)].keys
      keys += rng.sample(earlier, earlier.size / 4)
    }

    lists.push(Source { name: "{list}", keys })
  }

  lists
}

fn main() {
  for seed in 0..20 {
    var rng = random.new(seed)
    tally = unseen.count(draw_lists(edit rng))
    start = Clock.monotonic()
    rivals = tally.rivals()
    found = Clock.monotonic()
    report = tally.compare(rivals)
    (finding, fitting) = (found - start, Clock.monotonic() - found)
    Console.print("Study {seed}: {report.fits.size} found in {finding}, and fitted in {fitting}")

    // A few models with large groups are fitted on the way, however short the lists are.
    if finding > fitting + 1s { panic("the search took too long") }
  }
}
