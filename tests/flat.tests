// Lopsided tables, whose likelihood is almost flat over many powers of ten.

import random
import unseen { Estimate, Exclusion, Model, Variation, scaled_tally }
import /fitting/groups as grouping
import /fitting/identify
import ./helpers { fit_of, flat_counts, model_of, tally_of, varied }
import ./precise { precise_unseen }

test "an estimate is within 1% of the right answer, however flat the likelihood" {
  (many, right) = each((400_000, 774_596.0), (500_000, 968_245.0))
  tally = tally_of(flat_counts(many))
  estimate = fit_of(tally, model_of("AB AC AD BC BD CD")).estimate
  expect estimate.unseen is some(count) and count.is_near(right, 0.01 * right)
  expect estimate.unseen_low < right and estimate.unseen_high is some(high) and right < high
}

test "on a flat likelihood, variation with a best strength of 0 gives the estimate without it" {
  many = each(1000, 400_000)
  tally = tally_of(flat_counts(many))
  without = fit_of(tally, model_of("AB AC AD BC BD CD"))
  fit = fit_of(tally, varied("AB AC AD BC BD CD", each(Variation.all)))
  expect fit.estimate.unseen == without.estimate.unseen and fit.deviance == without.deviance
}

test "variation that the arithmetic can't settle is excluded, and widens nothing" {
  // The right estimate is 0.00008, and the likelihood is almost flat around it.
  tally = tally_of([0, 0, 188_550, 1, 1, 132_262, 172_711, 1, 1, 0, 1, 1, 0, 1, 123_492, 1])
  model = varied("AB AC AD BC BD CD", :mild)
  report = tally.compare([Model {}, model])
  expect report.excluded == [Exclusion { model, reason: :numerical_failure }]
  expect report.across_models() == report.best()
}

// Each of `pairs` is the mask of two lists. Returns none unless the overlaps limit the unseen count
// on both sides, as the plain version needs.
fn limited_estimate(cells: [Int], pairs: [Int]) -> Estimate? {
  tally = scaled_tally(cells, 1)
  links = pairs.map(pair => (Int(pair.trailing_zeros()), Int(63 - pair.leading_zeros())))
  groups = grouping.split(tally.sizes, links, tally.counts) else panic("a small model")
  freedom = identify.freedom(groups, tally.seen)
  if freedom.can_grow or freedom.can_vanish { return none }

  :fitted(fit) = tally.fit(Model { pairs: links.map(((a, b)) => ("{a}", "{b}")) }) else {
    panic("an identified model was excluded")
  }

  fit.estimate
}

fn expect_right(estimate: Estimate?, cells: [Int], pairs: [Int]) {
  right =
    precise_unseen(cells, List.filled_by(cells.size.trailing_zeros(), list => 1 << list) + pairs)
  expect estimate?.unseen is some(found) and found.is_near(right, max(0.01 * right, 1e-6))
}

fn pair_masks(list_count: Size) -> List<Int> {
  List.filled_by(1 << list_count, mask => mask).filter(mask => mask.count_ones() == 2)
}

// Returns a table's cells, and the masks of most of its pairs.
fn lopsided_study(edit rng: random.Rng) -> (List<Int>, List<Int>) {
  list_count = rng.between(4, 5)
  many = 10.pow(rng.between(3, 8))
  (empty, full) = (0.5 * rng.float(), 0.2 + 0.4 * rng.float())
  cells = List.filled_by(1 << list_count, cell => {
    if cell == 0 or rng.chance(empty) {
      0
    } else if rng.chance(full) {
      rng.between(many, 2 * many)
    } else {
      1
    }
  })

  (cells, pair_masks(list_count).filter(_ => rng.chance(0.95)))
}

// Only about one such table in a hundred has an almost flat likelihood. So half of the runs keep
// drawing until the estimate is over 0.01, and its upper limit is a million times as much.
test "however lopsided the table, an estimate is within 1% of the right answer" {
  var rng = random.new(each(0..40))
  wants_flat = each(true, false)
  loop {
    (cells, pairs) = lopsided_study(edit rng)
    estimate = limited_estimate(cells, pairs) else continue
    count = estimate.unseen else panic("it's limited")
    high = estimate.unseen_high else panic("it's limited")
    if wants_flat and not 1e4 < 1e6 * count < high { continue }
    expect_right(estimate, cells, pairs)
    return
  }
}

test "a flat model's estimate is still right beside a list that it doesn't link" {
  flat = flat_counts(each(1000, 400_000, 100_000_000))

  // The fifth list is empty, or it has one key: a new one, or one from this cell of the others.
  key = each(-1, 0, 1, 6, 15)
  var cells = flat + List.filled_by(16, cell => Int(cell == key))
  if key > 0 { cells[key] -= 1 }
  expect_right(limited_estimate(cells, pair_masks(4)), cells, pair_masks(4))
}

test "with variation, a lopsided table's estimate is within 1%, or is said to have failed" {
  set_time_limit(120s)
  kind = each(Variation.all)
  var rng = random.stream(Int(kind), 0), settled = 0, failed = 0
  while settled < 60 {
    (cells, pairs) = lopsided_study(edit rng)
    names = pairs.map(pair => ("{pair.trailing_zeros()}", "{63 - pair.leading_zeros()}"))
    match scaled_tally(cells, 1).fit(Model { pairs: names, variation: kind }) {
      :excluded(exclusion) => failed += Int(exclusion.reason == :numerical_failure)
      :fitted(fit) => if fit.estimate.unseen is some(found) and found > 0.0 {
        lists = List.filled_by(cells.size.trailing_zeros(), list => 1 << list)
        right = precise_unseen(cells, lists + pairs, kind.offset)
        expect found.is_near(right, max(0.01 * right, 1e-6))
        settled += 1
      }
    }
  }

  expect failed <= 6
}
