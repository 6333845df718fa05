import random
import ./fitting/patterns { counts_of, entries_of }
import ./tests/helpers { flat_counts, outdone_counts }
import ./tests/precise { precise_unseen }

test "a pair counts once, however it's written" {
  model = Model { pairs: [("C", "A"), ("A", "B"), ("A", "C")] }
  expect model.links(["A", "B", "C"]) == [(0, 2), (0, 1)]
}

test "a pair has to name two different lists" {
  expect Model { pairs: [("A", "X")] }.links(["A", "B"]) fails :unknown_list("X")
  expect Model { pairs: [("X", "A")] }.links(["A", "B"]) fails :unknown_list("X")
  expect Model { pairs: [("B", "B")] }.links(["A", "B"]) fails :same_list("B")
  expect "{BadPair.unknown_list("X")}" == "a model refers to X, but no list has that name"
  expect "{BadPair.same_list("B")}" == "a model pairs B with itself"
}

type SmallKey = Int where 0 <= it < 12

test "a tally without one list is that of the others, counted alone" (lists: [List<SmallKey>; 4]) {
  sources = List.filled_by(each(1..=4), list => Source { name: "{list}", keys: lists[list] })
  for doubted in 0..sources.size {
    expect count(sources).without(doubted) == count(sources[..doubted] + sources[doubted + 1..])
  }
}

// No model of pairs is known to overflow, so this group also has a term for every three lists.
test "an overflow in the simplex method is a numerical failure, and doesn't blame the overlaps" {
  cells = List.filled_by(1024, cell => cell)
  terms = cells.filter(cell => 1 <= cell.count_ones() <= 3)
  var rng = random.new(1)
  keys = rng.sample(cells[1..], terms.size)
  tally = count(List.filled_by(10, list => Source {
    name: "{list}",
    keys: keys.filter(key => grouping.includes(key, 1 << list)),
  }))

  groups = [grouping.Group { counts: cells.map(cell => Int(keys.has(cell))), terms }]
  expect identify.freedom(groups, tally.seen) fails identify.Overflow {}
  expect tally.solve_groups(groups, 3.84) fails :numerical_failure
}

// No tally is known to give both lines, so this report is put together by hand.
test "the line about too many lists follows the one about a model that fits better" {
  report = scaled_tally(outdone_counts, 1).compare()
  lost = Exclusion { model: Model { variation: :mild }, reason: :too_many_lists }
  both = Report { ..report, excluded: report.excluded + [lost] }
  expect "{both}".lines()[7..10] == [
    "Total across models   106.0 (at least 106.0, no upper limit)",
    "                      because 0*1 + 0*2 + 1*2 fits better (AIC 14.0), and allows any count",
    "                      because variation can't be fitted to more than 60 lists with keys",
  ]
}

// `cells` is indexed by the mask of the lists that a key is on, and counts in units of `scale`.
fn scaled_tally(cells: [Int], scale: Int) -> Tally {
  names = List.filled_by(cells.size.trailing_zeros(), list => "{list}")
  counts = counts_of(names.size, entries_of(cells.map(count => count * scale)))
  Tally { names, sizes: grouping.list_sizes(names.size, counts), counts, seen: cells.sum() * scale }
}

test "screening never rules out a deviance that a link really reaches, whatever's linked already" {
  var rng = random.new(each(0..300))
  (list_count, density, most) = (rng.between(3, 6), rng.float(), 10.pow(rng.between(1, 6)))
  tally = scaled_tally(
    List.filled_by(1 << list_count, cell => {
      if cell > 0 and rng.chance(density) { rng.between(1, 1 + rng.below(2) * most) } else { 0 }
    }),
    1,
  )

  pairs = pairs_of(List.filled_by(list_count, list => list))
  links = rng.sample(pairs, rng.below(list_count))
  current = tally.trial(links, 6.0) catch _ { return }
  var curve = profile.Curve(current.groups, tally.counts.values())
  group_of = grouping.labels(list_count, links)
  margin = tie_margin(tally.seen)
  joining = pairs.filter(((a, b)) => group_of[a] != group_of[b])
  for Candidate { link, overlap } in tally.candidates(joining) {
    reached = (tally.trial(links + [link], 6.0) catch _ { continue }).solution.deviance + margin
    if reached < current.solution.deviance {
      expect tally.could_reach(reached, current.solution, edit curve, overlap)
    }
  }
}

// Scaling a table scales its deviances, so it keeps its ties. They're read from the small table,
// where they're easy to tell from real differences.
test "at any size, fits that tie are in the order given, and the rest are in order of AIC" {
  var rng = random.new(each(0..60))
  density = rng.float()
  cells = List.filled_by(1 << rng.between(3, 4), cell => {
    if cell > 0 and rng.chance(density) { rng.between(1, 9) } else { 0 }
  })

  small = scaled_tally(cells, 1)
  var models = small.rivals()
  rng.shuffle(edit models)
  small_aics = Map.of(small.compare().fits, fit => (fit.model, fit.aic))
  fits = scaled_tally(cells, each(1, 1000, 1_000_000)).compare(models).fits
  for at, later in fits {
    for earlier in fits[..at] {
      if small_aics[earlier.model].is_near(small_aics[later.model], 1e-8) {
        expect models.find_where(model => model == earlier.model or model == later.model)
          == models.find(earlier.model)
      } else {
        expect earlier.aic < later.aic
      }
    }
  }
}

// Each of `pairs` is the mask of two lists. Returns none unless the overlaps limit the unseen count
// on both sides, as the plain version needs.
fn limited_estimate(cells: [Int], pairs: [Int]) -> Estimate? {
  tally = scaled_tally(cells, 1)
  links = pairs.map(pair => (Int(pair.trailing_zeros()), Int(63 - pair.leading_zeros())))
  groups = grouping.split(tally.sizes, links, tally.counts) else panic("a small model")
  freedom = identify.freedom(groups, tally.seen)
  if freedom.can_grow or freedom.can_vanish { return none }

  :fitted(fit) = tally.fit(Model { pairs: links.map(((a, b)) => ("{a}", "{b}")) }) else {
    panic("an identified model was excluded")
  }

  fit.estimate
}

fn expect_right(estimate: Estimate?, cells: [Int], pairs: [Int]) {
  right =
    precise_unseen(cells, List.filled_by(cells.size.trailing_zeros(), list => 1 << list) + pairs)
  expect estimate?.unseen is some(found) and found.is_near(right, max(0.01 * right, 1e-6))
}

fn pair_masks(list_count: Size) -> List<Int> {
  List.filled_by(1 << list_count, mask => mask).filter(mask => mask.count_ones() == 2)
}

// Returns a table's cells, and the masks of most of its pairs.
fn lopsided_study(edit rng: random.Rng) -> (List<Int>, List<Int>) {
  list_count = rng.between(4, 5)
  many = 10.pow(rng.between(3, 8))
  (empty, full) = (0.5 * rng.float(), 0.2 + 0.4 * rng.float())
  cells = List.filled_by(1 << list_count, cell => {
    if cell == 0 or rng.chance(empty) {
      0
    } else if rng.chance(full) {
      rng.between(many, 2 * many)
    } else {
      1
    }
  })

  (cells, pair_masks(list_count).filter(_ => rng.chance(0.95)))
}

// Only about one such table in a hundred has an almost flat likelihood. So half of the runs keep
// drawing until the estimate is over 0.01, and its upper limit is a million times as much.
test "however lopsided the table, an estimate is within 1% of the right answer" {
  var rng = random.new(each(0..40))
  wants_flat = each(true, false)
  loop {
    (cells, pairs) = lopsided_study(edit rng)
    estimate = limited_estimate(cells, pairs) else continue
    count = estimate.unseen else panic("it's limited")
    high = estimate.unseen_high else panic("it's limited")
    if wants_flat and not 1e4 < 1e6 * count < high { continue }
    expect_right(estimate, cells, pairs)
    return
  }
}

test "a flat model's estimate is still right beside a list that it doesn't link" {
  flat = flat_counts(each(1000, 400_000, 100_000_000))

  // The fifth list is empty, or it has one key: a new one, or one from this cell of the others.
  key = each(-1, 0, 1, 6, 15)
  var cells = flat + List.filled_by(16, cell => Int(cell == key))
  if key > 0 { cells[key] -= 1 }
  expect_right(limited_estimate(cells, pair_masks(4)), cells, pair_masks(4))
}

test "with variation, a lopsided table's estimate is within 1% too, or is said to have failed" {
  set_time_limit(120s)
  kind = each(Variation.all)
  var rng = random.stream(Int(kind), 0), settled = 0, failed = 0
  while settled < 60 {
    (cells, pairs) = lopsided_study(edit rng)
    names = pairs.map(pair => ("{pair.trailing_zeros()}", "{63 - pair.leading_zeros()}"))
    match scaled_tally(cells, 1).fit(Model { pairs: names, variation: kind }) {
      :excluded(exclusion) => failed += Int(exclusion.reason == :numerical_failure)
      :fitted(fit) => if fit.estimate.unseen is some(found) and found > 0.0 {
        lists = List.filled_by(cells.size.trailing_zeros(), list => 1 << list)
        right = precise_unseen(cells, lists + pairs, kind.offset)
        expect found.is_near(right, max(0.01 * right, 1e-6))
        settled += 1
      }
    }
  }

  expect failed <= 6
}
