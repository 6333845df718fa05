// The answer without one list that's in doubt.

import random
import unseen { Estimate, Source, UnknownList }
import ./helpers { is_about, shy_paired_counts, tally_of }
import ./studies { random_lists }

// C is short, and shares most of its keys, so the total is far higher without it.
const doubted_counts = [0, 60, 50, 15, 10, 12, 8, 5]

fn total_of(estimate: Estimate) -> Text {
  total = estimate.total() else panic("no estimate")
  high = estimate.total_high() else panic("no upper limit")
  "{total.to_fixed(1)} ({estimate.total_low().to_fixed(1)} to {high.to_fixed(1)})"
}

test "without a list, the total is the others', and the number seen is the whole tally's" {
  tally = tally_of(doubted_counts)
  (before, report) = (copy tally, tally.compare())
  answer = tally.across_models_without("C")
  expect answer.seen == 160 and total_of(answer) == "358.8 (267.6 to 525.0)"
  expect "{answer}" == "198.8 (107.6 to 365.0)"

  expect tally == before and "{tally.compare()}" == "{report}"
  expect total_of(tally.compare().across_models()) == "210.0 (178.4 to 638.4)"
}

test "the answer without a list is for the confidence asked for" {
  answer = tally_of(doubted_counts).across_models_without("C", confidence: 0.8)
  expect total_of(answer) == "358.8 (293.6 to 455.2)"
}

test "an empty list changes no answer without a list, whether it's left out or left in" {
  tally = tally_of(doubted_counts[..] + List.filled(8, 0))
  expect total_of(tally.across_models_without("D")) == "210.0 (178.4 to 638.4)"
  expect tally.across_models_without("D") == tally.compare().across_models()
  expect tally.across_models_without("C") == tally_of(doubted_counts).across_models_without("C")
}

test "without one of four lists, the rivals are those of three" {
  tally = tally_of([0, 240, 200, 80, 60, 20, 16, 7, 20, 6, 5, 2, 120, 40, 33, 13])
  (name, total, missed) = each(
    ("D", "1523.2 (1299.2 to 1918.5)", "661.2 (437.2 to 1056.5)"),
    ("A", "1602.0 (1011.7 to 3671.0)", "740.0 (149.7 to 2809.0)"),
  )

  answer = tally.across_models_without(name)
  expect answer.seen == 862 and total_of(answer) == total and "{answer}" == missed
}

test "without one of five lists, the rivals are those of four, with variation" {
  answer = tally_of(shy_paired_counts()).across_models_without("E")
  expect answer.seen == 666 and total_of(answer) == "1952.2 (1050.0 to 4918.8)"
}

test "if one list or none is left, the population is only at least what was seen" {
  (name, counts) = each(("B", [0, 6, 0, 4][..]), ("A", [0, 6, 0, 4][..]), ("A", [0, 10][..]))
  answer = tally_of(counts).across_models_without(name)
  expect answer.seen == 10 and "{answer}" == "no estimate (at least 0.0, no upper limit)"
}

test "leaving out a name that no list has is refused" {
  expect tally_of(doubted_counts).across_models_without("Dee") fails UnknownList { name: "Dee" }
  expect "{UnknownList { name: "Dee" }}" == "no list is named Dee"
}

test "without a list, a figure below the number seen is raised to it, if the upper limit isn't" {
  (only_on_c, missed, total) = each(
    (0, "60.0 (24.1 to 145.4)", "120.0 (84.1 to 205.4)"),
    (40, "20.0 (0.0 to 105.4)", "120.0 (100.0 to 205.4)"),
    (100, "0.0 (0.0 to 45.4)", "160.0 (160.0 to 205.4)"),
    (145, "0.0 (0.0 to 0.4)", "205.0 (205.0 to 205.4)"),
  )

  answer = tally_of([0, 20, 30, 10, only_on_c, 0, 0, 0]).across_models_without("C")
  expect "{answer}" == missed and total_of(answer) == total
}

test "if the other lists allow fewer than I've seen, there's no estimate and no upper limit" {
  (counts, name, seen) = each(
    ([0, 20, 30, 10, 200, 0, 0, 0], "C", 260),
    ([0, 20, 30, 10, 146, 0, 0, 0], "C", 206),
    ([0, 500, 5, 0, 5, 0, 30, 10], "A", 550),
  )

  answer = tally_of(counts).across_models_without(name)
  expect answer.seen == seen and "{answer}" == "no estimate (at least 0.0, no upper limit)"
}

test "if a rival that allows any count fits the other lists best, there's no upper limit" {
  tally = tally_of([0, 22, 0, 25, 13, 0, 24, 20, 5, 0, 0, 0, 0, 0, 0, 2])
  expect "{tally.across_models_without("D")}" == "0.0 (at least 0.0, no upper limit)"
}

// Any of these may be empty.
fn up_to_eight_lists(edit rng: random.Rng) -> List<Source<Int>> {
  (population, list_count) = (rng.between(1, 80), rng.between(1, 8))
  random_lists(edit rng, population, list_count, least_draws: 0, most_draws: 29)
}

test "the answer without a list is what I'd get by counting the others again" {
  var rng = random.new(each(0..200))
  sources = up_to_eight_lists(edit rng)
  doubted = sources[rng.below(sources.size)].name
  confidence = each(0.5, 0.95)
  tally = unseen.count(sources)
  answer = tally.across_models_without(doubted, confidence)
  others = unseen.count(sources.filter(source => source.name != doubted))
  theirs = others.compare(confidence: confidence).across_models()

  expect answer.seen == tally.seen
  if theirs.total_high() is some(high) and high < F64(tally.seen) {
    expect answer.unseen is none and answer.unseen_low == 0.0 and answer.unseen_high is none
    return
  }

  for (found, total) in [
    (answer.total(), theirs.total()),
    (answer.total_low(), theirs.total_low()),
    (answer.total_high(), theirs.total_high()),
  ] {
    match total {
      some(figure) => expect is_about(found, max(figure, F64(tally.seen)))
      none => expect found is none
    }
  }
}

test "leaving out an empty list, wherever it is, gives exactly the report's answer" {
  var rng = random.new(each(0..100))
  var sources = up_to_eight_lists(edit rng)
  sources.insert(rng.between(0, sources.size), Source { name: "empty", keys: [] })
  tally = unseen.count(sources)
  expect tally.across_models_without("empty") == tally.compare().across_models()
}
