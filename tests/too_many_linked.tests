// One model's pairs may link at most ten lists together.

import unseen { Exclusion, Model, Reason, Source }
import ./helpers { model_of }

test "a model that links too many lists is excluded, and one with a wrong name is refused" {
  tally = unseen.count(List.filled_by(13, list => Source { name: "{list}", keys: [0, list] }))
  model = Model { pairs: tally.pairs() }
  expect tally.fit(model) == :excluded(Exclusion { model, reason: :too_many_linked })
  expect tally.fit(model_of("1X")) fails :unknown_list("X")
}

test "the limit of ten linked lists is for each group, and not for the whole model" {
  tally = unseen.count(List.filled_by(20, list => Source { name: "{list}", keys: [0, list + 1] }))
  pairs = tally.pairs().filter(((a, b)) => a.size == b.size)
  expect pairs.size == 90 and tally.fit(Model { pairs }) is :fitted(_)
}

test "variation doesn't count toward the limit of ten linked lists" {
  tally = unseen.count(List.filled_by(12, list => Source {
    name: "{list}",
    keys: List.filled_by(9, at => (list * list + at * (list + 1)) % 41),
  }))

  chain = List.filled_by(10, list => ("{list}", "{list + 1}"))
  expect tally.fit(Model { pairs: chain[1..], variation: :mild }) is :fitted(_)

  model = Model { pairs: chain, variation: :mild }
  expect tally.fit(model) == :excluded(Exclusion { model, reason: :too_many_linked })
}

test "a model that's excluded for linking too many lists widens nothing" {
  // Each list shares most of its keys with the next, so the chain would fit far better.
  tally = unseen.count(List.filled_by(11, list => Source {
    name: "{list}",
    keys: List.filled_by(45, at => 25 * list + at),
  }))

  chain = Model { pairs: List.filled_by(10, list => ("{list}", "{list + 1}")) }
  report = tally.compare([Model {}, chain])
  expect report.excluded == [Exclusion { model: chain, reason: :too_many_linked }]
  expect report.across_models() == report.best() and report.best().unseen_high is not none
}

expect Reason.too_many_linked.explanation == "its pairs link more than 10 lists together"
