// Variation can be fitted to at most 60 lists with keys. Beyond that it's excluded, and the answer
// across models has no upper limit.

import unseen { Exclusion, Model, Reason, Source, Variation }
import ./helpers { both_kinds, rivals_without_variation, varied }

test "variation is for at most sixty lists with keys, however many are empty" {
  with_keys = each(60, 61)
  tally = unseen.count(List.filled_by(70, list => Source<Int> {
    name: "{list}",
    keys: if list < with_keys { [list, list + 1, list + 100] } else { [] },
  }))

  model = varied("", each(Variation.all))
  match tally.fit(model) {
    :fitted(fit) => expect with_keys == 60 and fit.estimate.unseen is not none
    :excluded(exclusion) => expect with_keys == 61 and exclusion.reason == :too_many_lists
  }
}

expect Reason.too_many_lists.explanation
  == "variation can't be fitted to more than 60 lists with keys"

// Each list has five keys of its own, and one for each other list. The first two share `extra`
// more.
fn many_lists(list_count: Size, extra: Size = 0) -> List<Source<(Int, Int)>> {
  List.filled_by(list_count, list => Source {
    name: "{list}",
    keys: List.filled_by(5, at => (list, -1 - at))
      + List
        .filled_by(list_count, other => (min(list, other), max(list, other)))
        .filter(((a, b)) => a != b)
      + List.filled_by(if list < 2 { extra } else { 0 }, at => (-1, at)),
  })
}

test "sixty lists get both kinds of variation, and an upper limit" {
  set_time_limit(120s)
  report = unseen.count(many_lists(60)).compare()
  expect report.seen == 300 + 1770 and "{report.across_models()}" == "654.4 (578.9 to 735.3)"
  expect both_kinds(Model {}).all(model => report.fits.any(fit => fit.model == model))
}

test "sixty-one lists exclude variation, and lose only the upper limit across models" {
  set_time_limit(120s)
  tally = unseen.count(many_lists(61, extra: each(0, 40)))
  (report, others) = (tally.compare(), tally.compare(rivals_without_variation(tally)))
  expect tally.rivals() == rivals_without_variation(tally) + both_kinds(Model {})
  expect report.excluded
    == both_kinds(Model {}).map(model => Exclusion { model, reason: :too_many_lists })
  expect report.fits == others.fits and report.best() == others.best()

  (across, without) = (report.across_models(), others.across_models())
  expect across.unseen == without.unseen and across.unseen_low == without.unseen_low
  expect across.unseen_high is none and without.unseen_high is not none
}

test "the report says why sixty-one lists have no upper limit" {
  set_time_limit(120s)
  report = unseen.count(many_lists(61)).compare()
  expect report.seen == 2135 and "{report.best()}" == "672.7 (596.6 to 754.7)"
  expect "{report}".lines()[4..8] == [
    "Unseen across models  672.7 (at least 596.3, no upper limit)",
    "Total across models   2807.7 (at least 2731.3, no upper limit)",
    "                      because variation can't be fitted to more than 60 lists with keys",
    "",
  ]
}

test "sixty-one lists have no upper limit beside an empty one, whether it's left in or left out" {
  set_time_limit(120s)
  tally = unseen.count(many_lists(61) + [Source { name: "empty", keys: [] }])
  answer = if each(true, false) {
    tally.compare().across_models()
  } else {
    tally.across_models_without("empty")
  }

  expect "{answer}" == "672.7 (at least 596.3, no upper limit)"
}

test "leaving out one of sixty-one lists gives an upper limit again" {
  set_time_limit(120s)
  answer = unseen.count(many_lists(61)).across_models_without("60")
  expect answer.seen == 2135 and "{answer}" == "699.9 (620.4 to 785.1)"
}

test "on sixty-one lists, my own models only lose the upper limit if one of them has variation" {
  tally = unseen.count(many_lists(61))
  alone = tally.compare([Model {}])
  expect "{alone.across_models()}" == "672.7 (596.6 to 754.7)"
  expect not "{alone}".contains("variation")
  expect "{tally.compare([Model {}, Model { variation: :mild }]).across_models()}"
    == "672.7 (at least 596.6, no upper limit)"
}

test "if my only model is excluded for too many lists, the report has no lines across models" {
  expect "{unseen.count(many_lists(61)).compare([Model { variation: :mild }])}" == """
    Seen    2135
    Unseen  no estimate (at least 0.0, no upper limit)
    Total   no estimate (at least 2135.0, no upper limit)

    Excluded mild variation: variation can't be fitted to more than 60 lists with keys
    """
}
