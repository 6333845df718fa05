// The default rivals with variation, on studies where some members are harder to find than others.

import unseen { Exclusion, Model, Report, Source }
import ./helpers {
  both_kinds, counts_by_size, is_about, model_of, rivals_without_variation, shy_paired_counts,
  sources_of, tally_of,
}

// Says what the report gives for each of the models.
fn answers(report: Report, models: [Model]) -> List<Text> {
  models.map(model => {
    fit = report.fits.first_where(fit => fit.model == model) else panic("it was excluded")
    "{model.name()}: {fit.estimate}, AIC {fit.aic.to_fixed(1)}"
  })
}

// Six days of trapping snowshoe hares.
fn hares() -> List<Source<Int>> {
  catches = "A 3, B 6, C 5, D 3, E 4, F 4, AC 1, AD 2, AE 2, AF 1, BD 3, BE 3, BF 1, CF 2, DE 1, "
    + "DF 4, EF 2, ABE 1, ABF 1, ACD 1, ACE 1, BCF 2, BDF 3, BEF 1, CDF 1, CEF 1, DEF 1, ADEF 1, "
    + "BCDF 2, BCEF 1, BDEF 1, BCDEF 1, ABCDEF 2"

  var counts = List.filled(64, 0)
  for entry in catches.split(',') {
    [days, count] = entry.words().list() else panic("two words")
    counts[days.bytes.sum(day => 1 << Int(day - 'A'))] = count.to_int() else panic("a number")
  }

  sources_of(counts)
}

test "the hares are best fitted by a pair with mild variation" {
  tally = unseen.count(hares())
  report = tally.compare()
  expect tally.seen == 68 and tally.rivals().size == 21
  expect answers(report, tally.rivals()[17..]) == [
    "mild variation: 26.4 (7.2 to 75.5), AIC 67.4",
    "strong variation: 33.6 (7.7 to 115.4), AIC 68.0",
    "D*F + mild variation: 28.5 (7.8 to 82.5), AIC 65.0",
    "D*F + strong variation: 34.6 (7.9 to 120.7), AIC 65.5",
  ]

  expect report.fits[0].model.name() == "D*F + mild variation"
  expect "{report}".contains(
    "Unseen across models  28.5 (2.9 to 120.7)\nTotal across models   96.5 (70.9 to 188.7)\n"
  )

  expect "{tally.compare(rivals_without_variation(tally)).across_models()}" == "9.3 (1.9 to 19.5)"
}

test "an empty list only adds 2 to each of the hares' AICs" {
  empty = Source<Int> { name: "X", keys: [] }
  alone = unseen.count(hares())
  padded = unseen.count(each([empty][..] + hares(), hares() + [empty]))
  (before, after) = (alone.compare(), padded.compare())
  expect padded.rivals() == alone.rivals() and after.across_models() == before.across_models()
  expect after.fits.size == 21
  for at, fit in after.fits {
    expect fit.model == before.fits[at].model and fit.estimate == before.fits[at].estimate
    expect is_about(fit.aic, before.fits[at].aic + 2.0)
  }
}

test "the model of every pair is left aside in choosing the pairs for variation" {
  tally = tally_of(shy_paired_counts())
  report = tally.compare()
  expect tally.seen == 666 and tally.rivals().size == 16
  expect tally.compare(rivals_without_variation(tally)).fits[0].model.pairs == tally.pairs()
  expect answers(report, tally.rivals()[14..]) == [
    "A*B + mild variation: 1283.5 (849.4 to 1923.7), AIC 16.0",
    "A*B + strong variation: 1738.7 (1059.2 to 2829.4), AIC 16.1",
  ]

  expect "{report.across_models()}" == "1283.5 (849.4 to 2829.4)"
}

test "it's left aside among four lists too, where a tie goes to the first rival" {
  tally = tally_of(counts_by_size(4, [0, 400, 80, 30, 20]))
  expect tally.compare(rivals_without_variation(tally)).fits[0].model.pairs == tally.pairs()
  expect tally.rivals()[66..] == both_kinds(model_of("AB AC AD BC BD"))
}

test "variation is only added alone if the best of the other rivals is independence" {
  tally = tally_of(counts_by_size(12, [0, 300, 25, 4, 1]))
  report = tally.compare()
  expect tally.seen == 6625 and tally.rivals().size == 69
  expect answers(report, tally.rivals()[67..]) == [
    "mild variation: 3621.7 (3230.6 to 4050.6), AIC 424.5",
    "strong variation: 4315.3 (3773.3 to 4923.8), AIC 406.1",
  ]

  expect "{report.across_models()}" == "4315.3 (3773.3 to 4923.8)"
}

test "lists that show no sign of variation keep their estimate, with a wider interval" {
  tally = tally_of(counts_by_size(4, [0, 20, 8, 2]))
  report = tally.compare()
  expect tally.seen == 136 and tally.rivals().size == 66 and report.fits[0].model == Model {}
  expect answers(report, [Model {}][..] + tally.rivals()[64..]) == [
    "independent: 61.3 (36.4 to 97.0), AIC 12.7",
    "mild variation: 61.3 (36.4 to 122.0), AIC 14.7",
    "strong variation: 61.3 (36.4 to 136.4), AIC 14.7",
  ]

  expect "{report.across_models()}" == "61.3 (31.2 to 136.4)"
}

test "three lists with keys get no rivals with variation" {
  tally = tally_of(counts_by_size(3, [0, 20, 5, 5]) + List.filled(each(0, 8), 0))
  expect tally.rivals() == unseen.models_from([("A", "B"), ("A", "C"), ("B", "C")])
  expect "{tally.compare().across_models()}" == "54.2 (26.5 to 2314.9)"
}

test "four lists with no overlap get both kinds, and no upper limit" {
  tally = tally_of(counts_by_size(4, [0, 10]))
  expect tally.rivals().size == 66
  expect "{tally.compare().across_models()}" == "no estimate (at least 89.1, no upper limit)"
  expect answers(tally.compare(), [Model {}][..] + tally.rivals()[64..]) == [
    "independent: no estimate (at least 139.8, no upper limit), AIC 10.0",
    "mild variation: no estimate (at least 139.8, no upper limit), AIC 12.0",
    "strong variation: no estimate (at least 139.8, no upper limit), AIC 12.0",
  ]
}

// Each list has five keys of its own, and one for each other list. The first two share `extra`
// more.
fn many_lists(list_count: Size, extra: Size = 0) -> List<Source<(Int, Int)>> {
  List.filled_by(list_count, list => Source {
    name: "{list}",
    keys: List.filled_by(5, at => (list, -1 - at))
      + List
        .filled_by(list_count, other => (min(list, other), max(list, other)))
        .filter(((a, b)) => a != b)
      + List.filled_by(if list < 2 { extra } else { 0 }, at => (-1, at)),
  })
}

test "sixty lists get both kinds" {
  set_time_limit(120s)
  report = unseen.count(many_lists(60)).compare()
  expect report.seen == 300 + 1770 and "{report.across_models()}" == "654.4 (578.9 to 735.3)"
  expect both_kinds(Model {}).all(model => report.fits.any(fit => fit.model == model))
}

test "with more lists, both kinds are excluded, and only the upper limit across models is lost" {
  set_time_limit(120s)
  tally = unseen.count(many_lists(61, extra: each(0, 40)))
  (report, others) = (tally.compare(), tally.compare(rivals_without_variation(tally)))
  expect tally.rivals() == rivals_without_variation(tally) + both_kinds(Model {})
  expect report.excluded
    == both_kinds(Model {}).map(model => Exclusion { model, reason: :too_many_lists })
  expect report.fits == others.fits and report.best() == others.best()

  (across, without) = (report.across_models(), others.across_models())
  expect across.unseen == without.unseen and across.unseen_low == without.unseen_low
  expect across.unseen_high is none and without.unseen_high is not none
}

test "the report says why sixty-one lists have no upper limit" {
  set_time_limit(120s)
  report = unseen.count(many_lists(61)).compare()
  expect report.seen == 2135 and "{report.best()}" == "672.7 (596.6 to 754.7)"
  expect "{report}".lines()[4..8] == [
    "Unseen across models  672.7 (at least 596.3, no upper limit)",
    "Total across models   2807.7 (at least 2731.3, no upper limit)",
    "                      because variation can't be fitted to more than 60 lists with keys",
    "",
  ]
}

test "an empty list doesn't bring that limit back, whether it's left in or left out" {
  set_time_limit(120s)
  tally = unseen.count(many_lists(61) + [Source { name: "empty", keys: [] }])
  answer = if each(true, false) {
    tally.compare().across_models()
  } else {
    tally.across_models_without("empty")
  }

  expect "{answer}" == "672.7 (at least 596.3, no upper limit)"
}

test "my own models only lose the upper limit if one of them has variation" {
  tally = unseen.count(many_lists(61))
  alone = tally.compare([Model {}])
  expect "{alone.across_models()}" == "672.7 (596.6 to 754.7)"
  expect not "{alone}".contains("variation")
  expect "{tally.compare([Model {}, Model { variation: :mild }]).across_models()}"
    == "672.7 (at least 596.6, no upper limit)"
}

test "if my only model is excluded for too many lists, the report has no lines across models" {
  expect "{unseen.count(many_lists(61)).compare([Model { variation: :mild }])}" == """
    Seen    2135
    Unseen  no estimate (at least 0.0, no upper limit)
    Total   no estimate (at least 2135.0, no upper limit)

    Excluded mild variation: variation can't be fitted to more than 60 lists with keys
    """
}

test "leaving out one of sixty-one lists gives an upper limit again" {
  set_time_limit(120s)
  answer = unseen.count(many_lists(61)).across_models_without("60")
  expect answer.seen == 2135 and "{answer}" == "699.9 (620.4 to 785.1)"
}
