// The default rivals with variation, on studies where some members are harder to find than others.

import unseen { Model, Source }
import ./helpers {
  answers, both_kinds, counts_by_size, is_about, model_of, rivals_without_variation,
  shy_paired_counts, sources_of, tally_of,
}

// Six days of trapping snowshoe hares.
fn hares() -> List<Source<Int>> {
  catches = "A 3, B 6, C 5, D 3, E 4, F 4, AC 1, AD 2, AE 2, AF 1, BD 3, BE 3, BF 1, CF 2, DE 1, "
    + "DF 4, EF 2, ABE 1, ABF 1, ACD 1, ACE 1, BCF 2, BDF 3, BEF 1, CDF 1, CEF 1, DEF 1, ADEF 1, "
    + "BCDF 2, BCEF 1, BDEF 1, BCDEF 1, ABCDEF 2"

  var counts = List.filled(64, 0)
  for entry in catches.split(',') {
    [days, count] = entry.words().list() else panic("two words")
    counts[days.bytes.sum(day => 1 << Int(day - 'A'))] = count.to_int() else panic("a number")
  }

  sources_of(counts)
}

test "six days of trapping hares are best fitted by a pair with mild variation" {
  tally = unseen.count(hares())
  report = tally.compare()
  expect tally.seen == 68 and tally.rivals().size == 21
  expect answers(report, tally.rivals()[17..]) == [
    "mild variation: 26.4 (7.2 to 75.5), AIC 67.4",
    "strong variation: 33.6 (7.7 to 115.4), AIC 68.0",
    "D*F + mild variation: 28.5 (7.8 to 82.5), AIC 65.0",
    "D*F + strong variation: 34.6 (7.9 to 120.7), AIC 65.5",
  ]

  expect report.fits[0].model.name() == "D*F + mild variation"
  expect "{report}".contains(
    "Unseen across models  28.5 (2.9 to 120.7)\nTotal across models   96.5 (70.9 to 188.7)\n"
  )

  expect "{tally.compare(rivals_without_variation(tally)).across_models()}" == "9.3 (1.9 to 19.5)"
}

test "an empty list only adds 2 to the AIC of each default rival, with or without variation" {
  empty = Source<Int> { name: "X", keys: [] }
  alone = unseen.count(hares())
  padded = unseen.count(each([empty][..] + hares(), hares() + [empty]))
  (before, after) = (alone.compare(), padded.compare())
  expect padded.rivals() == alone.rivals() and after.across_models() == before.across_models()
  expect after.fits.size == 21
  for at, fit in after.fits {
    expect fit.model == before.fits[at].model and fit.estimate == before.fits[at].estimate
    expect is_about(fit.aic, before.fits[at].aic + 2.0)
  }
}

test "the model of every pair is left aside in choosing the pairs for variation" {
  tally = tally_of(shy_paired_counts())
  report = tally.compare()
  expect tally.seen == 666 and tally.rivals().size == 16
  expect tally.compare(rivals_without_variation(tally)).fits[0].model.pairs == tally.pairs()
  expect answers(report, tally.rivals()[14..]) == [
    "A*B + mild variation: 1283.5 (849.4 to 1923.7), AIC 16.0",
    "A*B + strong variation: 1738.7 (1059.2 to 2829.4), AIC 16.1",
  ]

  expect "{report.across_models()}" == "1283.5 (849.4 to 2829.4)"
}

test "among four lists, variation gets the first of the best rivals that don't have every pair" {
  tally = tally_of(counts_by_size(4, [0, 400, 80, 30, 20]))
  expect tally.compare(rivals_without_variation(tally)).fits[0].model.pairs == tally.pairs()
  expect tally.rivals()[66..] == both_kinds(model_of("AB AC AD BC BD"))
}

test "variation is only added alone if the best of the other rivals is independence" {
  tally = tally_of(counts_by_size(12, [0, 300, 25, 4, 1]))
  report = tally.compare()
  expect tally.seen == 6625 and tally.rivals().size == 69
  expect answers(report, tally.rivals()[67..]) == [
    "mild variation: 3621.7 (3230.6 to 4050.6), AIC 424.5",
    "strong variation: 4315.3 (3773.3 to 4923.8), AIC 406.1",
  ]

  expect "{report.across_models()}" == "4315.3 (3773.3 to 4923.8)"
}

test "lists that show no sign of variation keep their estimate, with a wider interval" {
  tally = tally_of(counts_by_size(4, [0, 20, 8, 2]))
  report = tally.compare()
  expect tally.seen == 136 and tally.rivals().size == 66 and report.fits[0].model == Model {}
  expect answers(report, [Model {}][..] + tally.rivals()[64..]) == [
    "independent: 61.3 (36.4 to 97.0), AIC 12.7",
    "mild variation: 61.3 (36.4 to 122.0), AIC 14.7",
    "strong variation: 61.3 (36.4 to 136.4), AIC 14.7",
  ]

  expect "{report.across_models()}" == "61.3 (31.2 to 136.4)"
}

test "three lists with keys get no rivals with variation" {
  tally = tally_of(counts_by_size(3, [0, 20, 5, 5]) + List.filled(each(0, 8), 0))
  expect tally.rivals() == unseen.models_from([("A", "B"), ("A", "C"), ("B", "C")])
  expect "{tally.compare().across_models()}" == "54.2 (26.5 to 2314.9)"
}
