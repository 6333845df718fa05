// The printed report, and the messages of failures.

import unicode
import unseen { Model, Reason, Report, Source }
import ./helpers { letters, model_of, outdone_counts, sources_of, tally_of }

test "a report says when there's no upper limit, and names what it excluded" {
  expect "{tally_of([0, 5, 4, 0]).compare(confidence: 0.9)}" == """
    Seen                  9
    Unseen                no estimate (at least 2.7, no upper limit)
    Total                 no estimate (at least 11.7, no upper limit)
    Best model            independent
    Unseen across models  no estimate (at least 2.7, no upper limit)
    Total across models   no estimate (at least 11.7, no upper limit)

    Model        Unseen (90% interval)                       AIC  Support
    independent  no estimate (at least 2.7, no upper limit)  6.0     1.00  plausible

    Excluded A*B: the overlaps fit any unseen count equally well
    """
}

test "a report with no model left has no table" {
  expect "{tally_of([0, 5]).compare()}" == """
    Seen    5
    Unseen  no estimate (at least 0.0, no upper limit)
    Total   no estimate (at least 5.0, no upper limit)

    Excluded independent: the overlaps fit any unseen count equally well
    """
}

test "the line that explains a missing upper limit follows both rows across models" {
  expect "{tally_of(outdone_counts).compare()}".lines()[6..9] == [
    "Unseen across models  0.0 (at least 0.0, no upper limit)",
    "Total across models   106.0 (at least 106.0, no upper limit)",
    "                      because A*B + A*C + B*C fits better (AIC 14.0), and allows any count",
  ]
}

test "each excluded model is named on a line of its own, with its own reason" {
  names = letters + ["K"]
  tally = unseen.count(names.map(name => Source { name, keys: if name == "A" { [1] } else { [] } }))
  chain = model_of("AB BC CD DE EF FG GH HI IJ JK")
  expect "{tally.compare([model_of("BA"), chain, Model {}])}".lines().last_items(3) == [
    "Excluded B*A: the overlaps fit any unseen count equally well",
    "Excluded {chain.name()}: its pairs link more than 10 lists together",
    "Excluded independent: the overlaps fit any unseen count equally well",
  ]
}

expect Reason.numerical_failure.explanation == "the arithmetic couldn't reach an answer"

test "the table has a row for every fit, and marks just the plausible ones" {
  report = tally_of([0, 9, 8, 5, 7, 3, 4, 2, 9, 1, 6, 2, 3, 4, 1, 2]).compare()
  text = "{report}"
  expect report.fits.size == 66
  expect report.fits.any(fit => 0.1 < report.support(fit) < 0.125)
  for at, row in text.lines().last_items(66) {
    fit = report.fits[at]
    expect row.starts_with("{fit.model.name()}  ") and row.contains("{fit.estimate}")
    expect row.ends_with("plausible") == report.is_plausible(fit)
  }
}

test "the summary has each of the best model's pairs that has a ratio" {
  // D is empty. Of 100 keys, chance would have A share 25 with B, and 25 with C.
  tally = tally_of([0, 20, 20, 5, 5, 20, 20, 5, 0, 0, 0, 0, 0, 0, 0, 0])
  text = "{tally.compare([model_of("AD AB AC")])}"
  expect text.lines().filter(line => line.contains("share")).map(line => line.trim()) == [
    "A and B share 0.40 times what chance would give",
    "A and C share 1.00 times what chance would give",
  ]
}

test "the confidence is printed as it was given" {
  (confidence, percent) = each((0.999, "99.9"), (0.57, "57"))
  expect "{tally_of([0, 40, 20, 20]).compare(confidence: confidence)}".contains(
    "({percent}% interval)"
  )
}

fn ann_and(name: Str) -> Report {
  unseen.count([
    Source { name: "Ann", keys: [1, 2, 3, 4, 5, 6] },
    Source { name, keys: [1, 2, 3, 7] },
  ]).compare()
}

test "a carriage return in a name is replaced in the report, but not in what I read back" {
  report = ann_and("Bo\r")
  expect "{report}".ends_with(
    "\nExcluded Ann*Bo\u{fffd}: the overlaps fit any unseen count equally well"
  )

  expect report.excluded[0].model.pairs == [("Ann", "Bo\r")]
  expect report.excluded[0].model.name() == "Ann*Bo\r"
}

test "a failure's message has a name just as I gave it" {
  tally = tally_of([0, 20, 30, 10])
  without = "{tally.across_models_without("Bo\r")}" catch e { "{e}" }
  expect without == "no list is named Bo\r"

  compared = "{tally.compare([Model { pairs: [("A", "Bo\r")] }])}" catch e { "{e}" }
  expect compared == "a model refers to Bo\r, but no list has that name"
}

test "a list's name can't add a false line to the report" {
  text = "{ann_and("Bo\nTotal across models   7.0 (7.0 to 7.0)\n")}"
  expect text.lines().size == "{ann_and("Bo")}".lines().size
  expect text.lines().count(line => line.starts_with("Total across models")) == 1
}

// Between them, these reports have a name in every kind of line.
fn reports_naming(name: Str) -> List<Text> {
  [outdone_counts, [0, 9, 0, 0, 0, 0, 0, 0]].map(counts => {
    var sources = sources_of(counts)
    for edit source in sources { source.name += name }
    tally = unseen.count(sources)
    "{tally.compare(unseen.models_from(tally.pairs()))}"
  })
}

// A name may only change the spaces that line up the columns, and the places where it's shown.
fn expect_harmless(name: Str) {
  shown = unicode.format_table([["<{name}>"]], []).trim_end()
  for at, text in reports_naming("<{name}>") {
    plain = reports_naming("<>")[at].replace("<>", shown)
    expect text.replace(" ", "") == plain.replace(" ", "")
    expect text.lines().size == reports_naming("<>")[at].lines().size
    expect text.char_list().all(c => c == '\n' or not c.is_unsafe_to_print())
  }
}

test "every line shows any name as the tables do" (name: Text) { expect_harmless(name) }

test "no character that's unsafe to print gets from a name into the report" {
  for code in 0..0x2100 {
    if Char.of(u32(code)) is some(c) and c.is_unsafe_to_print() { expect_harmless("a{c}b{c}") }
  }
}
