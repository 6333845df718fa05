import ./tests/helpers { outdone_counts }

// No tally is known to give both lines, so this report is put together by hand.
test "the line about too many lists follows the one about a model that fits better" {
  report = scaled_tally(outdone_counts, 1).compare()
  lost = Exclusion { model: Model { variation: :mild }, reason: :too_many_lists }
  both = Report { ..report, excluded: report.excluded + [lost] }
  expect "{both}".lines()[7..10] == [
    "Total across models   106.0 (at least 106.0, no upper limit)",
    "                      because 0*1 + 0*2 + 1*2 fits better (AIC 14.0), and allows any count",
    "                      because variation can't be fitted to more than 60 lists with keys",
  ]
}
