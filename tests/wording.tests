import unseen { Reason }
import ./helpers { tally_of }

test "a report says when there's no upper limit, and names what it excluded" {
  expect "{tally_of([0, 5, 4, 0]).compare(confidence: 0.9)}" == """
    Seen                  9
    Unseen                no estimate (at least 10.5, no upper limit)
    Total                 no estimate (at least 19.5, no upper limit)
    Best model            independent
    Unseen across models  no estimate (at least 10.5, no upper limit)

    Model        Unseen (90% interval)                        AIC  Support
    independent  no estimate (at least 10.5, no upper limit)  6.0     1.00  plausible

    Excluded A*B: the overlaps fit any unseen count equally well
    """
}

test "a report with no model left has no table" {
  expect "{tally_of([0, 5]).compare()}" == """
    Seen    5
    Unseen  no estimate (at least 0.0, no upper limit)
    Total   no estimate (at least 5.0, no upper limit)

    Excluded independent: the overlaps fit any unseen count equally well
    """
}

expect Reason.too_many_linked.explanation == "its pairs link more than 10 lists together"
