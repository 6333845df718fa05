import system { FakeLog, FakeStdout }

// The best estimate can be checked by hand. Cy found 8 of the 21 defects that Ann or Bo found, and
// 7 others, so Cy missed about 7 * 13 / 8 = 11.4 of the rest.
test "the demo prints its report" {
  var stdout = FakeStdout.new()
  code = with Console = edit stdout, Log = FakeLog.new() { main() }
  expect code == 0
  expect stdout.out.utf8_lossy().trim_end() == """
    Seen                  28
    Unseen                11.4 (2.2 to 37.5)
    Total                 39.4 (30.2 to 65.5)
    Best model            Ann*Bo
                          Ann and Bo share 1.78 times what chance would give
    Unseen across models  11.4 (0.1 to 522.8)
    Total across models   39.4 (28.1 to 550.8)

    Model                    Unseen (95% interval)   AIC  Support
    Ann*Bo                   11.4 (2.2 to 37.5)     10.0     1.00  plausible
    Ann*Bo + Ann*Cy          14.0 (0.6 to 321.3)    12.0     0.37  plausible
    Ann*Bo + Bo*Cy           10.5 (0.7 to 89.3)     12.0     0.37  plausible
    Ann*Bo + Ann*Cy + Bo*Cy  13.1 (0.1 to 522.8)    14.0     0.14  plausible
    Ann*Cy + Bo*Cy           0.7 (0.0 to 5.4)       17.8     0.02
    independent              3.5 (0.2 to 10.9)      18.4     0.01
    Ann*Cy                   1.7 (0.0 to 8.4)       18.6     0.01
    Bo*Cy                    2.0 (0.0 to 8.6)       18.7     0.01

    These reviews can't rule out 522 more defects.
    """
}
