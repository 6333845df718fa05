// README.md shows this example and what it prints, so change them together.

import unseen { Source }

test "the first example in README.md prints what it shows" {
  tally = unseen.count([
    Source { name: "Ann", keys: [1, 2, 3, 4, 5, 6, 7, 8] },
    Source { name: "Bo", keys: [1, 2, 3, 4, 5, 9, 10] },
    Source { name: "Cy", keys: [1, 3, 6, 9, 11, 12, 13] },
  ])

  expect "{tally.compare()}" == """
    Seen                  13
    Unseen                4.5 (0.1 to 25.4)
    Total                 17.5 (13.1 to 38.4)
    Best model            Ann*Bo
                          Ann and Bo share 1.56 times what chance would give
    Unseen across models  4.5 (0.0 to 371.6)
    Total across models   17.5 (13.0 to 384.6)

    Model                    Unseen (95% interval)   AIC  Support
    Ann*Bo                   4.5 (0.1 to 25.4)      10.1     1.00  plausible
    independent              2.0 (0.0 to 9.2)       10.4     0.86  plausible
    Ann*Cy                   1.0 (0.0 to 8.0)       11.6     0.48  plausible
    Ann*Bo + Ann*Cy          3.0 (0.0 to 87.6)      12.0     0.39  plausible
    Ann*Bo + Bo*Cy           6.0 (0.0 to 149.0)     12.1     0.38  plausible
    Bo*Cy                    1.7 (0.0 to 10.2)      12.3     0.33  plausible
    Ann*Cy + Bo*Cy           0.7 (0.0 to 8.2)       13.2     0.21  plausible
    Ann*Bo + Ann*Cy + Bo*Cy  4.0 (0.0 to 371.6)     14.0     0.15  plausible
    """
}
