// Three reviewers each found some of a document's defects, which are keyed by line number. Ann and
// Bo used the same checklist, so they tend to find the same ones. How many defects remain?

import unseen { Source }

fn main() {
  tally = unseen.count([
    Source {
      name: "Ann",
      keys: [3, 8, 14, 21, 27, 33, 40, 46, 52, 59, 65, 71, 78, 84, 90, 97, 103, 110],
    },
    Source { name: "Bo", keys: [3, 8, 14, 21, 27, 33, 40, 46, 52, 59, 65, 71, 78, 116, 122, 129] },
    Source {
      name: "Cy",
      keys: [3, 14, 27, 40, 52, 84, 97, 116, 135, 141, 148, 154, 160, 167, 173],
    },
  ])

  report = tally.compare()
  Console.print("{report}")

  // Before you act on a number, see what the other plausible models allow.
  match report.across_models().unseen_high {
    some(high) => Console.print("\nThese reviews can't rule out {high.floor()} more defects.")
    none => Console.print("\nThese reviews can't put a limit on the defects that remain.")
  }
}
