// Every list has the same five keys, and 25 of its own, so every pair of lists seems to attract.

import unseen { Source }

fn study(list_count: Size, best: Str, limit: Duration) {
  tally = unseen.count(List.filled_by(list_count, list => Source {
    name: "{list}",
    keys: List.filled_by(30, at => if at < 5 { at } else { 30 * list + at }),
  }))

  start = Clock.monotonic()
  report = tally.compare()
  time = Clock.monotonic() - start
  name = report.fits[0].model.name()
  Console.print("{list_count} lists in {time}: {name}, {report.best()}")

  if not "{name}, {report.best()}".starts_with(best) { panic("the best should be {best}") }
  if time > limit { panic("that should take under {limit}") }
}

fn main() {
  star = List.filled_by(9, at => "0*{at + 1}").join(" + ")
  study(120, "{star} + 10*11, 7252.8 (6527.9 to 8064.5)", 20s)

  // The promise is about 5 seconds. This allows for the other scripts, which run at the same time.
  study(60, "mild variation, no estimate (", 10s)
}
