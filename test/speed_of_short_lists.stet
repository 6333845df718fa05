// The default rivals for many lists of 30 keys should take seconds, however the lists overlap.

import random
import unseen { Report, Source }
import ./support/truth { holds_truth }

// The promise is about 5 seconds. This allows for the other scripts, which run at the same time.
const limit_for_sixty_lists = 10s

fn compare_within(limit: Duration, lists: [Source<Int>]) -> Report {
  start = Clock.monotonic()
  report = unseen.count(lists).compare()
  time = Clock.monotonic() - start
  Console.print(
    "{lists.size} lists, {report.seen} seen, {report.fits.size} models in {time}: "
      + "{report.across_models()}"
  )

  if time > limit { panic("that should take under {limit}") }
  report
}

// Sixty lists are the most that get variation. Each of the first `copies` days after the first one
// repeats half of the day before it.
fn check_sixty_days(population: Int, spread: F64, copies: Int) {
  var rng = random.new(1)
  weights = List.filled_by(population, _ => (spread * rng.normal()).exp())
  var days = List<Source<Int>>()
  for day in 0..60 {
    var keys = if 1 <= day <= copies {
      Set.of(rng.sample(days[day - 1].keys, 15))
    } else {
      Set<Int>()
    }

    while keys.size < 30 { keys.add(rng.weighted(weights) else panic("there are fish")) }
    days.push(Source { name: "day {day}", keys: keys.keys() })
  }

  report = compare_within(limit_for_sixty_lists, days)
  if report.excluded.any(lost => lost.reason != :not_identified) { panic("a rival was lost") }
}

// Every list has the same five keys, and 25 of its own, so every pair of lists seems to attract.
fn check_shared_core(list_count: Size, best: Str, limit: Duration) {
  lists = List.filled_by(list_count, list => Source {
    name: "{list}",
    keys: List.filled_by(30, at => if at < 5 { at } else { 30 * list + at }),
  })

  report = compare_within(limit, lists)
  found = "{report.fits[0].model.name()}, {report.best()}"
  if not found.starts_with(best) { panic("the best is {found}, but should be {best}") }
}

// A list for each day of a year makes 66,431 rivals, from only 11,000 keys.
fn check_365_days() {
  var rng = random.new(1)
  days = List.filled_by(365, day => Source {
    name: "day {day}",
    keys: List.filled_by(30, _ => rng.below(2000)),
  })

  report = compare_within(120s, days)
  if report.fits.size != 66_431 { panic("a rival is missing") }
  if not holds_truth(report.best(), 2000, if_unlimited: :panics) { panic("the interval missed") }
}

fn main() {
  for population in [30, 32, 50, 400, 2000, 100_000] {
    check_sixty_days(population, 0.0, 0)
    check_sixty_days(population, 1.0, 0)
    check_sixty_days(population, 1.0, 9)
  }

  check_shared_core(60, "mild variation, no estimate (", limit_for_sixty_lists)
  star = List.filled_by(9, at => "0*{at + 1}").join(" + ")
  check_shared_core(120, "{star} + 10*11, 7252.8 (6527.9 to 8064.5)", 20s)
  check_365_days()
}
