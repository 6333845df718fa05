// Models that fit equally well can give very different estimates, and the arithmetic leaves their
// AICs a few digits apart. That difference mustn't choose between them.

import random
import unseen { Model, Source, scaled_tally }
import ./helpers { answers, is_about, model_of, tally_of }

test "models with the same AIC stay in the order given" {
  // These are one model under three names, so not even rounding tells them apart.
  tied = each(["AB", "BA", "AB AB"], ["AB AB", "AB", "BA"]).map(model_of)
  report = tally_of([0, 50, 50, 200, 200, 50, 50, 200])
    .compare([Model {}, tied[0], model_of("AB AC"), tied[1], tied[2]])
  expect report.fits.map(fit => fit.model) == tied + [model_of("AB AC"), Model {}]
  expect report.fits[0].aic == report.fits[2].aic
}

test "of two models that both match the counts exactly, the one given first is the best" {
  report = tally_of([0, 21, 12, 7, 0, 0, 9, 0]).compare([model_of("AB AC"), model_of("AC BC")])
  expect report.fits.all(fit => is_about(fit.deviance, 0.0))
  expect report.fits.map(fit => fit.model.name()) == ["A*B + A*C", "A*C + B*C"]
}

fn keys_in(from: Int, to: Int) -> List<Int> { List.filled_by(to - from, at => from + at) }

test "shuffling the keys on each list doesn't change the best estimate" {
  var sources = [
    Source { name: "A", keys: keys_in(0, 11) + keys_in(18, 21) },
    Source { name: "B", keys: keys_in(11, 21) + keys_in(30, 47) },
    Source { name: "C", keys: keys_in(21, 47) },
  ]

  var rng = random.new(1), answers = Set<Text>()
  for _ in 0..50 {
    for edit source in sources { rng.shuffle(edit source.keys) }
    answers.add("{unseen.count(sources).compare().best()}")
  }

  expect answers.keys() == ["3.7 (0.2 to 12.3)"]
}

// Scaling a table scales its deviances, so it keeps its ties. They're read from the small table,
// where they're easy to tell from real differences.
test "at any size, fits that tie are in the order given, and the rest are in order of AIC" {
  var rng = random.new(each(0..60))
  density = rng.float()
  cells = List.filled_by(1 << rng.between(3, 4), cell => {
    if cell > 0 and rng.chance(density) { rng.between(1, 9) } else { 0 }
  })

  small = scaled_tally(cells, 1)
  var models = small.rivals()
  rng.shuffle(edit models)
  small_aics = Map.of(small.compare().fits, fit => (fit.model, fit.aic))
  fits = scaled_tally(cells, each(1, 1000, 1_000_000)).compare(models).fits
  for at, later in fits {
    for earlier in fits[..at] {
      if small_aics[earlier.model].is_near(small_aics[later.model], 1e-8) {
        expect models.find_where(model => model == earlier.model or model == later.model)
          == models.find(earlier.model)
      } else {
        expect earlier.aic < later.aic
      }
    }
  }
}
