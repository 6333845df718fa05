// A reviewer who found nothing mustn't change the answer.

import random
import unseen { Source }
import ./helpers {
  fit_of, flat_counts, is_about, model_of, paired_counts, rivals_without_variation, sources_of,
  varied,
}
import ./studies { random_lists }

fn empty_lists(count: Size) -> List<Source<Int>> {
  List.filled_by(count, at => Source { name: "empty {at}", keys: [] })
}

test "four lists keep their 68 rivals and their answer beside an empty one" {
  (before, after, aic) = each((0, 0, 14.0), (1, 0, 16.0), (0, 1, 16.0))
  sources = sources_of(paired_counts(4, 2))
  tally = unseen.count(empty_lists(before) + sources + empty_lists(after))
  report = tally.compare()
  expect tally.seen == 55 and tally.rivals().size == 68
  expect tally.rivals() == unseen.count(sources).rivals()
  expect report.fits[0].model.name() == "A*B + C*D" and is_about(report.fits[0].aic, aic)
  expect "{tally.compare(rivals_without_variation(tally)).across_models()}" == "9.0 (1.0 to 40.4)"
  expect "{report.across_models()}" == "9.0 (1.0 to 65.1)"
}

test "five lists keep their 17 rivals and their answer beside six empty ones" {
  (empty_count, aic) = each((0, 16.0), (6, 28.0))
  tally = unseen.count(sources_of(paired_counts(5, 2)) + empty_lists(empty_count))
  report = tally.compare()
  expect tally.seen == 119 and tally.rivals().size == 17
  expect report.fits[0].model.name() == "A*B + C*D" and is_about(report.fits[0].aic, aic)
  expect "{tally.compare(rivals_without_variation(tally)).across_models()}" == "9.0 (3.0 to 18.1)"
  expect "{report.across_models()}" == "9.0 (3.0 to 30.4)"
}

test "an empty list is still in the tally and its pairs, and may be named in a model" {
  tally = unseen.count(sources_of([0, 9, 9, 5, 0, 0, 0, 0]))
  expect tally.sizes == [14, 14, 0] and tally.pairs() == [("A", "B"), ("A", "C"), ("B", "C")]
  expect tally.rivals() == [model_of(""), model_of("AB")]
  expect tally.compare([model_of("AC")]).fits.map(fit => fit.model.name()) == ["A*C"]
}

test "empty lists, wherever they're put, change no default rival, estimate or limit" {
  var rng = random.new(each(0..150))
  population = rng.between(1, 60)
  list_count = rng.below(13)
  var sources = random_lists(edit rng, population, list_count, least_draws: 1, most_draws: 12)
  alone = unseen.count(sources)
  for empty in empty_lists(rng.between(1, 8)) {
    sources.insert(rng.between(0, sources.size), empty)
  }

  padded = unseen.count(sources)
  expect padded.rivals() == alone.rivals()

  (before, after) = (alone.compare(), padded.compare())
  expect after.best() == before.best() and after.across_models() == before.across_models()
  expect after.fits.map(fit => (fit.model, fit.estimate))
    == before.fits.map(fit => (fit.model, fit.estimate))
  expect after.excluded == before.excluded
}

test "an empty list changes nothing where the likelihood is almost flat" {
  sources = sources_of(flat_counts(5000))
  padded = each(empty_lists(1) + sources, sources + empty_lists(2))
  expect unseen.count(padded).compare().fits.map(fit => fit.estimate)
    == unseen.count(sources).compare().fits.map(fit => fit.estimate)
}

test "with variation, an empty list only adds to the AIC, even if it's in a pair" {
  sources = sources_of([0, 20, 20, 5, 20, 5, 5, 5])
  empty = Source<Int> { name: "X", keys: [] }
  padded = unseen.count(each([empty][..] + sources, sources + [empty]))
  (pairs, more) = each(("AB", 2.0), ("XC AB XA", 6.0))
  alone = fit_of(unseen.count(sources), varied("AB", :mild))
  fit = fit_of(padded, varied(pairs, :mild))
  expect fit.estimate == alone.estimate and is_about(fit.aic, alone.aic + more)
}
