# unseen
Estimates how many things all of your lists missed. Give it overlapping lists of keys, such as the
defects that each reviewer found or the fish caught on each day. It fits log-linear
capture-recapture models, and returns the unseen count, an interval, and what rival models say.

Add it to a Stet program with `stet add PATH/TO/THIS/FOLDER stats/unseen`, and then:

```stet
import stats/unseen { Model, Source }

fn main() {
  tally = unseen.count([
    Source { name: "Ann", keys: [1, 2, 3, 4, 5, 6, 7, 8] },
    Source { name: "Bo", keys: [1, 2, 3, 4, 5, 9, 10] },
    Source { name: "Cy", keys: [1, 3, 6, 9, 11, 12, 13] },
  ])

  report = tally.compare()
  Console.print("{report}")  // The best answer, and a table of the rivals.
  if report.across_models().total_high() is some(high) {
    Console.print("There may be as many as {high.floor()} in all.")
  }

  // Or choose which pairs of lists may depend on each other.
  chosen = tally.compare([Model {}, Model { pairs: [("Ann", "Bo")] }], confidence: 0.9)
  Console.print("Unseen: {chosen.best()}")

  // Or allow for members that are harder to find than others.
  shy = tally.compare([Model { variation: :mild }, Model { variation: :strong }])
  Console.print("Unseen: {shy.across_models()}")

  // Or see what the other lists say without one that you doubt.
  Console.print("Unseen without Bo: {tally.across_models_without("Bo")}")
}
```

demo/main.stet is a longer example, and demo/main.tests has what it prints.

| Call | What it gives |
|-|-|
| `unseen.count(sources)` | A `Tally` of how many distinct keys have each pattern of appearance, and the `sizes` of the lists. A key is any type that a Map takes. It fails if two lists share a name. |
| `Model { pairs, variation }` | The pairs of lists that may depend on each other, and `:mild` or `:strong` variation. It has neither unless you say so. |
| `tally.compare(models, confidence)` | A `Report`. The defaults are `tally.rivals()` and 0.95. It fails if a pair doesn't name two different lists. |
| `report.best()` | The `Estimate` of the model with the lowest AIC. A tie goes to the one given first. |
| `report.across_models()` | The same estimate, with an interval that takes in every plausible model's: those with at least an eighth of the best one's `support`. It has no upper limit if a model that allows any count fits better than the best, or if one was excluded as `too_many_lists`. |
| `report.better_unidentified()` | That model and its AIC, if there is one. `report.unidentified` has the AIC of each model that's excluded as `not_identified`. |
| `report.fits` | Each model's estimate, deviance, AIC, and how much its pairs attract or avoid, best first. |
| `report.excluded` | Each model that has no answer, and why. |
| `tally.across_models_without(name, confidence)` | The `Estimate` across models from the other lists alone. Its `seen` is still the whole tally's. The confidence is 0.95 unless you say so. It fails with `UnknownList` if no list has that name. |
| `tally.fit(model, confidence)` | One model's fit, or its exclusion. |
| `tally.rivals()` | For up to four lists, every choice of pairs. For more, independence, each single pair, (up to ten lists) all pairs at once, and then the models that a search finds. From four lists on, each kind of variation follows, alone and then with the best pairs. Empty lists don't count, and are in none of the pairs. |
| `unseen.models_from(pairs, most)` | A model for each choice of at most `most` pairs, from your own or from `tally.pairs()`. |

An `Estimate` has `seen`, `unseen`, `unseen_low` and `unseen_high`. Its `total()`, `total_low()` and
`total_high()` add those seen. When the overlaps only give a lower limit, the estimate and the upper
limit are `none`.

## Reading the answer
- The estimate is by maximum likelihood, with no small-sample correction. For two lists, it's
  Lincoln and Petersen's. The interval is from the profile deviance (Regal and Hook, 1984). When
  no key is on two lists, the lower limit is where the deviance has risen by
  -2 ln((1 - confidence) / 2). At 0.95, that's 7.38 in place of the usual 3.84.
- `best()`'s interval assumes that its model is right, so prefer `across_models()` for a decision.
  It only knows of the rivals. If one that the overlaps can't identify has a lower AIC than the best
  fit, it runs from 0 with no upper limit, and the printed report names that model.
- **With more than 60 lists that have keys, the default rivals give no upper limit across models.**
  Variation can't be fitted to so many, and without it the interval can be far too low. Your own
  models lose that limit too if any of them has variation, and the printed report says why. The
  estimate and the lower limit are those of the models that could be fitted. To get an upper limit,
  pool your days into at most 60 lists, such as one for each week. Models that are excluded for
  other reasons than these two widen nothing.
- Beyond four lists, the search for rivals starts from independence, and adds the best pair for as
  long as that lowers the AIC by more than 2 ln(P), where P is the number of pairs of lists. It
  stops at ten pairs. That's a rule of thumb, which can miss a dependence, so if you suspect one,
  pass your own models.
- With only a few overlaps, a 95% interval may still hold the truth only about 90% of the time. The
  same goes for a tiny population, or when only about two are missed.
- Every model assumes a population that doesn't change, keys that match exactly, and no dependence
  beyond its pairs and its variation. Members that no list could find are invisible to all of them.
  Two lists can't show their own dependence, so their interval rests on independence alone.
- One model's pairs may link at most ten lists together, and a larger one is excluded by name.
  There's no limit on the number of lists.

## How long it takes
n lists have about n²/2 default rivals, and fitting each one goes through every pattern that was
seen. These are from our runs, and a slower machine may take two or three times as long.

| Study | `compare()` |
|-|-|
| 15 million keys on four lists, with the counting | 3 s, and 1.2 GB |
| Sixty lists of 30 keys, even if a few keys are on all of them | About 1 s, and seldom over 2 |
| 120 lists of 30 keys, with five on all of them | Under 1 s |
| 365 lists of 30 keys | 2 to 3 s |
| A year of daily catches from 10,000 fish, whether or not some are shy | 16 s |
| 1,000 lists of 30 keys, or a million fish on sixty lists | About 30 s |

So **it's still slow with many hundreds of lists, or with dozens of lists and very many patterns.**
Pool the lists, or pass `compare` your own models. Variation also takes a few seconds longer on
dozens of lists that each contain the next. From 4 to 60 lists, `rivals()` fits the models without
variation to choose the best pairs, so those are fitted twice.

## When you doubt one list
`tally.across_models_without("Bo", confidence: 0.9)` gives the total and limits across models that
the other lists would give if they were counted alone, with their own default rivals. If they'd give
no estimate or no upper limit, nor does it. The keys that only Bo found still count as seen, so you
can set its unseen beside that of `report.across_models()`. It takes about as long as comparing the
other lists' rivals.

If you've already seen more than the other lists' upper limit, the lists disagree, and the answer is
`no estimate (at least 0.0, no upper limit)`. The doubted list then has more keys of its own than
the others allow for. Either some of those keys are mistakes, or the other lists share a blind spot.

Otherwise, a total or a lower limit that's below the number seen is raised to it, and shows as 0
unseen. So **an upper limit near 0 can also mean that the lists disagree,** and not that nearly
everything was found. With one more key on the doubted list, `0.0 (0.0 to 0.4)` has no upper limit.

## When some members are harder to find
If some fish are shy or some defects are subtle, the easy ones turn up again and again, and a model
without variation says that far too few were missed. Variation multiplies the expected count of each
pattern of j lists, the unseen's too, by (c + j)^-s. c is 10 for mild and 3.5 for strong, and the
strength s is fitted, and is never negative.

- **Suspect it** when members differ in a way that affects every list, when many keys are on just
  one list while a few are on most, or when nearly every pair of lists seems to attract. The default
  rivals allow for it from 4 to 60 lists with keys. With three, you have to ask. With two, it only
  gives a lower limit, and with more than 60 it's excluded by name.
- **The two kinds can fit alike and still disagree,** since they differ most over the members that
  nobody saw. In one study of five lists, their AICs are 16.0 and 16.1, and they put the unseen at
  1,284 and 1,739. The lists can't choose between them, so go by `Total across models`. Real
  variation may be of neither kind.
- **Allowing for it widens the interval, even when members are alike.** It costs only 2 in AIC, so
  it stays plausible. Four lists with no sign of it have an upper limit of 97 under independence,
  and 136 with strong variation. When a few dozen keys are each on nearly all of many lists, it can
  even suggest a large class that none of them finds.
- **How often the interval held the truth.** In 400 simulated studies of 400 fish over twelve days,
  the 95% interval across models held it in 96% when some fish were shy, and in 98% when all were
  alike. test/truth_with_shy_fish.stet has the details.
- **Where the arithmetic can fail.** The model is then excluded as a `numerical_failure`, and widens
  nothing. That happens when the likelihood is too flat to place the estimate within 1%, as in a few
  lopsided tables that have 100,000 keys in some patterns and one in others. It can also happen
  when a limit is beyond 1e180, or the strength runs off toward infinity too slowly to follow. We've
  seen it with dozens of lists that each contain the next, and never in 8,800 studies of those fish.

## What's proved, and what's tested
Proved, for every call that returns, with or without variation:
- Each distinct key is counted once, in the pattern of exactly the lists that have it. The proof is
  for keys that are Int or Text.
- No estimate or limit of the total is below the number seen, and an estimate is within its limits.
- If no key is on two lists, there's no finite upper limit: not from a model, from the report, or
  from `across_models_without`.
- `fit` and `compare` fail just when a pair doesn't name two different lists.
  `across_models_without` fails just when no list has the name.
- Each model that's compared is in the report, among the fits or the exclusions.
- A model only gets an estimate after passing a check that the overlaps identify it. It's only
  excluded as `not_identified` if that check finished and said no. That the check gives the right
  answer is only tested.
- A fit's AIC is its deviance, plus 2 each for the intercept, each list, each distinct pair and any
  variation.
- If a model with variation has a fit, so do the same pairs without it, and variation never makes
  the deviance higher. That holds because each call compares the two, and keeps the lower.
- A model is excluded as `too_many_lists` just when it has variation and more than 60 lists have
  keys. Counting those lists is only tested.
- The fits are in order of AIC, except that AICs within a small margin for rounding error count as a
  tie. `best()` is the estimate of the first model given among those that tie for the lowest. That
  the margin is the right size, and that near ties further down keep their order, is only tested.
- A model is plausible just when it has at least an eighth of the best one's support. Its support is
  e^(-d/2), if its AIC is d above the best one's.
- The interval across models is the narrowest that takes in the best model's and every plausible
  one's. But if a `not_identified` model has a lower AIC than the best fit, and doesn't tie with it,
  the interval runs from 0 with no upper limit. Such a model's AIC, and which one the report names,
  are only tested. And if a model was excluded as `too_many_lists`, there's no upper limit.
- `across_models_without` compares the default rivals on the other lists' own pattern counts. Its
  number seen is the whole tally's. If their upper limit of the total is below that, it has no
  estimate, a lower limit of 0 unseen, and no upper limit.
- Otherwise it lacks an estimate or an upper limit just when their answer across models does. Its
  unseen and limits are theirs, less the keys that only the doubted list found, or 0 if that would
  be negative.

No proof says that a number is right, that an interval is for the confidence that you asked for, or
that any model gets an estimate. These are only tested, some against a *plain version*, which is
slower and simpler code for the same job:
- Which models are excluded, and which get no upper limit. That's checked for every three-list model
  with every set of empty patterns, and against an exact plain version on sparse tables of two to
  ten lists.
- The estimates, limits and deviances. They're checked against textbook formulas, a published study,
  and a plain version on sparse tables of four to ten lists. From 11 to 60 lists, they're checked
  against a formula, but only for models in which no list is in two pairs.
- For models with variation, the exclusions are checked against an exact plain version on three to
  seven lists. The numbers are checked against a plain version on four to six lists with no empty
  pattern, and against a formula on 11 to 60 equal lists with no pairs. That a best strength of 0
  gives the estimate of the same pairs without variation is tested too.
- That an estimate is within 1% of the right one (or a millionth of a key), however flat the
  likelihood. That's checked against a fit in big integers, on lopsided tables of four and five
  lists, with and without variation.
- That 95% intervals hold the truth about 95% of the time, in simulated studies of three lists under
  the right model. The interval across models is checked on twelve lists with three dependent pairs,
  and on the studies of fish above. Two catches with few overlaps, and the lower limit of up to
  eight lists with none, are checked against exact chances.
- The search for rivals, which is checked against a plain version that fits every pair in every
  round, and that empty lists change no default rival, estimate or limit.
- That the answer without a list matches counting the others again, to within rounding error, and
  that leaving out an empty list gives exactly the report's answer across models.
- The lists' sizes, which every fit uses, with or without a doubted list.
- Which models `rivals()` chooses, each pair's ratio, the limit of ten linked lists, and the printed
  report, including that no list's name can add a line or a control character to it.

Checked at run time: indexes, integer overflow, and that a confidence is between 0 and 1, which all
panic (`Confidence.of(x)` tests one from outside). A model is excluded as a `numerical_failure` if
the check that the overlaps identify it overflows, its fit doesn't converge, or its deviance isn't
finite. Without variation, we know of no lists that cause one, after a million random studies of up
to ten lists. With it, a fit also fails if it's too flat, or clearly worse than without. If the fit
that gives a `not_identified` model its AIC ever failed, its deviance would be taken as 0, which can
only widen the interval across models.
