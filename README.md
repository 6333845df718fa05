# unseen
This package estimates how many things all of your lists missed. You give it overlapping lists of
keys, such as the defects that each reviewer found or the fish that were caught on each day. The
less the lists overlap, the more is likely to be left. It fits several capture-recapture models,
which differ in how the lists may depend on each other, and shows how much their answers disagree.

## A first example
Three reviewers each found some of a document's defects, and wrote down their numbers. Make a
program, and add this package to it:

```sh
stet new reviews tool empty
cd reviews
stet add PATH/TO/THIS/FOLDER stats/unseen
```

Put this in src/main.stet:

```stet
import stats/unseen { Source }

fn main() {
  tally = unseen.count([
    Source { name: "Ann", keys: [1, 2, 3, 4, 5, 6, 7, 8] },
    Source { name: "Bo", keys: [1, 2, 3, 4, 5, 9, 10] },
    Source { name: "Cy", keys: [1, 3, 6, 9, 11, 12, 13] },
  ])

  Console.print("{tally.compare()}")
}
```

Then `stet run` prints:

```text
Seen                  13
Unseen                4.5 (0.1 to 25.4)
Total                 17.5 (13.1 to 38.4)
Best model            Ann*Bo
                      Ann and Bo share 1.56 times what chance would give
Unseen across models  4.5 (0.0 to 371.6)
Total across models   17.5 (13.0 to 384.6)

Model                    Unseen (95% interval)   AIC  Support
Ann*Bo                   4.5 (0.1 to 25.4)      10.1     1.00  plausible
independent              2.0 (0.0 to 9.2)       10.4     0.86  plausible
Ann*Cy                   1.0 (0.0 to 8.0)       11.6     0.48  plausible
Ann*Bo + Ann*Cy          3.0 (0.0 to 87.6)      12.0     0.39  plausible
Ann*Bo + Bo*Cy           6.0 (0.0 to 149.0)     12.1     0.38  plausible
Bo*Cy                    1.7 (0.0 to 10.2)      12.3     0.33  plausible
Ann*Cy + Bo*Cy           0.7 (0.0 to 8.2)       13.2     0.21  plausible
Ann*Bo + Ann*Cy + Bo*Cy  4.0 (0.0 to 371.6)     14.0     0.15  plausible
```

**Act on the line `Unseen across models`.** It says that the reviewers probably missed 4 or 5
defects, but that lists this short can't rule out 371. The `Unseen` line above it is narrower only
because it assumes that the best model is right. In a program, `tally.compare().across_models()`
gives you the line to act on. Read [Limits](#limits) before you rely on it.

The `Total` lines add the 13 defects that were seen. The table has a row for each model, with the
best first. `Ann*Bo` is the model in which Ann and Bo may tend to find the same defects, or to avoid
each other's. AIC scores a model's fit, with a charge for each parameter, and lower is better.
Support says how likely a model is beside the best one. A model with at least an eighth of the best
one's support is *plausible*, and the interval across models takes in every plausible one's. If a
model has no answer, a line under the table names it and says why.

demo/main.stet is a longer example, which uses the upper limit in its own code.

## The calls
| Call | What it does |
|-|-|
| `unseen.count(sources)` | It returns a `Tally`, which has the `sizes` of the lists, and how many distinct keys have each pattern of appearance. A key is any type that a Map takes. It fails if two lists share a name. |
| `tally.compare(models, confidence)` | It fits each model, and returns a `Report`. The defaults are `tally.rivals()` and 0.95. It fails if a pair doesn't name two different lists. |
| `report.across_models()` | It returns the best model's `Estimate`, with an interval that takes in every plausible model's. |
| `report.best()` | It returns the `Estimate` of the model with the lowest AIC, with that model's own interval. |
| `report.fits` | It has each model's estimate, deviance and AIC, and how much its pairs attract or avoid each other. The best is first, and models that tie stay in the order given. |
| `report.excluded` | It has each model that has no answer, with the reason. `report.unidentified` has the AIC of each one whose reason is `not_identified`, which means that it allows any count. |
| `report.better_unidentified()` | It returns the model that allows any count and fits better than the best, if there is one. |
| `tally.across_models_without(name, confidence)` | It returns the `Estimate` across models from the other lists alone. The default confidence is 0.95. It fails with `UnknownList` if no list has that name. |
| `tally.fit(model, confidence)` | It returns one model's fit, or its exclusion. |
| `tally.rivals()` | It returns the default models. |
| `unseen.models_from(pairs, most)` | It returns a model for each choice of at most `most` pairs. The pairs can be your own, or `tally.pairs()`. |

An `Estimate` has `seen`, `unseen`, `unseen_low` and `unseen_high`. Its `total()`, `total_low()` and
`total_high()` add those that were seen. When the overlaps only give a lower limit, the estimate and
the upper limit are `none`.

The models are log-linear, and the estimate is by maximum likelihood, with no correction for small
samples. For two lists, it's Lincoln and Petersen's. A model's limits are where its *deviance*,
which measures how far it is from the counts, has risen by the chi-square cutoff (Regal and Hook,
1984). When no key is on two lists, the lower limit is where it has risen by
-2 ln((1 - confidence) / 2). At 0.95, that's 7.38 in place of the usual 3.84.

## Choosing the models
A `Model` has the pairs of lists that may depend on each other, and may have variation. It has
neither unless you say so. To compare your own, import `Model` beside `Source`, and write:

```stet
report = tally.compare([Model {}, Model { pairs: [("Ann", "Bo")] }], confidence: 0.9)
```

Otherwise you get the default rivals. They're those that the lists with keys would have alone, so an
empty list doesn't count.
- For up to four lists, they have every choice of pairs.
- For more, they have independence, each single pair, all the pairs at once (up to ten lists), and
  then the models that a search finds. The search starts from independence, and adds the best pair
  for as long as that lowers the AIC by more than 2 ln(P), where P is the number of pairs of lists.
- From four lists on, they end with each kind of variation, alone and then with the best pairs.

## When some members are harder to find
If some fish are shy or some defects are subtle, the easy ones turn up again and again, and a model
without variation says that far too few were missed. Suspect this when members differ in a way that
affects every list, when many keys are on just one list while a few are on most, or when nearly
every pair of lists seems to attract. The default rivals allow for it from 4 to 60 lists with keys.
With three lists, you have to ask:

```stet
report = tally.compare([Model { variation: :mild }, Model { variation: :strong }])
```

Variation multiplies the expected count of each pattern of j lists, the unseen's too, by (c + j)^-s.
The offset c is 10 for mild and 3.5 for strong. The strength s is fitted, and is never negative, for
the estimate or for the limits.

The two kinds can fit alike and still disagree, since they differ most over the members that nobody
saw. In one study of five lists, their AICs are 16.0 and 16.1, and they put the unseen at 1,284 and
1,739. The lists can't choose between them, so go by the interval across models.

Allowing for variation widens that interval even when members are alike. It costs only 2 in AIC, so
it stays plausible. Four lists with no sign of it have an upper limit of 97 under independence, and
136 with strong variation.

## When you doubt one list
`tally.across_models_without("Bo")` gives the total and limits across models that the other lists
would give if they were counted alone, with their own default rivals. If they'd give no estimate or
no upper limit, nor does it. The keys that only Bo found still count as seen, so you can set its
unseen beside that of `report.across_models()`. A total or a lower limit that's below the number
seen is raised to it, and shows as 0 unseen.

If you've already seen more than the other lists' upper limit, the lists disagree, and the answer is
`no estimate (at least 0.0, no upper limit)`. The doubted list then has more keys of its own than
the others allow for. Either some of those keys are mistakes, or the other lists share a blind spot.

## Limits
### When the interval can be wrong, with no warning
- **Every model makes assumptions.** The population mustn't change, keys have to match exactly, and
  there can be no dependence beyond the model's pairs and its variation. Members that no list could
  find are invisible. Two lists can't show their own dependence, so their interval rests on
  independence alone.
- **One stray key on every list, such as a header, can put the whole interval too high.** With
  twelve lists of 25 keys from 1,995, the interval held the truth in 94 of 100 studies, and in none
  with that key. So take such keys out first. A few dozen keys that are each on nearly all of many
  lists can also suggest a large class that none of them finds.
- **Real variation may be of neither kind.** In 400 simulated studies of 400 fish over twelve days,
  the 95% interval across models held the truth in 98% when all the fish were alike, and in 96% when
  some were shy. That 96% is for a daily chance of 0.08, and a spread of 1 in the log odds. It was
  66% at a chance of 0.6, 76% at a spread of 2, and 5% at a chance of 0.9 with a spread of 2.
- **The search for rivals stops at ten pairs, and the report doesn't say when it did.** With twenty
  days each given twice, the interval held the truth in none of 40 studies. The search is a rule of
  thumb, which can also miss a dependence before then. The interval only knows of the rivals, so if
  you suspect a dependence, pass your own models.
- **Small numbers cost some confidence.** With only a few overlaps, a 95% interval may hold the
  truth only about 90% of the time. The same goes for a tiny population, or when only about two are
  missed.
- **Without a doubted list, an upper limit near 0 can mean that the lists disagree,** and not that
  nearly everything was found. One more key on that list turns `0.0 (0.0 to 0.4)` into no estimate
  and no upper limit.

### When there's no upper limit across models
- **The overlaps may only give a lower limit.** That's always so if no key is on two lists, and for
  variation on just two lists. One plausible model with no upper limit leaves none across models.
- **A model that allows any count may fit better than the best.** The interval then runs from 0 with
  no upper limit, and the report names that model. One that only ties with the best widens nothing.
- **Variation can't be fitted to more than 60 lists that have keys,** and without it the interval
  can be far too low. So the default rivals then give no upper limit, and nor do your own models if
  any of them has variation. The estimate and the lower limit are those of the models that could be
  fitted, and the report says why. To get an upper limit, pool your days into at most 60 lists, such
  as one for each week.

### When a model is excluded, and widens nothing
- **One model's pairs may link at most ten lists together.** A larger one is excluded as
  `too_many_linked`. There's no limit on the number of lists.
- **The arithmetic can fail for a model with variation,** which is then excluded as a
  `numerical_failure`. That happens when the likelihood is too flat to place the estimate within 1%,
  as in a few lopsided tables that have 100,000 keys in some patterns and one in others. It can also
  happen when a limit is beyond 1e180, or the strength runs off toward infinity too slowly to
  follow. We've seen it with dozens of lists that each contain the next, and never in 8,800 studies
  of 400 fish over twelve days.

### When it's slow
It's slow with many hundreds of lists, or with dozens of lists and very many patterns. That's
because n lists have about n²/2 default rivals, and fitting each one goes through every pattern that
was seen. Pool the lists, or pass `compare` your own models. These times are from our runs, and a
slower machine may take two or three times as long.

| Study | `compare()` |
|-|-|
| 15 million keys on four lists, with the counting | 3 s, and 1.2 GB |
| Sixty lists of 30 keys, even if a few keys are on all of them | About 1 s, and seldom over 2 |
| 120 lists of 30 keys, with five on all of them | Under 1 s |
| 365 lists of 30 keys | 2 to 3 s |
| A year of daily catches from 10,000 fish, whether or not some are shy | 16 s |
| 1,000 lists of 30 keys, or a million fish on sixty lists | About 30 s |

Variation takes a few seconds longer on dozens of lists that each contain the next. From 4 to 60
lists, `rivals()` fits the models without variation to choose the best pairs, so those are fitted
twice. The answer without a list takes about as long as comparing the other lists' rivals.

## What's proved, and what's tested
`stet prove` checks the proofs, and `stet test --scripts` runs the tests.

### Proved
These hold for every call that returns, with or without variation.
- Each distinct key is counted once, in the pattern of exactly the lists that have it. The proof is
  for keys that are Int or Text.
- No estimate or limit of the total is below the number seen, and an estimate is within its limits.
- If no key is on two lists, there's no finite upper limit: not from a model, from the report, or
  from `across_models_without`.
- `fit` and `compare` fail just when a pair doesn't name two different lists.
  `across_models_without` fails just when no list has the name.
- Each model that's compared is in the report, among the fits or the exclusions.
- A model only gets an estimate after passing a check that the overlaps identify it. It's only
  excluded as `not_identified` if that check finished and said no. That the check gives the right
  answer is only tested.
- A fit's AIC is its deviance, plus 2 each for the intercept, each list, each distinct pair and any
  variation.
- If a model with variation has a fit, so do the same pairs without it, and variation never makes
  the deviance higher. That holds because each call compares the two, and keeps the lower.
- A model is excluded as `too_many_lists` just when it has variation and more than 60 lists have
  keys. Counting those lists is only tested.
- The fits are in order of AIC, except that AICs within a small margin for rounding error count as a
  tie. `best()` is the estimate of the first model given among those that tie for the lowest. That
  the margin is the right size, and that near ties further down keep their order, is only tested.
- A model is plausible just when it has at least an eighth of the best one's support. Its support is
  e^(-d/2), if its AIC is d above the best one's.
- The interval across models is the narrowest that takes in the best model's and every plausible
  one's. But if a `not_identified` model has a lower AIC than the best fit, and doesn't tie with it,
  the interval runs from 0 with no upper limit. Such a model's AIC, and which one the report names,
  are only tested. And if a model was excluded as `too_many_lists`, there's no upper limit.
- `across_models_without` compares the default rivals on the other lists' own pattern counts. Its
  number seen is the whole tally's. If their upper limit of the total is below that, it has no
  estimate, a lower limit of 0 unseen, and no upper limit.
- Otherwise it lacks an estimate or an upper limit just when their answer across models does. Its
  unseen and limits are theirs, less the keys that only the doubted list found, or 0 if that would
  be negative.

### Only tested
No proof says that a number is right, that an interval is for the confidence that you asked for, or
that any model gets an estimate. Some of these tests use a *plain version*, which is slower and
simpler code for the same job.
- Which models are excluded, and which get no upper limit, is checked for every three-list model
  with every set of empty patterns. It's also checked against an exact plain version on sparse
  tables of two to ten lists.
- The estimates, limits and deviances are checked against textbook formulas, a published study, and
  a plain version on sparse tables of four to ten lists. From 11 to 60 lists, they're checked
  against a formula, but only for models in which no list is in two pairs.
- For models with variation, the exclusions are checked against an exact plain version on three to
  seven lists. The numbers are checked against a plain version on four to six lists with no empty
  pattern, and against a formula on 11 to 60 equal lists with no pairs. Tests also check that a best
  strength of 0 gives the estimate of the same pairs without variation.
- An estimate is within 1% of the right one, however flat the likelihood, or within a millionth of a
  key if it's under 0.0001. That's checked against a fit in big integers, on lopsided tables of four
  and five lists, with and without variation.
- Under the right model, 95% intervals hold the truth about 95% of the time in simulated studies of
  three lists. The interval across models is checked on twelve lists with three dependent pairs, and
  on the fish that are alike or have a chance of 0.08 and a spread of 1
  (test/truth_with_shy_fish.stet). No test repeats the studies under Limits in which it did far
  worse. Two catches with few overlaps, and the lower limit of up to eight lists with none,
  are checked against exact chances.
- The search for rivals is checked against a plain version that fits every pair in every round.
  Tests also check that empty lists change no default rival, estimate or limit.
- The answer without a list is checked against counting the others again, to within rounding error.
  Leaving out an empty list has to give exactly the report's answer across models.
- The lists' sizes, which every fit and each pair's ratio use, are only tested, with or without a
  doubted list.
- So are the models that `rivals()` chooses, each pair's ratio, the limit of ten linked lists, and
  the printed report, including that no list's name can add a line or a control character to it.

### Checked at run time
A bad index, an integer overflow, or a confidence that isn't between 0 and 1 causes a panic. Use
`Confidence.of(x)` to test a confidence that comes from outside.

A model is excluded as a `numerical_failure` if the check that the overlaps identify it overflows,
its fit doesn't converge, or its deviance isn't finite. Without variation, we know of no lists that
cause one, after a million random studies of up to ten lists. With it, a fit also fails if it's too
flat, or clearly worse than without. If the fit that gives a `not_identified` model its AIC ever
failed, its deviance would be taken as 0, which can only widen the interval across models.
