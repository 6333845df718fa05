# Notes

## Open questions about the spec
- **Which model gives "the" estimate?** The spec doesn't say. It's the rival with the lowest AIC.
  A tie goes to the one given first, so with the default rivals, reordering the lists can change the
  estimate (3.7 or 25.7 in tests/ties.tests). The interval across models takes in both.
- **Which rivals are tried when the user chooses none?** For up to four lists, every choice of
  pairs. Five lists would already have 1,024 choices, so more lists get a shorter set.
  Beyond ten lists, no rival has two pairs. With two dependent pairs among 11 lists, the interval
  across models held the truth in 13 of 100 simulated studies, against 98 with ten lists. An empty
  list counts toward these limits too. The alternative is a slower search that keeps adding pairs.
- **Should an excluded model widen the interval across models?** It doesn't, however well it fits.
  With counts of A 22, AB 25, C 13, BC 24 and ABC 22, that interval is 0 to 2.6 unseen. Yet the
  excluded model of all three pairs has 460 times the best one's support, and allows any count. The
  alternative is to give no upper limit when an excluded model fits far better than the best.
- **Is a model "identified" when the overlaps only give it a lower limit?** We say yes. It stays
  among the rivals, with no estimate and no upper limit. A model is excluded when every unseen count
  fits it equally well.
- **Is 89% close enough for a 95% interval?** That's the least that we've measured under the right
  model: for a population of ten, or when about two members are missed. The alternative is a wider,
  exact interval for small counts.

## Rules that must always hold
1. Each distinct key is counted once, in the pattern of exactly the lists that have it.
2. No estimate or limit of the population is below the number seen, and an estimate lies within its
   own limits.
3. A model that the overlaps can't identify never gives me a number. It's excluded by name, and no
   model that I asked for goes missing.
4. If my lists don't overlap at all, I'm never given a finite upper limit.
5. An estimate is the model's maximum-likelihood answer, and its interval holds the truth about as
   often as it says when the model is right.
6. When rivals that fit about equally well disagree, I'm shown that.

## Other rules
- A pair that a model repeats, in either order, counts once. A model that's given twice is reported
  twice.
- A model's name lists its pairs as they were written.
- An empty list is allowed. With fewer than two lists that have keys, every model is excluded, and
  the report says only that the population is at least what was seen.
- AIC is the deviance plus 2 for the intercept, each list and each pair, even a pair that shares no
  key.
- AICs tie if they're within 1e-10 for each key seen, which is more than their rounding error.
  Models that tie stay in the order given.
- Excluded models stay in the order given.
- A fit's dependences give each pair once, with its lists in the order that they were counted.
- Estimates and limits aren't rounded to whole numbers. The printed report shows one decimal place.
- An estimate is within 1% of the maximum-likelihood answer, even where the likelihood is almost
  flat. One that's under 0.0001 is within a millionth of a key.
