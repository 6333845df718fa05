# Notes

## Open questions about the spec
- **Which model gives "the" estimate?** The spec doesn't say. It's the rival with the lowest AIC.
- **Which rivals are tried when the user chooses none?** For up to four lists, every choice of
  pairs. Five lists would already have 1,024 choices, so more lists get a shorter set.
- **Is a model "identified" when the overlaps only give it a lower limit?** We say yes. It stays
  among the rivals, with no estimate and no upper limit. A model is excluded when every unseen count
  fits it equally well.

## Rules that must always hold
1. Each distinct key is counted once, in the pattern of exactly the lists that have it.
2. No estimate or limit of the population is below the number seen, and an estimate lies within its
   own limits.
3. A model that the overlaps can't identify never gives me a number. It's excluded by name, and no
   model that I asked for goes missing.
4. If my lists don't overlap at all, I'm never given a finite upper limit.
5. An estimate is the model's maximum-likelihood answer, and its interval holds the truth about as
   often as it says when the model is right.
6. When rivals that fit about equally well disagree, I'm shown that.

## Other rules
- A pair that a model repeats, in either order, counts once. A model that's given twice is reported
  twice.
- A model's name lists its pairs as they were written.
- An empty list is allowed. With fewer than two lists that have keys, every model is excluded, and
  the report says only that the population is at least what was seen.
- AIC is the deviance plus 2 for the intercept, each list and each pair, even a pair that shares no
  key.
- AICs tie if they're within 1e-10 for each key seen, which is more than their rounding error. Models
  that tie stay in the order given.
- Excluded models stay in the order given.
- A fit's dependences give each pair once, with its lists in the order that they were counted.
- Estimates and limits aren't rounded to whole numbers. The printed report shows one decimal place.
- Where the likelihood is almost flat, so that an interval spans many powers of ten, only the first
  two digits of the estimate may be right.
