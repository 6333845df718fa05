# Notes

## Open questions about the spec
None.

## Rules that must always hold
Each holds with or without variation.

1. Each distinct key is counted once, in the pattern of exactly the lists that have it.
2. No estimate or limit of the population is below the number seen, and an estimate lies within its
   own limits.
3. A model that the overlaps can't identify never gives me an estimate. It's excluded by name, and
   no model that I asked for goes missing.
4. If my lists don't overlap at all, I'm never given a finite upper limit.
5. An estimate is the model's maximum-likelihood answer, and its interval holds the truth about as
   often as it says when the model is right.
6. When rivals that fit about equally well disagree, I'm shown that.
7. Adding an empty list never changes a default estimate or limit, and the answer without that list
   is the default report's across models.
8. I'm never given an upper limit across models when a rival that allows any count fits better than
   the best, or when a rival was excluded for having too many lists.
9. Allowing for variation never makes a model's deviance worse. When the best strength is 0, I get
   the estimate of the same pairs without it.
10. The answer without a list never has an upper limit that the number seen has already passed.
    Asking for it changes neither the tally nor any other answer.
11. No list's name can add a line to the printed report, or put a control character in it.

## Other rules
These are the ones that neither SPEC.md nor README.md gives.

Lists and models:
- An empty list is still in the tally and its pairs, and may be named in my own models.
- With fewer than two lists that have keys, every model is excluded, and the report says only that
  the population is at least what was seen. So does the answer without a list, if fewer than two of
  the others have keys, or if there are no others.
- A pair that a model repeats, in either order, counts once. A model that's given twice is reported
  twice. Models that I pass are never added to, even if I pass an empty list of them.
- A model's name lists its pairs as they were written, and then `mild variation` or
  `strong variation`.

Fits and exclusions:
- If every count beyond some point fits best, but smaller ones fit worse, a model is still
  identified. It stays among the fits, with only a lower limit.
- If several strengths of variation fit equally well, 0 among them, any estimate is the one for 0.
- Variation doesn't count toward the limit of ten linked lists. With more than 60 lists that have
  keys, a model with variation is excluded for that reason, whatever its pairs.
- Variation mustn't be excluded as a numerical failure in studies of 400 fish over twelve days,
  whether or not some are shy. A model that's known to allow any count is excluded as
  `not_identified` even if the arithmetic can't settle it, for the sake of rule 8.
- AIC charges for an empty list, for a pair that shares no key, and for a strength of 0.
- AICs tie if they're within 1e-10 for each key seen. Excluded models stay in the order given.
- A fit's dependences give each pair once, with its lists in the order that they were counted.

The default rivals:
- Each round of the search adds the pair that gives the lowest AIC, among those that aren't
  excluded. A tie goes to the first in `tally.pairs()`. There's no search if independence is
  excluded.
- A model that the search moves to has its pairs in the order of `tally.pairs()`, and is a rival
  only once. Models that were only tried aren't reported.
- The pairs that get variation are those of the best rival without it, leaving aside the model of
  every pair. Those two rivals are skipped if the best is independence, or if more than 60 lists
  have keys. Mild variation comes before strong.
- Sixty lists of 30 keys take at most about 5 seconds, and 120 such lists about 20, even if some
  keys are on all of them. A year of daily catches from 10,000 fish takes at most about twice as
  long when some are shy as when they're alike.

The printed report:
- It shows one decimal place. The numbers that my program reads back aren't rounded.
- Every line shows a control character in a name as U+FFFD. The names that my program reads back,
  `Model.name()` and the failures' messages among them, are as I gave them.
- Any line that explains a missing upper limit follows `Total across models`, and the one about too
  many lists is last. A report with no fit has neither these lines nor the two across models.
- Of several models that allow any count and fit better than the best, it names the one with the
  lowest AIC, or the first given on a tie.
