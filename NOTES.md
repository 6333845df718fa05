# Notes

## Open questions about the spec
None.

## Rules that must always hold
1. Each distinct key is counted once, in the pattern of exactly the lists that have it.
2. No estimate or limit of the population is below the number seen, and an estimate lies within its
   own limits.
3. A model that the overlaps can't identify never gives me an estimate. It's excluded by name, and
   no model that I asked for goes missing.
4. If my lists don't overlap at all, I'm never given a finite upper limit.
5. An estimate is the model's maximum-likelihood answer, and its interval holds the truth about as
   often as it says when the model is right.
6. When rivals that fit about equally well disagree, I'm shown that.
7. Adding an empty list never changes a default estimate or limit.
8. I'm never given an upper limit across models when a rival that allows any count fits better than
   the best.
9. Allowing for variation never makes a model's deviance worse. When the best strength is 0, I get
   the estimate of the same pairs without it.
10. Rules 1 to 8 hold for models with variation too, and a model without it has the answer that it
    would have if there were no such thing.
11. Leaving out an empty list gives the same answer as the default report's across models.
12. Asking for the answer without a list changes neither the tally nor any other answer.
13. I'm never given an upper limit across models when a rival was excluded for having too many
    lists.
14. The answer without a list never has an upper limit that the number seen has already passed.
15. No list's name can add a line to the printed report, or put a control character in it.

## Other rules
- A model may have mild or strong variation, and has none unless I say so. It multiplies each
  pattern's expected count, the unseen's too, by (c + j)^-s, for a pattern of j lists. c is 10 for
  mild and 3.5 for strong. The strength s is never negative, for the estimate or for the limits.
- A model's limits are where its deviance has risen by the chi-square cutoff. But when no key is on
  two lists, its lower limit is where it has risen by -2 ln((1 - confidence) / 2). That goes for the
  other lists too, when I leave one out.
- If every count beyond some point fits best, but smaller ones fit worse, a model has only a lower
  limit. If several strengths fit equally well, 0 among them, any estimate is the one for 0.
- Variation doesn't count toward the limit of ten linked lists. With more than 60 lists that have
  keys, a model with variation is excluded for that reason, whatever its pairs.
- A model with variation that the arithmetic can't settle is excluded as a numerical failure. That
  mustn't happen in studies of 400 fish over twelve days, whether or not some are shy. One
  that's known to allow any count is still excluded as `not_identified`, for the sake of rule 8.
- A pair that a model repeats, in either order, counts once. A model that's given twice is reported
  twice.
- A model's name lists its pairs as they were written, and then `mild variation` or
  `strong variation`.
- An empty list is allowed. With fewer than two lists that have keys, every model is excluded, and
  the report says only that the population is at least what was seen.
- The default rivals are those that the lists with keys would have alone. An empty list is still in
  the tally and its pairs, and may be named in my own models.
- For more than four lists with keys, the rivals without variation end with the models on a path
  from independence. Each round adds the pair that gives the lowest AIC, among those that aren't
  excluded. A tie goes to the first in `tally.pairs()`. The path stops unless that lowers the AIC by
  more than 2 ln(P), for P pairs of lists with keys. It also stops at ten pairs, or if independence
  is excluded.
- A model on the path has its pairs in the order of `tally.pairs()`, and is a rival only once.
  Models that were only tried aren't reported, and models that I pass are never added to.
- For four or more lists with keys, the default rivals end with `mild variation` and
  `strong variation`, and then the pairs of the best rival so far with each kind. That best is
  chosen among the rivals without variation, leaving aside the model of every pair. The last two
  are skipped if it's independence, or if more than 60 lists have keys.
- The default rivals for sixty lists of 30 keys take at most about 5 seconds, and for 120 such lists
  about 20, even if some keys are on all of them. A year of daily catches from 10,000 fish takes at
  most about twice as long when some are shy as when they're alike.
- A model that the overlaps only give a lower limit is identified. It stays among the fits, with no
  estimate and no upper limit.
- If a model that's excluded as `not_identified` has an AIC below the best fit's, and doesn't tie
  with it, the interval across models runs from 0 with no upper limit. The printed report names the
  one with the lowest AIC, or the first given on a tie.
- If a model is excluded as `too_many_lists`, the answer across models loses its upper limit, and
  keeps its estimate and lower limit. Exclusions for other reasons than these two widen nothing.
- AIC is the deviance plus 2 for the intercept, each list and each pair, even a pair that shares no
  key. Variation costs 2 more, even when its strength is 0.
- AICs tie if they're within 1e-10 for each key seen, which is more than their rounding error.
  Models that tie stay in the order given.
- Excluded models stay in the order given.
- A fit's dependences give each pair once, with its lists in the order that they were counted.
- Estimates and limits aren't rounded to whole numbers. The printed report shows one decimal place.
- Every line of the printed report shows a control character in a name as U+FFFD. The names that my
  program reads back, `Model.name()` and the failures' messages among them, are as I gave them.
- The printed report has `Total across models` straight after `Unseen across models`. Any line that
  explains a missing upper limit follows both, and the one about too many lists is last. A report
  with no fit has none of these lines.
- An estimate is within 1% of the maximum-likelihood answer, even where the likelihood is almost
  flat. One that's under 0.0001 is within a millionth of a key.
- The answer without one list has the total and limits across models that the other lists would give
  if counted alone, with their own default rivals, but none is below the whole tally's number seen.
  If they'd give no estimate or no upper limit, nor does it. Its unseen is the total less that
  number seen.
- If the other lists' upper limit of the total is below the whole tally's number seen, or fewer than
  two of them have keys, that answer says only that the population is at least what was seen. That
  goes for leaving out my only list too.
