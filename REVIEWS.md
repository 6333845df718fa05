# Reviews

## 2027-01-09, at 3e579c0
I found no wrong fit, panic or lost key. I found one slow case, and one where the intervals miss
more often than README.md says.

### What I tried
All of it went through a built caller that isn't committed.
- About 54,000 models of two to nine lists, with and without variation, against a separate fit in
  quad precision. The estimates, limits, deviances and exclusions agreed.
- 20,000 studies of two to eight lists, each again with an empty list, at another confidence, and
  with its lists shuffled. Only shuffling changed an answer, in 315. The 14 that I looked at have
  two or three patterns, where ties are to be expected, and a tie goes by order.
- 1,900 studies of 7 to 60 lists with fixed models, shuffled among empty lists, and 4,300 lopsided
  tables without one list, against counting the others again. All agreed.
- 3,000 studies of 9 to 60 lists, many of them nested or nearly alike. None had a numerical failure,
  and the slowest took 23 s.
- No lists, one list, only empty lists, a list given twice, and confidences next to 0 and 1.
- Populations of a known size, on up to 365 lists, for coverage and for time.

### Bugs
1. **The default rivals take minutes on many lists when some members are shy.**
   - Input: 10,000 fish over 365 days, about 460 caught a day. Each fish has its own chance, the
     same on each day, with the log odds of 0.03 plus a standard normal draw. Call `compare()`.
   - Right: well under a minute. Catches of that size from fish that are alike (a chance of 0.047)
     take 36 s, for only nine fewer rivals. README.md gives 5 s for 365 short lists, and doesn't
     warn that the time depends on the overlaps.
   - It took 358 s. With the log odds of 0.02 plus 1.5 times the draw, it took 508 s. For 20,000
     fish over 120 days (0.05, plus one draw), it took 74 s, against 5 s when they're alike (0.07).
     These ran beside other work, with a core each.
2. **A 95% interval can hold the truth only 82% of the time, when the model is right and the
   population is large.**
   - Input: two independent catches of 43 from 1,000 fish. Weigh each possible overlap by its exact
     (hypergeometric) chance.
   - Right: about 95%, by rule 5 of NOTES.md. README.md's only exception is 89%, "when the
     population is tiny or only about two are missed". Here over 900 are missed.
   - The interval holds 1,000 only if the overlap is 1 to 4, which is 82.2% of studies. With no
     overlap (A 43, B 43), it says that the total is at least 1,006.0. Two catches of 140 from
     10,000 give 84.9%, and two of 100 from 5,000 give 85.6%. In each, about two keys are expected
     on both lists. The limits are the ones that README.md's method gives, so it may be the promise
     that has to change.

### For the owner to decide
These are gaps that README.md or NOTES.md names, and that could hurt a user.
1. **A 61st list turns a good interval into a narrow, wrong one.** Take 400 fish, with the log odds
   of 0.02 plus a standard normal draw. The interval across models held the truth in 52 of 60
   studies of 60 days, and in none of 60 studies of 61 days. One of those says 24.1 (13.9 to 36.8)
   unseen, where 131 were. The only sign is two `Excluded` lines below some 1,800 rivals, and
   `across_models()` and `across_models_without` give none. Should there be no upper limit when
   variation couldn't be tried?
2. **Nothing says when the search for rivals stopped at its ten pairs.** Take 400 fish with a chance
   of 0.08 a day, and give each day's list twice. The interval across models held the truth in 55 of
   60 studies of ten days, 15 of twelve days, and none of twenty. One of those says 19.2 (10.5 to
   32.5) unseen, where 72 were. Should the report say that it stopped with pairs still to add?
3. **`across_models_without` can print `0.0 (0.0 to 0.0)`,** as for A 20, B 30, AB 10 and C 200,
   without C. It reads as "everything was found" just when the lists disagree most. This is the open
   question in NOTES.md.
4. **A numerical failure can drop a plausible rival, and narrow the interval.** Take A 1, B 50,598,
   D 52,892, AB 53,374, AC 55,965, BD 2, ABC 1, ABD 2, ACD 2 and BCD 2. The best pairs with strong
   variation are excluded, though their AIC is only 2 above the best, and they allow over 1e18
   unseen. The upper limit across models is 7.7e12. It's rare (2 of the 4,300 lopsided tables had a
   failure), and either limit is too large to act on.
