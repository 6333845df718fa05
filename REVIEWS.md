# Reviews

## 2027-01-09, at 3e579c0
I found no wrong fit, panic or lost key. I found one slow case, and one where the intervals miss
more often than README.md says.

### What I tried
All of it went through a built caller that isn't committed.
- About 54,000 models of two to nine lists, with and without variation, against a separate fit in
  quad precision. The estimates, limits, deviances and exclusions agreed.
- 20,000 studies of two to eight lists, each again with an empty list, at another confidence, and
  with its lists shuffled. Only shuffling changed an answer, in 315. The 14 that I looked at have
  two or three patterns, where ties are to be expected, and a tie goes by order.
- 1,900 studies of 7 to 60 lists with fixed models, shuffled among empty lists, and 4,300 lopsided
  tables without one list, against counting the others again. All agreed.
- 3,000 studies of 9 to 60 lists, many of them nested or nearly alike. None had a numerical failure,
  and the slowest took 23 s.
- No lists, one list, only empty lists, a list given twice, and confidences next to 0 and 1.
- Populations of a known size, on up to 365 lists, for coverage and for time.

### Bugs
1. **The default rivals take minutes on many lists when some members are shy.**
   - Input: 10,000 fish over 365 days, about 460 caught a day. Each fish has its own chance, the
     same on each day, with the log odds of 0.03 plus a standard normal draw. Call `compare()`.
   - Right: well under a minute. Catches of that size from fish that are alike (a chance of 0.047)
     take 36 s, for only nine fewer rivals. README.md gives 5 s for 365 short lists, and doesn't
     warn that the time depends on the overlaps.
   - It took 358 s. With the log odds of 0.02 plus 1.5 times the draw, it took 508 s. For 20,000
     fish over 120 days (0.05, plus one draw), it took 74 s, against 5 s when they're alike (0.07).
     These ran beside other work, with a core each.
2. **A 95% interval can hold the truth only 82% of the time, when the model is right and the
   population is large.**
   - Input: two independent catches of 43 from 1,000 fish. Weigh each possible overlap by its exact
     (hypergeometric) chance.
   - Right: about 95%, by rule 5 of NOTES.md. README.md's only exception is 89%, "when the
     population is tiny or only about two are missed". Here over 900 are missed.
   - The interval holds 1,000 only if the overlap is 1 to 4, which is 82.2% of studies. With no
     overlap (A 43, B 43), it says that the total is at least 1,006.0. Two catches of 140 from
     10,000 give 84.9%, and two of 100 from 5,000 give 85.6%. In each, about two keys are expected
     on both lists. The limits are the ones that README.md's method gives, so it may be the promise
     that has to change.

### For the owner to decide
These are gaps that README.md or NOTES.md names, and that could hurt a user.
1. **A 61st list turns a good interval into a narrow, wrong one.** Take 400 fish, with the log odds
   of 0.02 plus a standard normal draw. The interval across models held the truth in 52 of 60
   studies of 60 days, and in none of 60 studies of 61 days. One of those says 24.1 (13.9 to 36.8)
   unseen, where 131 were. The only sign is two `Excluded` lines below some 1,800 rivals, and
   `across_models()` and `across_models_without` give none. Should there be no upper limit when
   variation couldn't be tried?
2. **Nothing says when the search for rivals stopped at its ten pairs.** Take 400 fish with a chance
   of 0.08 a day, and give each day's list twice. The interval across models held the truth in 55 of
   60 studies of ten days, 15 of twelve days, and none of twenty. One of those says 19.2 (10.5 to
   32.5) unseen, where 72 were. Should the report say that it stopped with pairs still to add?
3. **`across_models_without` can print `0.0 (0.0 to 0.0)`,** as for A 20, B 30, AB 10 and C 200,
   without C. It reads as "everything was found" just when the lists disagree most. This is the open
   question in NOTES.md.
4. **A numerical failure can drop a plausible rival, and narrow the interval.** Take A 1, B 50,598,
   D 52,892, AB 53,374, AC 55,965, BD 2, ABC 1, ABD 2, ACD 2 and BCD 2. The best pairs with strong
   variation are excluded, though their AIC is only 2 above the best, and they allow over 1e18
   unseen. The upper limit across models is 7.7e12. It's rare (2 of the 4,300 lopsided tables had a
   failure), and either limit is too large to act on.

## 2027-01-09, at 2edde0b
A second look, at what the review above left out. I found no wrong count, panic or lost key. I found
another slow case, which breaks a limit in NOTES.md, and a small fault in the printed report.

### What I tried
All of it went through a separate project that added the package, and isn't committed.
- README.md's example, the messages of the three failures, and `stet prove deps`, which passes.
- Keys that are records, variants, tuples, lists and borrowed text. `models_from` with each `most`,
  no models at all, and list names that are blank, wide or have control characters.
- Sixty lists of 30 keys, in about 45 shapes: equal, sliding, in ponds, or around a shared core.
- My own models on up to 60 lists, in chains or cliques of ten, with and without variation. Each
  took under 2 s.
- 3,200 studies of 400 fish over twelve days, with chances from 0.002 to 0.99. None had a numerical
  failure.
- Coverage when a model with variation is the right one (94.6% to 98.6%, on 3 to 8 lists), and
  across models with three dependent pairs (89% to 99.5%, on 4 to 11 lists). With 2.1 of 5,000
  expected to be missed, it was 87% of 1,000 studies, which belongs with bug 2 above.
- 3,200 sparse tables for plausible rivals that allow any count, and 559 of five lists against all
  1,024 choices of pairs.
- Size. A million keys took 9 s on 30 lists, and 71 s on 60. One model on 20,000 lists of ten keys
  took 5 s and 3.8 GB.

### Bugs
1. **The default rivals are slow on short lists that share a few keys and nothing else.**
   - Input: sixty lists of 30 keys. Keys 0 to 4 are on all of them, and each has 25 of its own, as
     when all the reviewers find the obvious defects, and the rest are rare. Call `compare()`.
   - Right: "at most about 5 seconds", by NOTES.md. Sixty lists drawn evenly from 400 keys took
     0.8 s here. README.md gives 5 s for 365 short lists, and 365 drawn from 2,000 took 7 s.
   - It took 30 s, with nothing else running. With ten shared keys it took 25 s, and with the other
     25 drawn from 20,000 it took 10 s. 120 lists like the first took 114 s, against 0.5 s when
     drawn from 2,000. I stopped 365 of them after 570 s, though they have only 9,130 keys. It may
     share a cause with bug 1 above, so try both on any cure.
2. **A list's name can break the `Excluded` lines of the printed report.**
   - Input: `Ann` with keys 1 to 6, and `"Bo\r"` with 1, 2, 3 and 7, as when the names come from the
     header of a file with CR LF line ends. Print `compare()`.
   - Right: one line that names the excluded model, by rule 3. The tables above it replace control
     characters.
   - It prints `Excluded Ann*Bo`, a raw CR, and then the reason, which on a terminal overwrites the
     name. Escape codes get through too. The name `"Bo\nTotal across models   7.0 (7.0 to 7.0)\n"`
     adds that false line to the report.

### For the owner to decide
These are gaps that README.md or NOTES.md names, and that could hurt a user.
1. **One key that's on every list can put the whole interval far above the truth.** Take twelve
   lists of 25 keys, drawn evenly from 1,995. The interval across models held the truth in 98 of 100
   studies. Add one key to all twelve, such as an obvious defect or a stray header, and it held it
   in none. Where 1,710 were unseen, 2720.4 (1426.7 to 66696.6) became 16029.4 (7445.1 to 135989.6).
   README.md says that real variation may be of neither kind, but presents the harm as a wider
   interval, and here the lower limit is wrong. Should the report say when even the best model fits
   badly?
2. **The 96% for shy fish depends on the chance of a catch.** With the same 400 fish, twelve days
   and spread of 1, but a chance of 0.6, the interval held the truth in 61 of 100 studies. With a
   spread of 2, it held it in 80 at a chance of 0.08, and in 7 at 0.9. One of those says 24.0 (9.5
   to 48.6) unseen, where 4 were. Should README.md say how narrow its test is?
3. **A rival that fits as well as the best, and allows any count, widens nothing.** B 8, D 10,
   AB 11, CD 11, ABC 7 and ACD 6 give `0.0 (0.0 to 2.8)` across models, though
   `A*B + A*C + B*D + C*D` ties for the lowest AIC and allows any count. It's printed as excluded,
   with no AIC, just like one that fits badly. B 11, C 8, AB 12, AC 9 and ABC 3 give an upper limit
   of 2.9, and one more key on ABC gives none. Should rule 6 cover a plausible rival of this kind?
4. **The search for rivals can miss a better model that disagrees entirely.** A 29, B 2, C 7, D 19,
   AC 4, AD 3 and ABCDE 18 give 152.4 (63.6 to 10345.6) across models, with a best AIC of 26.5.
   `A*C + A*D + B*C + B*E + D*E` has 22.7, and says at least 23,247.9. In 17 of the 559 tables, the
   default rivals gave an upper limit where all 1,024 choices of pairs gave none. Should five lists
   get every choice?
