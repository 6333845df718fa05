# How a fit passes through these files
This folder has the arithmetic. It knows lists only by their positions, so a model's pair of names
arrives as a *link* between two positions. `Tally.fit`, in ../fits.stet, takes a model through the
first three steps below, and the third calls the fourth many times.

| Step | Without variation | With variation |
|-|-|-|
| 1. Lay the model out. | groups.stet | designs.stet |
| 2. Decide whether the overlaps identify it. | identify.stet | identify_variation.stet |
| 3. Find the estimate and its limits. | profile.stet | profile_variation.stet |
| 4. Fit the table for one unseen count. | loglinear.stet | loglinear_variation.stet |

1. `groups.split` puts lists that are linked into a group, with a small table of its own. Variation
   ties the groups together, so `designs.lay_out` keeps the whole patterns as well. A model that's
   too large is excluded here.
2. `identify.freedom` decides whether the unseen count can grow without limit, or vanish, at no cost
   to the fit. It uses the simplex method, in exact integers. `identify_variation.leeway` also lets
   the strength of the variation change. If the count can do both, the model is excluded as
   `not_identified`.
3. `profile.solve` finds the unseen count with the lowest deviance, and the counts on each side at
   which the deviance has risen by a cutoff. roots.stet finds those crossings. A model with
   variation is first solved without it, and `profile.solve_with_variation` starts from that answer.
4. Each count that's tried completes the table, which `Table.fit` then fits by Newton's method.
   polish.stet carries a fit without variation on when the likelihood is almost flat. chains.stet
   gives a fit with variation its sums over all the patterns, without listing them.

If the arithmetic fails in any step, the model is excluded as a `numerical_failure`.

A function whose name is `solve` finds a model's estimate and limits, and `solve_equations` solves
the linear equations of one Newton step. "The search" means only the path of rivals in
../rivals.stet.
