# Reviews

## 2027-01-08, of commit 975e169
I called the package from a throwaway program. Options were the defaults unless given, and spans below start at 0.

These turned up nothing:
- 6,000 samples with rare categories, ties, late entry, strata and names, each coded in three ways. No comparison changed.
- 463 fits with their comparisons, curves and paths, against a separate textbook model with pulls by reweighting.
- Ten shapes of drift on all four time scales, no factors, one span, and factors from 5e-324 to 1e308.
- 100,000 strata, 300,000 spans at three times, more factors than cases, and the million-span benchmark.

### Bugs, worst first
**1. A comparison that reverses over time gets no warning, if both of its factors are infinite.**
- Input: 3 basic subscribers are censored at 100. Of 60 on pro, one cancels at each of 1 to 30, and 30 are censored at 100. Of 35 on plus, one cancels at each of 31 to 60, and 5 are censored at 100. Fit the factors plus and pro, and compare (0, 1) with (1, 0).
- Right: some sign that the figure is only an average, since README.md says to check `warnings()` for that. With the factors basic and pro, the same comparison comes with "its effect reverses over time", and `overall_trend` has p = 3e-14.
- Got: 0.697, with 0.416 to 1.167 and p = 0.17, which reads as no difference. `overall_trend` is none, and the only warnings are that plus and pro run toward infinity. A flagged effect is meant to have no trend, but README.md offers this very comparison, and doesn't say that it goes untested.

**2. A fit takes minutes if the value of a category that has no factor had no events.**
- Input: spans i = 0 to 19,999 stop at 1 + (37i mod 701). The first three are censored, and are model 0. The rest are model 1 + (i mod 199), and end in an event if 3 divides i. The factors are 0 or 1 for each of models 1 to 199, and then (53i mod 1009) / 100.
- Right: about the 19 seconds that the same data takes when model 1 goes without a factor instead. The comparisons are the same either way.
- Got: 466 seconds. With 101 models (i mod 100), it's 39 seconds against 3.

**3. A factor that never varied is ignored in predictions and comparisons, if its values are tiny.**
- Input: the 21 subscribers of tests/plans.tests, with the factors plus, pro and a dose that's 1e-10 for all, as a concentration in moles a liter might be. Ask for the survival of (0, 1, 5e-10), and compare it with (1, 0, 1e-10).
- Right: both are refused as `:not_estimable`, since the dose is redundant and the data says nothing about five times as much. They are refused if the doses are written as 1 and 5. The limits in NOTES.md go by spreads, and this dose has none.
- Got: a curve with intervals (0.824 at time 1), and 5.851 with 1.583 to 21.622, as if the dose were known to do nothing.

**4. A finite effect is flagged as infinite beside a rounded copy of its factor.** This is rare, and I saw it only with 100 cases or fewer.
- Input: spans i = 0 to 19 stop at i + 1, in an event unless i mod 4 is 3. The factors are prototype (1 for i = 0, and otherwise 0), an age in days of 7000 + (11155i mod 23003), and that age / 365.25, rounded to 9 places.
- Right: years is redundant and days has a multiplier of 1.000111 (p = 0.036), as with 10 places. Or the fit fails as `:nearly_redundant`, as with 8 places or without span 0 and its factor. In 80-digit arithmetic, both ages have a finite best value, so rule 3 rules out the flag.
- Got: the fit succeeds, and says that days runs toward infinity and years toward 0. The same happened in 5 of 289 drawn samples with a Julian date, a duration and their sum.

### Known gaps that could hurt, for the owner to decide
- **Survival stays level where nobody was watched.** Add one subscriber who's seen from 100 to 101 to those 21, whose last exit is at 12. Basic's curve then gives 0.420 at time 100, with the interval that it had at 11. A mistyped time would do that. A stratum with no events gives every case a survival of 1. Neither has a warning.
- **A factor that only one named case has looks far too sure.** In 400 fleets of 30 machines of differing proneness, such a factor with no effect had p < 0.05 in 187. README.md gives this limit, but the fit gives no warning.
- **The open question in NOTES.md is as described.** With nobody on pro, and the factors basic and plus, basic's effect is 0.620 but (1, 0) against (0, 0) is refused. Refusing looks like the safer answer.

A million unnamed spans with 10 factors took 23 seconds here, where README.md says 10 to 15.
