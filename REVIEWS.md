# Reviews

## 2027-01-08, of commit 975e169
I called the package from a throwaway program. Options were the defaults unless given, and spans below start at 0.

These turned up nothing:
- 6,000 samples with rare categories, ties, late entry, strata and names, each coded in three ways. No comparison changed.
- 463 fits with their comparisons, curves and paths, against a separate textbook model with pulls by reweighting.
- Ten shapes of drift on all four time scales, no factors, one span, and factors from 5e-324 to 1e308.
- 100,000 strata, 300,000 spans at three times, more factors than cases, and the million-span benchmark.

### Bugs, worst first
**1. A comparison that reverses over time gets no warning, if both of its factors are infinite.**
- Input: 3 basic subscribers are censored at 100. Of 60 on pro, one cancels at each of 1 to 30, and 30 are censored at 100. Of 35 on plus, one cancels at each of 31 to 60, and 5 are censored at 100. Fit the factors plus and pro, and compare (0, 1) with (1, 0).
- Right: some sign that the figure is only an average, since README.md says to check `warnings()` for that. With the factors basic and pro, the same comparison comes with "its effect reverses over time", and `overall_trend` has p = 3e-14.
- Got: 0.697, with 0.416 to 1.167 and p = 0.17, which reads as no difference. `overall_trend` is none, and the only warnings are that plus and pro run toward infinity. A flagged effect is meant to have no trend, but README.md offers this very comparison, and doesn't say that it goes untested.

**2. A fit takes minutes if the value of a category that has no factor had no events.**
- Input: spans i = 0 to 19,999 stop at 1 + (37i mod 701). The first three are censored, and are model 0. The rest are model 1 + (i mod 199), and end in an event if 3 divides i. The factors are 0 or 1 for each of models 1 to 199, and then (53i mod 1009) / 100.
- Right: about the 19 seconds that the same data takes when model 1 goes without a factor instead. The comparisons are the same either way.
- Got: 466 seconds. With 101 models (i mod 100), it's 39 seconds against 3.

**3. A factor that never varied is ignored in predictions and comparisons, if its values are tiny.**
- Input: the 21 subscribers of tests/plans.tests, with the factors plus, pro and a dose that's 1e-10 for all, as a concentration in moles a liter might be. Ask for the survival of (0, 1, 5e-10), and compare it with (1, 0, 1e-10).
- Right: both are refused as `:not_estimable`, since the dose is redundant and the data says nothing about five times as much. They are refused if the doses are written as 1 and 5. The limits in NOTES.md go by spreads, and this dose has none.
- Got: a curve with intervals (0.824 at time 1), and 5.851 with 1.583 to 21.622, as if the dose were known to do nothing.

**4. A finite effect is flagged as infinite beside a rounded copy of its factor.** This is rare, and I saw it only with 100 cases or fewer.
- Input: spans i = 0 to 19 stop at i + 1, in an event unless i mod 4 is 3. The factors are prototype (1 for i = 0, and otherwise 0), an age in days of 7000 + (11155i mod 23003), and that age / 365.25, rounded to 9 places.
- Right: years is redundant and days has a multiplier of 1.000111 (p = 0.036), as with 10 places. Or the fit fails as `:nearly_redundant`, as with 8 places or without span 0 and its factor. In 80-digit arithmetic, both ages have a finite best value, so rule 3 rules out the flag.
- Got: the fit succeeds, and says that days runs toward infinity and years toward 0. The same happened in 5 of 289 drawn samples with a Julian date, a duration and their sum.

### Known gaps that could hurt, for the owner to decide
- **Survival stays level where nobody was watched.** Add one subscriber who's seen from 100 to 101 to those 21, whose last exit is at 12. Basic's curve then gives 0.420 at time 100, with the interval that it had at 11. A mistyped time would do that. A stratum with no events gives every case a survival of 1. Neither has a warning.
- **A factor that only one named case has looks far too sure.** In 400 fleets of 30 machines of differing proneness, such a factor with no effect had p < 0.05 in 187. README.md gives this limit, but the fit gives no warning.
- **The open question in NOTES.md is as described.** With nobody on pro, and the factors basic and plus, basic's effect is 0.620 but (1, 0) against (0, 0) is refused. Refusing looks like the safer answer.

A million unnamed spans with 10 factors took 23 seconds here, where README.md says 10 to 15.

## 2027-01-08, second review, of commit e5d3b36
I added the package to a throwaway program, and looked where the review above didn't. The code is the same, so its four bugs still stand. Options were the defaults unless given, and spans below start at 0.

These turned up nothing:
- Drift warnings in 120 to 300 samples each of matched pairs, 20 factors, a category of 15 values, columns for before and after, a factor times the month, accumulated wear, polynomials, interactions, and groups that can't end at first or at last.
- 20,000 samples with money, years, timestamps, counts, shares and their sums and products. None had a NaN, and the 21 that failed all had squares or products.
- Negative zero as a time or a factor, control characters in factors' names, and a factor that nearly orders the events.
- The time taken by 200 values of a category of which 60 had no events, by 300,000 spans in one named case, and by 1,000 paths from one model.

I also refitted 26,000 such samples with their factors reordered and in other units. Of those, 122 were then refused, and the ones I looked at had nearly redundant factors. Just 11 gave another answer. Most were a named fit's `overall`, with a timestamp beside a sum of factors (p = 0.037 against 0.185), and I didn't count that as a bug.

### Bugs, worst first
Below, a *group* of n cases has no censoring, and case i = 0 to n - 1 ends when its cumulative hazard reaches -ln(1 - (i + 0.5) / n).

**1. An effect that clearly fades in every stratum is called steady, or is said to grow, if one stratum's cases last longer.**
- Input: there's one factor, and each of two strata has a group of 1,000 with a value of 0 and a hazard of 1, and a group of 1,000 with a value of 1. In stratum a, that group's hazard is 2 until time 0.5, and then 1. In stratum b it's 4 and then 1.5. Then multiply all of b's times by 12, as for yearly plans beside monthly ones.
- Right: "its effect fades over time", by rule 6 of NOTES.md, whose exceptions don't cover this. README.md says that a span is only compared with those of its own stratum. Alone, a fades with p = 8e-11 and b with p = 4e-12. Together without the 12, they have the same risk sets and multiplier, and fade with p = 2e-31.
- Got: 1.995 and `:steady`, with p = 0.95 for both the trend and `overall_trend`, and no warning. It's steady on all four time scales.
- With 5 and then 2 in b, which alone fades with p = 3e-7, the warning is "its effect grows over time" (p = 0.015). In 400 drawn samples of 1,200 cases in each stratum, with 4 and then 2 in b, it was steady in 292, grew in 107 and faded in 1.
- Steady effects get a false warning too. With 2 throughout in a and 3 throughout in b, each is steady alone (p = 0.99 and 0.98), but together the effect "grows over time" (p = 3e-5).
- The published test pools the strata's times too, so the owner might accept this as a limit. But neither README.md nor NOTES.md gives it.

**2. A fit takes minutes if a case's duration is among the factors.** That's a common slip, as with a column for tenure, and it's what the flag for an infinite effect should catch. It may be akin to bug 2 above, but needs no category and few factors.
- Input: spans i = 0 to n - 1 stop at 1 + (7919i mod n), in an event unless 3 divides i. Factor j = 0 to k - 1 is ((i²(j + 2) + i(31j + 7)) mod 1009) / 100, and the last factor is the stop itself.
- Right: the flags within seconds. With n = 100,000 and k = 30, the fit takes 7 seconds if the last factor is the stop / 30, rounded down, and flags that as infinite. It takes 3 if that factor is 53i mod n.
- Got: 209 seconds, and then the flags. With a million spans and k = 10, it's 217 seconds against 13. With 20,000 and k = 40, it's 53 against 1.

**3. A large stratum that says nothing about any effect gets a steady one blamed for a related one's drift.** I saw it only where that stratum had about 15 or more times the other's events.
- Input: stratum a has groups of 2,000 with the factors (0, 0) and (1, 1), and groups of 400 with (0, 1) and (1, 0). The hazard is 1, doubled throughout by the second factor, and multiplied by 7 from time 0.2 to 0.6 by the first. Stratum b has 100,000 cases with (0, 0), and case i has its event at 200 + (i mod 1000).
- Right: the second effect is steady, by rule 6, as it is with stratum a alone (p = 0.97). No factor varies in b, and its multiplier is 1.989 either way.
- Got: "its effect grows over time", with p = 0.0003. In 200 drawn samples like this, a steady effect was warned about 55 times with b and 11 times without it. README.md's figure for such a pair is about 10%.

### A known gap that could hurt, for the owner to decide
- **An effect that rises and then falls can be called steady, however large the change.** Take a group of 1,000 with a hazard of 1, and another whose hazard is 7 from time 0.2 to 0.6 and otherwise 1. The summary has 3.080, with 2.793 to 3.398, and "steady" (p = 0.48), with no warning. Rule 6 only promises fades and growth, and README.md says that steady means no significant change. It doesn't say that the test only looks for a change in one direction.
