# cox
Finds which factors bring an event sooner, such as a breakdown or a canceled subscription, even though many cases haven't ended yet. It fits Cox proportional hazards models with strata, tied times, late entry and factors that change. You get risk multipliers with intervals, a test of whether each effect holds steady, comparisons of one case with another, and predicted survival for new cases.

Add it to your program with `stet add PATH/TO/THIS/FOLDER stats/cox`.

```stet
import stats/cox { Span }

fn main() {
  spans = [
    Span { stop: 3.0, outcome: :event, factors: [3.0] },
    Span { stop: 5.0, outcome: :event, factors: [1.0] },
    Span { stop: 9.0, outcome: :censored, factors: [1.0] },  // It's still running.
    Span { start: 4.0, stop: 8.0, outcome: :event, factors: [2.0] },  // It was first seen at 4.

    // This machine's load went up at 6.
    Span { stop: 6.0, outcome: :censored, factors: [0.0] },
    Span { start: 6.0, stop: 7.0, outcome: :event, factors: [2.0] },
  ]

  model = cox.fit(["load"], spans)
  Console.print(model.summary())
  if model.survival([1.0]).at(6.0) is some(survival) {
    Console.print("chance of lasting to 6: {survival.probability.to_fixed(2)}")
  }
}
```
```
factor  multiplier     95% interval      p  over time
load         3.896  0.604 to 25.146  0.153  steady
chance of lasting to 6: 0.80
```
demo/main.stet is a larger example, with strata, an effect that fades and one that's infinite. Build it with `stet build demo/main.stet -o tmp/demo`.

## The data
A span is a stretch of time over which one case's factors stayed the same. It's at risk after its `start`, up to and including its `stop`. When a factor changes, end the span as `:censored` and begin another. `span.split_at(time)` makes the two pieces. A span may name a `stratum`, such as a site, and is then only compared with spans of that stratum. Factors are numbers, so give a category a factor of 0 or 1 for each of its values but one.

A fit depends only on the risk sets. So it's the same, with the same warnings, whether a case comes as one span or in adjoining pieces with the same factors, such as a row for each month. Nor does any estimate or trend change if you add spans that are at risk at no event of their own stratum. The one exception is the `:kaplan_meier` time scale, where it pools strata. A stratum with no events, or any span that's only at risk at another stratum's events, may still move that scale, and so the tests of steadiness on it. Those same spans may bring or lift its refusal, which is described below.

An event at the very time that its span starts is refused. A case may have several events, each ending a span, but they count as independent unless you name the cases. Without names, if some cases are prone to repeats, the intervals and p-values will look surer than they should.

## Named cases
A span may name its `case`, as in `Span { stop: 3.0, outcome: :event, factors: [3.0], case: "pump 7" }`. Names are compared exactly, and an empty one is no name. Name every span or none, or the fit fails as `:mixed_naming`, with the first span that differs from span 0.

Two spans of one case in one stratum may not share a stretch of time, so a duplicated row is caught. The fit fails as `:overlap`, with the name, the first listed span that overlaps an earlier one, and the first that it overlaps. Adjoining spans, gaps and spans of no length are fine. So is overlap across strata, such as one for each kind of failure, and that's still one case. Bad options, factor names and spans are reported first, then mixed naming, then overlaps, then the other refusals.

`model.cases` lists each case once, in order of first appearance, with its `name` and its `pulls`, one for each factor. A pull is how fast the coefficient moves as that case's weight rises from 1, over all its spans and strata (its dfbeta), by the chosen handling of ties. It's none for an infinite or redundant effect, and beside those it goes by the finite effects' own risk sets. A case in no risk set has pulls of 0.

Names change no multiplier, survival or flag. Each measure of uncertainty is the more cautious of the unnamed one and one that goes by cases, and drifts, warnings and the summary follow it:

| Figure | By cases |
|-|-|
| A standard error, with its interval and p-value | The root of the sum of the squared pulls. |
| A comparison's standard error | The root of the sum of the cases' squared pulls on its coefficient. |
| The variance at each step of a curve or path | The sum of the cases' squared pulls on its cumulative hazard, through both baseline and coefficients. |
| The variance of a trend's score, or of one side of a reversal's | The sum of the squares of the cases' shares of it. The score and the trend's `change` stay the same. |
| `overall` and `overall_trend` | The robust score statistic, with the same degrees of freedom. |

In 400 simulated fleets of 150 machines of differing proneness, the 95% interval missed 147 times without names and 16 with them, and a steady effect was warned about 153 and 24 times. There are two limits:
- **Few cases, or a factor that few have, can still look too sure.** The sums of squares aren't centered or corrected for small samples, and no fit is refused for having few cases. Few cases can also hide a real drift, since a chi-square by cases is never above their number. So at the default significance, three named cases or fewer can't show a drift: every trend is steady, with no warning.
- **With repeats, a curve describes a case of average proneness.** It isn't the share of a mixed fleet that will last, and its interval doesn't cover how much cases differ.

## The model
| Name | What it gives |
|-|-|
| `effects` | Each factor's `name`, `estimate` and `trend`. |
| `cases` | Each named case's `name` and `pulls`. It's empty without names. |
| `warnings()` | A sentence for each effect that's infinite, redundant or not known to hold steady, and one for a change that can't be put down to any single effect. |
| `summary()` | A table of the effects, followed by the number of named cases, if any, and the warnings. |
| `compare(first, second)` | What one case's risk is as a multiple of another's. See Comparing two cases. |
| `survival(factors, stratum)` | A new case's curve, with `at(time)`, `median()` and `steps`. |
| `survival_along(periods)` | The same for a case whose factors will change, or that has already lasted a while. |
| `overall`, `log_likelihood` | The likelihood ratio test of all the factors (or the test by cases, if that's more cautious), and the log partial likelihood. |
| `overall_trend` | A test of whether any effect changes over time, or any gap that the data fixes between flagged ones. |

An `estimate` is one of these:
- `:finite(multiplier)` has what one more unit multiplies the risk by, as its `value`, with an `interval`, `coefficient`, `standard_error` and `p_value`. `effect.multiplier()` returns it, if there is one.
- `:infinite(way)` means that the fit keeps improving as the effect grows, as for a group with no events. The way is `:sooner`, `:later` or `:either_way`. The other effects are still estimated.
- `:redundant` means that the factor adds nothing to those listed before it, and was left out. A finely rounded copy of a factor is either redundant, or gets the fit refused as `:nearly_redundant`.

A `trend` has a `p_value`, and a `drift` of `:steady`, `:fades`, `:grows` or `:reverses`. Steady only means that no change was significant, and a brief reversal at either end may be named a fade or growth. To model a drift, split the spans at some time, and give the factor one column for before it and one for after.

When factors nearly always go together, the data may not say which of them is changing. If `overall_trend` is significant and no single effect is found to drift, each stays `:steady`, and the warnings and the summary end with "some effect changes over time, but the data can't say which". That sentence is left out once any effect is found to drift, so a second change among such factors can go unmentioned.

`fit` fails with a `FitProblem`, a prediction with a `PredictionProblem` and a comparison with a `ComparisonProblem`, and each prints as a sentence. A prediction that depends on an infinite effect is refused, since it would promise certain survival or certain failure. If a factor never varied, a prediction for another value of it is refused too, however small the values are, and so is a comparison of cases that differ in it. A difference that's only the values' own rounding, as between 0.3 and 0.1 + 0.2, doesn't count.

A rare group that all ended first doesn't cost the other cases their curves. Two cases are *comparable* if the ratio of their risks depends on no infinite or redundant effect. A new case is *ordinary* in a stratum if cases comparable with it have more than half of that stratum's events. An event of a case that isn't comparable with it then adds no hazard, uncertainty or step to its curve, provided that one that is comparable was at risk at that event. If none was, or if the new case isn't ordinary, the prediction is refused at that time. Each period of a path goes by its own factors and stratum.

`fit`'s third argument is an `Options`:

| Option | Default | What it sets |
|-|-|-|
| `ties` | `:efron` | How tied events are handled. The other way is `:breslow`. |
| `confidence` | 0.95 | The confidence of every interval. |
| `significance` | 0.05 | The p-value below which an effect isn't steady. |
| `time_scale` | `:rank` | The scale for trends. The others are `:kaplan_meier` (R's default), `:time` and `:log_time`. |
| `max_steps` | 100 | The most steps of Newton's method. |

A multiplier has Wald's interval, and survival a log-log interval that counts the uncertainty in both the baseline and the coefficients.

### The test of steadiness
The test of steadiness is Grambsch and Therneau's score test, and unless several strata are tested apart, `overall_trend` and a one-factor fit match its published figures. With several factors, each effect's figures differ from those, as from R's `cox.zph`. That tests one effect while holding the others steady, so it blames a factor for the drift of a related one. Here the others may change too, and only what they can't explain counts. In the ovarian cancer trial, on the `:kaplan_meier` scale, age and status get chi-squares of 1.26 and 2.94, where the published ones are 0.70 and 2.37.

The other effects needn't change in a straight line, since a stratum's events are divided into as many as 16 stages, and they may take a new course in each. The effect that's being tested keeps one coefficient throughout. The p-values are still approximate. In simulations at a significance of 0.05, a steady effect was usually warned about in 5 or 6% of samples. That rose to about 10% with only a few events for each factor, for or beside a factor that's very rare or has a very long tail, and in large samples beside a closely related measurement whose effect jumps severalfold.

One case can spoil that. Say that it's far out on a factor whose effect reverses, and lasts through a time when the other cases say that it should have ended at once. No coefficient suits both it and them, so a related factor is blamed. With one such case among 600, at 8 standard deviations, a steady effect was warned about in 18 to 94% of samples, by which side it was on. Such a case can also make its own factor's steady effect seem to fade, as it did in up to 25%. So check extreme values before you trust a warning, and never pass a code for "missing" as a value.

Very coarse times can spoil it too, since effects look weaker when much of a risk set ends at once. With only four distinct times, a steady effect beside one that reversed was warned about in 27% of samples.

The `:kaplan_meier` scale stands still once nearly all of the early cases have ended, and misses any change after that. That can be soon if cases have repeated events, or if only a few are at risk at the first events. So a fit on it fails as `:scale_runs_out` if more than a tenth of all events come at times just before which the pooled survival is already below 1%. Use `:rank` for such data. The scale can still be weak just short of that limit.

### Trends in strata
Only change within a stratum counts. Each stratum has its own timeline, from its first event to its last, and an effect may be stronger in one than in another. So an effect that fades among both monthly and yearly plans is said to fade, and one that's steady within each is steady. The strata share one slope, and a trend's `change` is a mean of theirs.

**A stratum is small if it has fewer events than the largest of 30, ten for each fitted factor, and a third of the square root of the number of all events.** Small strata, such as matched pairs, can't show a change by themselves, so they're pooled and tested as one. Among them, a difference in both pace and effect can still hide a drift or invent one.

- A stratum, or the pool of small ones, goes by `:rank` if it has less than a sixteenth of the events, or if its own `:kaplan_meier` scale runs out.
- If an effect clearly harms in some strata and helps in others, the two sides are tested apart. The trend is that of the clearer side, with its p-value doubled. Strata that each have less than a sixteenth of the events are all taken to be on one side, so opposite drifts among those can cancel, as they can in `overall_trend`.
- With 50 to 250 strata of 30 to 100 events each, a steady effect was warned about in 5 to 11% of samples, and in 22% when the strata differed and some were just small enough to be pooled.

### Time and memory
A million spans with 10 factors take 18 to 25 seconds and about 700 MB, as measured by bench/main.stet. Each effect that drifts adds up to about half as much again, so they take five times as long if all do.

A factor that orders the events, such as a case's own duration, is flagged as infinite in up to about five times as long as an ordinary fit takes, as measured by bench/ordering.stet.

With names, they take about twice as long and up to 2 GB. A whole curve takes about twice as long too. A path takes about a second however many periods it has, and up to about 40 ms more each time that it changes stratum. Names cost most where they keep rows from being joined: a million adjoining rows with few changes of factors, each named as a case of its own, take 6 seconds instead of 1.

## Comparing two cases
`model.compare(first, second)` takes the factors of any two cases, seen or not, which are taken to be in the same stratum at the same time. It returns the first's risk as a multiple of the second's, as a `Multiplier`.

```stet
model = cox.fit(["plus", "pro"], spans)
found = model.compare([0.0, 1.0], [1.0, 0.0])  // Pro against plus.
Console.print("{found.value} ({found.interval.low} to {found.interval.high})")
```

Its `coefficient` is the sum of the fit's coefficients, each times the first case's value less the second's. Its `standard_error` allows for how those vary together, and its `value`, `interval` and `p_value` follow as an effect's do, at the fit's confidence. A case against itself is exactly 1, with a p-value of 1. It has no trend, and **it's only an average if an effect drifts**, so check `warnings()` too. It takes a few microseconds with 10 factors, however many spans or named cases there were.

| It fails as | When |
|-|-|
| `:bad_first(flaw)`, `:bad_second(flaw)` | That list doesn't have one finite number for each factor. The first is checked first. |
| `:not_estimable` | The ratio depends on an infinite or redundant effect, so the data doesn't fix it. `effects` says which those are. |
| `:too_extreme` | A difference, the coefficient or its standard error is too large to hold in a float. |

Cases may differ in flagged factors and still be compared. If nobody on the basic plan canceled, plus and pro are both infinite, but pro against plus is given. Neither has a trend, but `overall_trend` covers their gap, so a change in it brings the warning that some effect changes over time. If every plan has a factor, the last is redundant, but any two plans are compared. Cases that break the relation which made a factor redundant are refused, even if they only differ in a finite factor. So one more degree Celsius is refused if Fahrenheit is a factor too, and stays the same.

## Accepted limits
None of these brings a warning.
- **The test of steadiness looks for change in one direction.** An effect that rises and falls back can be called steady, however large the change.
- **Opposite effects in lesser strata can hide a drift.** Among strata that each have under a sixteenth of the events, an effect that harms in some and helps in others can be called steady though it fades in all. With 20 such strata, it was in 98 of 100 samples.
- **Survival stays level where nobody was watched, and is 1 in a stratum with no events.** So one mistyped late time can stretch a curve far beyond the real data.
- **A factor that few named cases have can look too sure.** Its interval is then too narrow, and its p-value too low.
- **A category of hundreds of values is slow if the one without a factor had no events.** With 200 values and 20,000 spans, a fit takes about 50 seconds instead of 16. Leave a common value without a factor instead.
- **A gap of about a billion spreads on a finite factor can hide flagged differences in a comparison.** Two such cases may get a multiplier although it depends on an infinite or redundant effect.
- **Half a million unrounded durations are too many for a factor.** The fit may be refused as ill conditioned, or other factors may be flagged as running one way where either way is right.
- **A coarsely rounded copy of a factor can be flagged as infinite.** That happens in a small sample, if its rounding orders the events.

## What's proved
Each proof is about the calls that return. None says that sound data gets a fit, a curve or a comparison, or that a figure is right. That's only tested.

**Risk sets**

A risk set is the cases at risk at one event time, and a fit keeps each stratum's in a table. With names, the figures by cases are worked out from a second set of tables. That those match, and are summed rightly, is only tested.
- Each stratum with an event has one table. At each of its event times, the table has the same cases at risk, and the same ones ending, as the spans that you gave. Cases are counted by their factors once those are rescaled, and it's only tested that rescaling keeps different values apart.
- In a table, a span is listed exactly once at each event time after its start and up to its stop, and at no other. It's listed as ending only at its own event. The table has every event time, once and in order, and never mixes strata.
- A sum over a table, or over one stage of it, takes each event time once and in order. At each, it takes every span that lasts through that time once, and no other. The two small helpers that do the adding (src/summaries.stet), and what they add for each span, are only tested.
- Splitting spans with `split_at`, reordering them and adding ones that are in no risk set change no risk set in the tables. That the figures then come out the same is only tested.
- An infinite effect divides the tables further. That loses no event, and puts no case at risk more often than before. Which cases each event is then compared with is only tested.

**Effects and warnings**
- `fit` reports each factor under its own name, and as the search for infinite and redundant effects found it. A flagged effect has no multiplier, interval or trend. The search itself is only tested.
- A finite effect's coefficient and standard error are finite numbers. That's checked on every fit, which fails otherwise.
- Each named case is listed once, and no others are. It has a pull on each finite effect, and on no other. The list's order and the pulls' values are only tested.
- `warnings()` has a sentence for each effect that's infinite, redundant, drifting or without a trend. It starts with the effect's name, and says which way it runs or drifts. Whenever `overall_trend` is significant, there's a sentence about change over time, which is that some effect changes if no single trend is significant. There are no others. That the summary repeats them is only tested.
- A trend is `:steady` exactly when its p-value isn't below the significance.
- In the test of steadiness, each table is in exactly one pool, whose timeline has its event times. Each time on each timeline is in exactly one stage, and stays there when the stages are refitted. Which strata share a pool is only tested.

**Bad data and predictions**
- `fit` never succeeds with a bad span, a repeated name, or a confidence or significance that's out of range. If the names and options are good, the first bad span is refused by its position. The checks on the names and options refuse only bad ones, and give a repeated name's position. The checks on the spans pass exactly when each is well formed, all or none are named, no named case overlaps itself, and at least one has an event.
- `fit` never succeeds with mixed naming, or with two spans of one named case in one stratum that share a stretch of time. If the options, factor names and spans are good, mixed naming is refused by its first position, and otherwise an overlap by its name and the two positions described above.
- A curve's `at` gives no survival before its stratum's first entry or after its last exit. A path's periods each have to lie within those times, and `at` covers just those periods. Which `steps` a curve has, and so its `median()`, is only tested.
- Cases are only taken as ordinary if they have more than half of the events that were counted, which is checked on every fit. An event time is only marked for their curves to leave out if one of them was at risk then. The rest is only tested: that the whole stratum's events are counted, which cases are comparable, that ordinary cases and such times are always found, and that a curve leaves out just those.

**Comparisons**
- A list is refused as bad exactly when it doesn't have one finite number for each factor. The refusal says which list and why, and the first comes first.
- Two cases that differ in just one factor get no multiplier if its effect is infinite or redundant. If they differ in more, it's only tested that a comparison which depends on such an effect is refused. The same goes for every prediction.
- A comparison's coefficient and standard error are finite numbers. That's checked on every call, which fails otherwise.

## What's only tested
- All of the arithmetic. It's compared with slow textbook formulas, and with published results for two clinical trials.
- Which strata are pooled, their own coefficients, how many stages there are, their refits, and each trend's figures and name, against a slow model of the whole method.
- When the `:kaplan_meier` scale is refused, against exact fractions.
- Which effects are infinite or redundant, against a search of every direction on small samples, and that the other effects are then the best ones, against a slow climb.
- That a finely rounded copy or sum of factors changes no other factor's flag.
- That the same risk sets are always joined into the same spans. So it's only tested that splitting spans changes no estimate, trend, warning or prediction, and that spans in no risk set change no estimate, trend or warning, even when effects drift strongly.
- That no estimate or trend changes with a shift that a whole risk set shares, such as a season's, or with the factors of cases that an infinite effect sets aside.
- Which predictions are given beside infinite and redundant effects, and their steps and figures, against a slow model on small samples.
- A comparison's figures, and when it's refused beside infinite and redundant effects, against a slow model on small samples, with and without names.
- That one more unit compares as the factor's effect says, that swapping the cases inverts a comparison, and that splitting spans or changing which value of a category goes without a factor changes none.
- That `overall_trend` covers the gaps between infinite effects, and is the same whichever value of a category goes without a factor.
- That a change in a factor that never varied is refused in any units, unless it's only rounding.
- Everything that goes by cases, including that it uses the same risk sets as the fit. The pulls on coefficients and curves are compared with refits at slightly different weights, and the tests with slow models.
- That naming cases changes no multiplier, survival or flag, and never narrows an interval or lowers a p-value. And that splitting, reordering or renaming changes no figure by cases.
- That no multiplier, interval or p-value is NaN, in any units.
- That survival never rises or leaves 0 to 1, even beside infinite effects.
- That drifts get the right name, and that a multiplier's interval and a drift warning are wrong about as often as they should be, even beside a related factor that drifts, for factors that are rare or have long tails, in strata of differing pace and strength, and for named machines that are prone to repeats.

Indexes and sizes are checked at run time, and so is that each factor's origin and scale are finite, and its scale positive.
