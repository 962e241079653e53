# cox
This package finds which factors bring an event sooner, such as a breakdown or a canceled subscription, even though many cases haven't ended yet. It fits Cox proportional hazards models, with strata, tied times, late entry and factors that change. It tells you what each factor multiplies the risk by, whether that effect holds steady over time, and how long a new case is likely to last.

## Fitting a model
Add the package to your program with `stet add PATH/TO/THIS/FOLDER stats/cox`. This program asks whether load wears machines out.

```stet
import stats/cox { Span }

fn main() {
  spans = [
    Span { stop: 3.0, outcome: :event, factors: [3.0] },
    Span { stop: 5.0, outcome: :event, factors: [1.0] },
    Span { stop: 9.0, outcome: :censored, factors: [1.0] },  // It's still running.
    Span { start: 4.0, stop: 8.0, outcome: :event, factors: [2.0] },  // It was first seen at 4.

    // This machine's load went up at 6.
    Span { stop: 6.0, outcome: :censored, factors: [0.0] },
    Span { start: 6.0, stop: 7.0, outcome: :event, factors: [2.0] },
  ]

  model = cox.fit(["load"], spans)
  Console.print(model.summary())
  Console.print("a load of 3 against 1: {model.compare([3.0], [1.0]).value.to_fixed(1)}")
  if model.survival([1.0]).at(6.0) is some(survival) {
    Console.print("chance of lasting to 6: {survival.probability.to_fixed(2)}")
  }
}
```
```text
factor  multiplier     95% interval      p  over time
load         3.896  0.604 to 25.146  0.153  steady
a load of 3 against 1: 15.2
chance of lasting to 6: 0.80
```
demo/main.stet is a larger example, which you can build with `stet build demo/main.stet -o tmp/demo`.

A *span* is a stretch of time over which one case's factors stayed the same. The case is at risk after the span's `start`, up to and including its `stop`, and at each event the fit compares the case that ended with all those at risk.
- When a factor changes, end the span as `:censored` and begin another. `span.split_at(time)` makes the two pieces.
- Factors are numbers, so give a category a factor of 0 or 1 for each of its values but one.
- A span may name a `stratum`, such as a site, and is then only compared with spans of that stratum.
- If a case can have several events, give each span its case's name, as in `case: "pump 7"`. Otherwise the events count as independent, and the results look surer than they should.

## Reading the result
In the example, one more unit of load multiplies the risk by 3.896. A multiplier above 1 brings the event sooner, and one below 1 puts it off. The interval includes 1 and the p-value is large, so these five machines don't show that load matters. "Steady" means that no change in the effect over time was significant.

**Always read `model.warnings()`,** which the summary ends with. It has a sentence for each effect that isn't known to be one steady multiplier. `model.effects` gives each factor's `name`, `estimate` and `trend`.

| An `estimate` | What it means |
|-|-|
| `:finite(multiplier)` | The multiplier has a `value`, `interval`, `coefficient`, `standard_error` and `p_value`. `effect.multiplier()` returns it too. |
| `:infinite(way)` | The fit keeps improving as the effect grows, as for a group with no events, so there's no interval. The way is `:sooner`, `:later` or `:either_way`. The other effects are still estimated. |
| `:redundant` | The factor adds nothing to those listed before it, and was left out. |

A `trend` has a `p_value` and a `drift`, which is `:steady`, `:fades`, `:grows` or `:reverses`. If an effect drifts, its multiplier is only an average. To model the drift, split the spans at some time, and give the factor one column for before it and one for after.

| The model also has | What it gives |
|-|-|
| `compare(first, second)` | It takes the factors of any two cases, and gives the first's risk as a multiple of the second's, in the same stratum at the same time. That's only an average too, if an effect drifts. |
| `survival(factors, stratum)` | It gives a new case's curve, with `at(time)`, `median()` and `steps`. |
| `survival_along(periods)` | It does the same along a *path*, for a case whose factors will change or that has already lasted a while. |
| `overall`, `log_likelihood` | These are the likelihood ratio test of all the factors, and the log partial likelihood. |
| `overall_trend` | This tests whether any effect changes over time. |
| `cases` | This lists each named case once, in order of first appearance, with its `name` and its `pulls` on the effects. |

`fit` fails with a `FitProblem`, a prediction with a `PredictionProblem` and a comparison with a `ComparisonProblem`. Each prints as a sentence. `fit`'s third argument is an `Options`:

| Option | Default | What it sets |
|-|-|-|
| `ties` | `:efron` | It sets how tied events are handled. The other way is `:breslow`. |
| `confidence` | 0.95 | Every interval has this confidence. |
| `significance` | 0.05 | An effect isn't steady if its trend's p-value is below this. |
| `time_scale` | `:rank` | Trends are measured on this scale. The others are `:kaplan_meier` (R's default), `:time` and `:log_time`. |
| `max_steps` | 100 | Newton's method takes at most this many steps. |

## What's proved
Each proof is about the calls that return. None says that sound data gets an answer, or that a figure is right.

- **Bad data is never fitted.** `fit` never succeeds with a bad span, a repeated factor name, a confidence or significance that's out of range, mixed naming, or a named case that overlaps itself in one stratum. If the names and options are good, it gives the position of the first bad span, or else of the first mixed naming or overlap. These checks refuse nothing that's sound.
- **The fit has your risk sets.** A risk set is the cases at risk at one event time. Each stratum with an event gets one table of them, which has the same cases at risk and ending as your spans do, counted by their rescaled factors. A sum over a table takes each event time once, with each span that lasts through it once and no other.
- **Rows don't matter to the risk sets.** Splitting spans with `split_at`, reordering them and adding ones that are in no risk set change none.
- **An infinite effect loses no event** when it divides the tables further, and puts no case at risk more often. Which cases each event is then compared with is only tested.
- **A flagged effect has no multiplier, interval or trend,** and each factor is reported under its own name, as the search for flags found it. Two cases that differ only in a flagged factor get no comparison.
- **No warning is left out or made up.** Each effect that's infinite, redundant, drifting or without a trend has a sentence that names it and says which. A significant `overall_trend` always brings a sentence about change over time. A trend is `:steady` exactly when its p-value isn't below the significance.
- **The test of steadiness leaves out no event time.** Each table is in exactly one pool of strata, whose timeline has its event times. Each of those times is in exactly one stage, and stays there when the stages are refitted.
- **Each named case is listed once,** and no others are. It has a pull on each finite effect, and on no other.
- **A curve's `at` gives no survival outside the times that were watched** in its stratum, and a path covers just its own periods. An event time is only marked for ordinary cases' curves to leave out if one of them was at risk then.
- **A comparison refuses a list as bad** exactly when it doesn't have one finite number for each factor. It says which list and why, and checks the first one first.

Some rules are checked on every call instead. A coefficient and its standard error have to be finite, or the call fails, and cases are only taken as ordinary if they have over half of the events that were counted. Indexes, sizes and each factor's origin and scale are checked too.

## What's only tested
- All of the arithmetic is compared with slow textbook formulas, and with published results for two clinical trials. That covers the adding within each risk set, and that rescaling keeps different values apart.
- The flags are compared with a search of every direction on small samples, and the other effects with a slow climb. A finely rounded copy of a factor changes no other flag.
- The pools, stages and trends are compared with a slow model of the whole method, and the refusal of the `:kaplan_meier` scale with exact fractions.
- A curve's steps and figures, a comparison's figures, which cases are ordinary, and the other refusals beside flagged effects are compared with a slow model on small samples.
- The figures by cases come from a second set of tables. They're compared with slow models, and with refits at slightly different weights. The order of `cases` is only tested too.
- The figures stay the same when spans are split, reordered or renamed, when spans in no risk set are added, and when a whole risk set shares a shift. Comparisons and `overall_trend` stay the same whichever value of a category goes without a factor.
- One more unit compares as the factor's effect says, and swapping two cases inverts their comparison. A factor that never varied gets the same refusals in any units.
- Naming cases makes nothing surer, no multiplier, interval or p-value is NaN, survival never rises or leaves 0 to 1, and the summary repeats the warnings.
- In simulations, drifts get the right name, and intervals and warnings are wrong about as often as they should be.

## Fine print
### Spans
A fit depends only on the risk sets, so a row for each month gives the same results as one long span. Spans that are at risk at no event of their own stratum change no estimate or trend, except that they may move the `:kaplan_meier` scale where it pools strata, or bring or lift its refusal. An event at the very time that its span starts is refused.

### Named cases
Names are compared exactly, and an empty one is no name. Name every span or none, or the fit fails as `:mixed_naming`, with the first span that differs from span 0. If two spans of one case share a stretch of time in one stratum, it fails as `:overlap`, with the name, the first span that overlaps an earlier one, and the first that it overlaps. Adjoining spans, gaps, spans of no length and overlap across strata are fine. Bad options, factor names and spans are reported first, then mixed naming, then overlaps, then the rest.

A case's *pull* is how fast a figure moves as that case's weight rises from 1, over all its spans and strata. On a coefficient it's also called a dfbeta. It's none for a flagged effect, and 0 for a case in no risk set.

Names change no multiplier, survival, flag or trend's `change`. Each measure of uncertainty becomes the more cautious of the unnamed one and one that goes by cases, and the warnings follow it. By cases, the variance of an effect, a comparison or a curve's step is the sum of the squared pulls on it, and that of a trend is the sum of the cases' squared shares of its score. `overall` and `overall_trend` use the robust score statistic, with the same degrees of freedom. In 400 simulated fleets of machines that differed in proneness, the 95% interval missed 147 times without names and 16 with them.

### Predictions and comparisons
A multiplier has Wald's interval, which for a comparison allows for how the coefficients vary together. A case against itself is exactly 1, with a p-value of 1. Survival has a log-log interval that counts the uncertainty in both the baseline and the coefficients.

Two cases are *comparable* if the ratio of their risks depends on no infinite or redundant effect. Otherwise their comparison fails as `:not_estimable`. It fails as `:bad_first` or `:bad_second` for a bad list, and as `:too_extreme` if a difference, its coefficient or its standard error is too large for a float.
- Cases may differ in flagged factors and still be comparable. If nobody on the basic plan canceled, plus and pro are both infinite, but pro against plus is given, and `overall_trend` covers that gap.
- Cases that break the relation which made a factor redundant aren't comparable. One more degree Celsius is refused if Fahrenheit is a factor too, and stays the same.
- If a factor never varied, a change in it is refused however small, unless it's only rounding, as between 0.3 and 0.1 + 0.2.

A prediction is refused at an event whose case isn't comparable with the new one, with one exception, so that a rare group that all ended first doesn't cost the others their curves. A new case is *ordinary* if cases comparable with it have more than half of its stratum's events. Its curve leaves such an event out, provided that a comparable case was at risk then. Each period of a path goes by its own factors and stratum.

### The test of steadiness
This is Grambsch and Therneau's score test. Unless several strata are tested apart, `overall_trend` and a one-factor fit match its published figures. With several factors, each effect's figures differ from those of R's `cox.zph`, which holds the other effects steady and so blames a factor for a related one's drift. Here the events are divided into as many as 16 *stages*, and the other effects may take a new course in each.

If `overall_trend` is significant and no single effect is found to drift, each stays `:steady`, and the last warning is "some effect changes over time, but the data can't say which".

Only change within a stratum counts. Each large stratum has its own timeline and may have a stronger or weaker effect, but they share one slope, and a trend's `change` is a mean of theirs.
- A stratum is small if it has fewer events than the largest of 30, ten for each fitted factor, and a third of the square root of the number of all events. The small ones, such as matched pairs, are pooled and tested as one.
- A stratum or that pool goes by `:rank` if it has under a sixteenth of the events, or if its own `:kaplan_meier` scale runs out.
- If an effect clearly harms in some strata and helps in others, the two sides are tested apart. The trend is that of the clearer side, with its p-value doubled.

The `:kaplan_meier` scale stands still once nearly all of the early cases have ended. So a fit on it fails as `:scale_runs_out` if more than a tenth of all events come when the pooled survival is already below 1%. Use `:rank` for such data.

### Time and memory
A million spans with 10 factors take 18 to 25 seconds and about 700 MB, as measured by bench/main.stet. Each effect that drifts adds up to about half as much again, and a factor that orders the events, such as a duration, makes a fit up to about five times as slow. A comparison takes a few microseconds.

With names, a fit or a whole curve takes about twice as long, and a fit up to 2 GB. A path then takes about a second, and up to about 40 ms more for each change of stratum.

## Limits
The package doesn't tell you when one of these applies.

**A drift can be missed or misnamed.**
- The test looks for change in one direction. An effect that rises and falls back can be called steady, however large the change, and a brief reversal at either end may be named a fade or growth.
- Among strata that each have under a sixteenth of the events, an effect that harms in some and helps in others can be called steady though it fades in all. With 20 such strata, it was in 98 of 100 samples. Opposite drifts can cancel in `overall_trend` too.
- Among small strata, a difference in both pace and effect can hide a drift or invent one.
- Once one effect is found to drift, a second change among factors that nearly always go together can go unmentioned.
- The `:kaplan_meier` scale can be weak just short of its refusal.
- Few named cases can hide a drift, and at the default significance, three or fewer can't show one.

**A steady effect can be warned about too often.** In simulations that usually happened in 5 or 6% of samples, with these exceptions:
- It was about 10% with few events for each factor, for or beside a factor that's very rare or has a very long tail, and in large samples beside a close measurement whose effect jumps severalfold.
- It was 5 to 11% with 50 to 250 strata of 30 to 100 events each, and 22% when they differed and some were just small enough to be pooled.
- It was 27% with only four distinct times, beside an effect that reversed.
- It was 18 to 94% when one case in 600 was 8 standard deviations out on a related factor whose effect reversed, and outlasted its risk. Such a case made its own factor's steady effect seem to fade in up to 25%. So check extreme values, and never pass a code for "missing" as a value.

**A figure can look too sure.**
- With few named cases, or a factor that few of them have, an interval can be too narrow and a p-value too low. Nothing corrects for a small sample or refuses one.
- With repeated events, a curve describes a case of average proneness. It isn't the share of a mixed fleet that will last.
- Survival doesn't fall where nobody was watched, and is 1 in a stratum with no events. So one mistyped late time can stretch a curve far beyond the real data.

**Extreme data can be flagged wrongly.**
- Half a million unrounded durations as a factor may be refused as ill conditioned, or get other factors flagged as running one way where either way is right.
- A coarsely rounded copy of a factor can be flagged as infinite in a small sample, if its rounding orders the events. A finely rounded one is redundant, or is refused as `:nearly_redundant`.
- A value about 1e15 times the others' spread isn't refused, and may get a finite effect flagged.
- A gap of about a billion spreads on a finite factor can hide differences in flagged ones. So a case that far from the data, or from the one it's compared with, may get a curve or a multiplier that depends on an infinite or redundant effect.

**Some data is slow.**
- A category of 200 values and 20,000 spans takes about 50 seconds instead of 16, if the value without a factor had no events. Leave a common value without a factor instead.
- A million adjoining rows with few changes of factors take 6 seconds instead of 1, if each is named as a case of its own.

To work on the package, start with the map in src/README.md and the rules in NOTES.md.
