# cox
Finds which factors bring an event sooner, such as a breakdown or a canceled subscription, even though many cases haven't ended yet. It fits Cox proportional hazards models with strata, tied times, late entry and factors that change. You get risk multipliers with intervals, a test of whether each effect holds steady, and predicted survival for new cases.

Add it to your program with `stet add PATH/TO/THIS/FOLDER stats/cox`.

```stet
import stats/cox { Span }

fn main() {
  spans = [
    Span { stop: 3.0, outcome: :event, factors: [3.0] },
    Span { stop: 5.0, outcome: :event, factors: [1.0] },
    Span { stop: 9.0, outcome: :censored, factors: [1.0] },  // It's still running.
    Span { start: 4.0, stop: 8.0, outcome: :event, factors: [2.0] },  // It was first seen at 4.

    // This machine's load went up at 6.
    Span { stop: 6.0, outcome: :censored, factors: [0.0] },
    Span { start: 6.0, stop: 7.0, outcome: :event, factors: [2.0] },
  ]

  model = cox.fit(["load"], spans)
  Console.print(model.summary())
  if model.survival([1.0]).at(6.0) is some(survival) {
    Console.print("chance of lasting to 6: {survival.probability.to_fixed(2)}")
  }
}
```
```
factor  multiplier     95% interval      p  over time
load         3.896  0.604 to 25.146  0.153  steady
chance of lasting to 6: 0.80
```
demo/main.stet is a larger example, with strata, an effect that fades and one that's infinite. Build it with `stet build demo/main.stet -o tmp/demo`.

## The data
A span is a stretch of time over which one case's factors stayed the same. It's at risk after its `start`, up to and including its `stop`. When a factor changes, end the span as `:censored` and begin another. `span.split_at(time)` makes the two pieces. A span may name a `stratum`, such as a site, and is then only compared with spans of that stratum. Factors are numbers, so give a category a factor of 0 or 1 for each of its values but one.

A fit depends only on the risk sets. So it's the same, with the same warnings, whether a case comes as one span or in adjoining pieces with the same factors, such as a row for each month. Nor does any estimate or trend change if you add spans that are at risk at no event of their own stratum. The one exception is the `:kaplan_meier` time scale, which pools the strata. A stratum with no events, or any span that's only at risk at another stratum's events, may still move that scale, and so the tests of steadiness on it.

An event at the very time that its span starts is refused. A case may have several events, each ending a span, but they count as independent. If some cases are prone to repeats, the intervals and p-values will look surer than they should.

## The model
| Name | What it gives |
|-|-|
| `effects` | Each factor's `name`, `estimate` and `trend`. |
| `warnings()` | A sentence for each effect that's infinite, redundant or not known to hold steady, and one for a change that can't be put down to any single effect. |
| `summary()` | A table of the effects, followed by the warnings. |
| `survival(factors, stratum)` | A new case's curve, with `at(time)`, `median()` and `steps`. |
| `survival_along(periods)` | The same for a case whose factors will change, or that has already lasted a while. |
| `overall`, `log_likelihood` | The likelihood ratio test of all the factors, and the log partial likelihood. |
| `overall_trend` | A test of whether any effect changes over time. |

An `estimate` is one of these:
- `:finite(multiplier)` has what one more unit multiplies the risk by, as its `value`, with an `interval`, `coefficient`, `standard_error` and `p_value`. `effect.multiplier()` returns it, if there is one.
- `:infinite(way)` means that the fit keeps improving as the effect grows, as for a group with no events. The way is `:sooner`, `:later` or `:either_way`. The other effects are still estimated.
- `:redundant` means that the factor adds nothing to those listed before it, and was left out.

A `trend` has a `p_value`, and a `drift` of `:steady`, `:fades`, `:grows` or `:reverses`. Steady only means that no change was significant. To model a drift, split the spans at some time, and give the factor one column for before it and one for after.

When factors nearly always go together, the data may not say which of them is changing. If `overall_trend` is significant and no single effect is found to drift, each stays `:steady`, and the warnings and the summary end with "some effect changes over time, but the data can't say which". That sentence is left out once any effect is found to drift, so a second change among such factors can go unmentioned.

`fit` fails with a `FitProblem` and a prediction with a `PredictionProblem`, and each prints as a sentence. A prediction that depends on an infinite effect is refused, since it would promise certain survival or certain failure.

`fit`'s third argument is an `Options`:

| Option | Default | What it sets |
|-|-|-|
| `ties` | `:efron` | How tied events are handled. The other way is `:breslow`. |
| `confidence` | 0.95 | The confidence of every interval. |
| `significance` | 0.05 | The p-value below which an effect isn't steady. |
| `time_scale` | `:rank` | The scale for trends. The others are `:kaplan_meier` (R's default), `:time` and `:log_time`. |
| `max_steps` | 100 | The most steps of Newton's method. |

A multiplier has Wald's interval, and survival a log-log interval that counts the uncertainty in both the baseline and the coefficients.

The test of steadiness is Grambsch and Therneau's score test, and `overall_trend` and a one-factor fit match its published figures. With several factors, each effect's figures differ from those, as from R's `cox.zph`. That tests one effect while holding the others steady, so it blames a factor for the drift of a related one. Here the others may change too, and only what they can't explain counts. In the ovarian cancer trial, on the `:kaplan_meier` scale, age and status get chi-squares of 1.26 and 2.94, where the published ones are 0.70 and 2.37.

The other effects needn't change in a straight line, since the events are divided into as many as 16 stages, and they may take a new course in each. The p-values are still approximate. In simulations at a significance of 0.05, a steady effect was usually warned about in 5 or 6% of samples. That rose to about 9% with only a few events for each factor, for a factor with a very long tail, and in large samples beside a related measurement whose effect jumps severalfold.

A million spans with 10 factors take 10 to 15 seconds and about 700 MB, as measured by bench/main.stet. They take about twice as long if most of the effects drift.

## What's proved
- In the table of risk sets that a fit uses, a span is listed exactly once at each event time after its start and up to its stop, and at no other. It's listed as ending only at its own event. The table has every event time, once and in order. It's built after adjoining spans have been joined, which is only tested.
- Cutting a span in two with `split_at` doesn't change how many cases of any stratum and factors survive a time, or end at it.
- The check on a fit's spans passes exactly when each is well formed and at least one has an event.
- The step that builds an estimate gives no multiplier or interval to an effect that was found to be infinite, and such an effect always has a warning. Finding those effects is only tested.
- Whenever `overall_trend` is significant, `warnings()` has a sentence about change over time. That the summary repeats it is only tested.

## What's only tested
- Grouping by stratum, summing over the risk sets, and all of the arithmetic. These are compared with slow textbook formulas, and with published results for two clinical trials.
- Which effects are infinite or redundant, against a search of every direction on small samples.
- That joining spans keeps every risk set and every event.
- That splitting spans changes no estimate, trend, warning or prediction, and that spans in no risk set change no estimate, trend or warning, even when effects drift strongly.
- That survival never rises or leaves 0 to 1, that drifts get the right name, and that a multiplier's interval and a drift warning are wrong about as often as they should be, even beside a related factor that drifts.

Indexes and sizes are checked at run time.
