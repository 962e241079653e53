// The test of all trends covers each gap that the data fixes, even one between infinite effects.

import random
import ../cox { Model, Options, Span }
import ./fits { fitted }
import ./lifetimes { drawn_endurance }
import ./machines { named_with_copies }
import ./plain_trends
import ./plans { Plan, by_plan }
import ./samples { censored, event }
import ./tiny

// Nobody on basic cancels. Those on pro leave early, and those on plus late.
fn early_and_late(coded: [Plan]) -> List<Span> {
  List.filled(3, censored(100.0, Plan.basic.factors(coded)))
    + List.filled_by(30, i => event(F64(i + 1), Plan.pro.factors(coded)))
    + List.filled(30, censored(100.0, Plan.pro.factors(coded)))
    + List.filled_by(30, i => event(F64(i + 31), Plan.plus.factors(coded)))
    + List.filled(5, censored(100.0, Plan.plus.factors(coded)))
}

test "a comparison that reverses is warned about, though both of its plans are infinite" {
  model = by_plan([:plus, :pro], early_and_late([:plus, :pro]))
  expect model.effects.all(effect => effect.estimate is :infinite(_) and effect.trend is none)

  found = model.compare([0.0, 1.0], [1.0, 0.0])
  expect found.value.is_near(0.697, 5e-4)
  expect found.interval.low.is_near(0.416, 5e-4) and found.interval.high.is_near(1.167, 5e-4)

  for either in [model, by_plan([:basic, :pro], early_and_late([:basic, :pro]))] {
    overall = either.overall_trend else panic("no test of all trends")
    expect overall.statistic.is_near(57.44, 5e-3) and overall.degrees_of_freedom == 1
    expect either.warnings().any(line => line.contains("over time"))
    expect either.summary().contains("over time, ")
  }
}

// The first factor stays, and the second is the position of a plan.
fn fit_as(coded: [Plan], spans: [Span], options: Options) -> Model {
  rows = spans.map(span => Span { ..span, factors: plans.recoded(span.factors, coded) })
  fitted(rows, options)
}

fn expect_same_overall(a: Model, b: Model) {
  expect a.overall_trend?.degrees_of_freedom == b.overall_trend?.degrees_of_freedom
  (found, expected) = (a.overall_trend else return, b.overall_trend else return)
  expect found.statistic.is_near(expected.statistic, 1e-6 * max(1.0, expected.statistic))
}

// Each of three sites has its own pace, and its own risk for each plan. One plan has no events.
fn with_loyal_plan(edit rng: random.Rng, loyal: Size) -> List<Span> {
  risks = List.filled_by(9, _ => rng.normal().exp())
  List.filled_by(60 + rng.below(300), _ => {
    (usage, plan, site) = (rng.normal(), rng.below(3), rng.below(3))
    Span {
      stop: drawn_endurance(edit rng) / (risks[3 * site + plan] * (0.5 * usage).exp()),
      outcome: if plan == loyal { :censored } else { :event },
      factors: [usage, F64(plan)],
      stratum: "site {site}",
    }
  })
}

// In tiny samples, a plan often has no events, no subscribers or a stratum to itself.
test "which plan goes without a factor doesn't change the test of all trends" (seed: Int) {
  var rng = random.new(seed)
  drawn = if rng.chance(0.7) { tiny.sample(edit rng) } else { with_loyal_plan(edit rng, 0) }
  spans = if rng.chance(0.5) { drawn } else { named_with_copies(drawn, 1 + rng.below(30)) }
  options = samples.drawn_options(edit rng)
  if plain_trends.runs_out(spans, options.time_scale) { return }

  models = plans.codings.map(coded => fit_as(coded, spans, options))
  for model in models[1..] { expect_same_overall(model, models[0]) }
}

test "a plan with no events leaves the test of all trends as it is without that plan" (seed: Int) {
  var rng = random.new(seed)
  loyal = rng.below(3)
  spans = with_loyal_plan(edit rng, loyal)
  others = spans.filter(span => span.outcome == :event)
  options = Options { time_scale: each(:rank, :time) }
  expected = fit_as([Plan.all[(loyal + 1) % 3]], others, options)
  expect expected.overall_trend?.degrees_of_freedom == 2
  for coded in plans.codings { expect_same_overall(fit_as(coded, spans, options), expected) }
}
