// Only the factor that drifts is warned about. The subscribers here may have come by a promotion,
// and may pay monthly, and most do both or neither.

import random
import ../cox { Drift, Model, Options, Span, Ties, TimeScale, fit }
import ./fits { multiplier }
import ./lifetimes { Hazard }
import ./samples { censored, event }

const names: List<Text> = ["promo", "monthly"]

// What a factor multiplies the rate of canceling by, in each quarter of the year.
type Course = [Int; 4]

const early: Course = [4, 1, 1, 1]
const late: Course = [1, 1, 4, 4]
const constant: Course = [2, 2, 2, 2]

// Each month, 1% of those who are left cancel, times the multipliers and rounded down.
fn group(size: Size, factors: List<F64>, promo: Course, monthly: Course) -> List<Span> {
  var spans = List<Span>()
  for month in 0..12 {
    percent = (if factors[0] == 1.0 { promo[month / 3] } else { 1 })
      * (if factors[1] == 1.0 { monthly[month / 3] } else { 1 })
    spans.grow_by((size - spans.size) * percent / 100, event(F64(month + 1), factors))
  }

  spans.grow_to(size, censored(12.0, factors))
  spans
}

fn subscribers(promo: Course, monthly: Course) -> List<Span> {
  group(1600, [0.0, 0.0], promo, monthly)
    + group(1600, [1.0, 1.0], promo, monthly)
    + group(400, [1.0, 0.0], promo, monthly)
    + group(400, [0.0, 1.0], promo, monthly)
}

fn drifts(model: Model) -> List<Drift> {
  model.effects.map(effect => effect.trend?.drift else panic("no trend"))
}

test "only the factors that drift are warned about, on every scale and with either kind of ties" {
  (promo, monthly, events, expected) = each(
    (early, constant, 885, [Drift.fades, :steady]),
    (late, constant, 1094, [Drift.grows, :steady]),
    (early, late, 868, [Drift.fades, :grows]),
    (constant, constant, 954, [Drift.steady, :steady]),
  )

  spans = subscribers(promo, monthly)
  expect spans.count(span => span.outcome == :event) == events

  model = fit(names, spans, Options { time_scale: each(TimeScale.all), ties: each(Ties.all) })
  expect drifts(model) == expected
  expect model.warnings().size == expected.count(drift => drift != :steady)
}

test "a fading promotion has the average multipliers, and shows in the test of all effects" {
  model = fit(names, subscribers(early, constant))
  expect multiplier(model, 0).value.is_near(1.876, 5e-4)
  expect multiplier(model, 1).value.is_near(2.049, 5e-4)
  expect model.overall_trend is some(overall) and overall.statistic.is_near(61.42, 5e-3)
}

test "when the data can't say which effect changes, the one warning says so" {
  few = [[1.0, 0.0], [0.0, 1.0]].flat_map(factors => {
    List.filled(8, censored(12.0, factors)) + [event(2.0, factors), event(8.0, factors)]
  })

  spans = group(2000, [0.0, 0.0], early, constant) + group(2000, [1.0, 1.0], early, constant) + few
  expect spans.count(span => span.outcome == :event) == 923
  expect fit(names, spans).overall_trend is some(overall) and overall.statistic.is_near(56.14, 5e-3)

  model = fit(names, spans, Options { time_scale: each(TimeScale.all), ties: each(Ties.all) })
  expect drifts(model) == [:steady, :steady]
  expect model.warnings() == ["some effect changes over time, but the data can't say which"]
  expect model.summary().ends_with("steady\n\n{model.warnings()[0]}")
}

test "a drift between two infinite effects isn't blamed on a finite one" {
  // Those in neither group never cancel, so only the gap between the two groups is finite.
  spans = samples.with_factor(subscribers(early, constant), span => 1.0 - span.factors[0])
    + [censored(12.0, [0.0, 0.0, 0.0])]

  model = fit(["promo", "monthly", "referral"], spans)
  expect model.effects[0].estimate == :infinite(:sooner)
  expect model.effects[1].trend?.drift == :steady
}

test "two effects whose changes can't be told apart have no trends" {
  // The factors differ only at the first event time.
  spans = subscribers(early, constant).map(span => if span.factors[0] == span.factors[1] {
    span
  } else {
    Span { ..span, stop: 1.0, outcome: if span.stop == 1.0 { :event } else { :censored } }
  })

  model = fit(names, spans, Options { time_scale: each(TimeScale.all) })
  expect model.effects.all(effect => effect.estimate is :finite(_) and effect.trend is none)
}

fn drawn_subscriber(edit rng: random.Rng) -> Span {
  promo = F64(rng.below(2))
  monthly = if rng.chance(0.8) { promo } else { 1.0 - promo }
  usual = 0.02 * 2.0.pow(monthly)
  hazard = Hazard { early: usual * 4.0.pow(promo), late: usual, until: 3.0 }
  hazard.drawn_span(edit rng, [promo, monthly], end: 12.0)
}

test "in drawn samples, a fading promotion is found and paying monthly is seldom blamed" {
  set_time_limit(120s)

  var warned = [0; 2]
  for seed in 0..400 {
    var rng = random.new(seed)
    model = fit(names, List.filled_by(2000, _ => drawn_subscriber(edit rng)))
    for factor, drift in drifts(model) { warned[factor] += Int(drift != :steady) }
  }

  expect warned[0] >= 380
  expect warned[1] <= 40
}
