// What naming cases may change, and what it never may, on samples of awkward shapes.

import random
import ../cox { Curve, Model, Period, Span }
import ./awkward { awkward_sample }
import ./fits { expect_same_curves, expect_same_trends, fitted_unless_refused, multiplier }
import ./machines { unnamed }
import ./samples

fn own_curve(model: Model, span: Span) -> Curve? {
  own = Period { start: span.start, stop: span.stop, factors: span.factors, stratum: span.stratum }
  model.survival_along([own]) catch :not_estimable(_) { return none }
}

// Each of these comparisons is false for a NaN.
fn expect_no_surer(after: Model, before: Model) {
  expect after.log_likelihood == before.log_likelihood
  expect after.overall.p_value >= before.overall.p_value - 1e-15
  expect after.overall.degrees_of_freedom == before.overall.degrees_of_freedom
  expect after.overall_trend?.degrees_of_freedom == before.overall_trend?.degrees_of_freedom
  if before.overall_trend is some(was) and after.overall_trend is some(now) {
    expect now.p_value >= was.p_value - 1e-15
  }

  for factor, effect in before.effects {
    expect after.effects[factor].trend?.change == effect.trend?.change
    if effect.trend is some(was) and after.effects[factor].trend is some(now) {
      expect now.p_value >= was.p_value - 1e-15
    }

    was = effect.multiplier() else {
      expect after.effects[factor].estimate == effect.estimate
      continue
    }

    now = multiplier(after, factor)
    expect now.value == was.value and now.p_value >= was.p_value - 1e-15
    expect now.interval.low <= was.interval.low and was.interval.high <= now.interval.high
    expect after.cases.all(case => case.pulls[factor] is some(pull) and pull.is_finite())
  }
}

fn expect_no_narrower(after: Curve, before: Curve) {
  expect after.steps.size == before.steps.size
  for i, step in before.steps {
    expect after.steps[i].survival.probability == step.survival.probability
    expect step.survival.interval is some(was)
      and after.steps[i].survival.interval is some(now)
      and 0.0 <= now.low <= was.low
      and was.high <= now.high <= 1.0
  }
}

test "naming cases moves no estimate or flag, and makes nothing surer" (seed: Int) {
  var rng = random.new(seed)
  spans = machines.named_with_copies(awkward_sample(seed), 1 + rng.below(30))
  options = samples.drawn_options(edit rng)
  (named, without_names) =
    (fitted_unless_refused(spans, options), fitted_unless_refused(unnamed(spans), options))
  expect (named is none) == (without_names is none)

  (after, before) = (named else return, without_names else return)
  expect_no_surer(after, before)
  for span in spans {
    (now, was) = (own_curve(after, span), own_curve(before, span))
    expect (now is none) == (was is none)
    expect_no_narrower(now else continue, was else continue)
  }
}

// `b` has each of `a`'s cases under its name spelled backward.
fn expect_same_figures(a: Model, b: Model) {
  expect_same_trends(a, b)
  expect b.overall.statistic.is_near(a.overall.statistic, 1e-6)
  if a.overall_trend is some(expected) {
    expect b.overall_trend is some(found) and found.statistic.is_near(expected.statistic, 1e-6)
  }

  expect a.cases.size == b.cases.size
  for factor, effect in a.effects {
    error = effect.multiplier()?.standard_error else continue
    expect multiplier(b, factor).standard_error.is_near(error, 1e-6 * error)
    for case in a.cases {
      twin = b.cases.first_where(each => each.name == backward(case.name)) else panic("it's lost")
      expect case.pulls[factor] is some(expected)
        and twin.pulls[factor] is some(found)
        and found.is_near(expected, 1e-6 * error)
    }
  }
}

fn backward(name: Str) -> Text { name.bytes.reversed().utf8_lossy() }

fn renamed(spans: [Span]) -> List<Span> {
  spans.map(span => Span { ..span, case: backward(span.case) })
}

fn expect_same_in_other_rows(seed: Int) {
  var rng = random.new(seed)
  spans = machines.named_with_copies(awkward_sample(seed), 1 + rng.below(30))
  options = samples.drawn_options(edit rng)
  model = fitted_unless_refused(spans, options) else return
  other = fitted_unless_refused(renamed(samples.in_pieces(spans, seed)), options)
    else panic("it was refused")
  expect_same_figures(model, other)
  for span in spans {
    expected = own_curve(model, span) else continue
    expect_same_curves(expected, own_curve(other, span) else panic("it was refused"))
  }
}

test "splitting, reordering and renaming change no figure" (seed: Int) {
  expect_same_in_other_rows(seed)
}

test "nor do they if the cases' shares hardly vary in some direction" {
  expect_same_in_other_rows(16_022_745)
}

test "a shift that a whole risk set shares changes no figure by cases" (seed: Int) {
  var rng = random.new(seed)
  spans = machines.drawn(edit rng, 10)
  size = [3.0, 2000.0][rng.below(2)]  // The larger one often makes the risks overflow a float.
  shifted = samples.at_whole_times(spans).map(span => Span {
    ..span,
    factors: span.factors.map(value => value + size * span.start.sin()),
  })

  (model, other) = (machines.by_wear_and_load(spans), machines.by_wear_and_load(renamed(shifted)))
  expect_same_figures(model, other)

  paths = [0.0, size].map(shift => List.filled_by(8, i => {
    start = F64(i)
    Period {
      start,
      stop: start + 1.0,
      factors: List.filled(2, shift * start.sin()),
      stratum: "north",
    }
  }))

  expect_same_curves(model.survival_along(paths[0]), other.survival_along(paths[1]))
}
