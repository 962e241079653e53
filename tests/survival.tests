import ../cox { Curve, Options, Period, Span, Survival, Ties, fit }
import ./fits { multiplier }
import ./plain
import ./plans { Plan, by_plan, subscribers }
import ./samples { censored, event, with_factor }

fn chance(curve: Curve, time: F64) -> F64 {
  curve.at(time)?.probability else panic("outside the curve")
}

test "with no factors, survival follows the Nelson-Aalen hazard" {
  model = fit([], [event(1.0, []), censored(2.0, []), event(3.0, []), censored(4.0, [])])
  curve = model.survival([])
  expect curve.at(0.9) == Survival { probability: 1.0, interval: none }
  expect chance(curve, 1.0).ln().is_near(-0.25, 1e-12)
  expect chance(curve, 4.0).ln().is_near(-0.75, 1e-12)
  expect curve.at(each(-0.1, 4.1, F64.nan())) is none
  expect curve.median() == 3.0
  expect model.survival_along([Period { stop: 2.0, factors: [] }]).median() is none
}

test "survival and its interval match the textbook formulas, along a changing path" (seed: Int) {
  ties = each(Ties.all)
  spans = samples.mixed(seed, 80)
  path = [
    Period { start: 1.0, stop: 4.0, factors: [0.5, 0.0], stratum: "north" },
    Period { start: 4.0, stop: 7.0, factors: [-1.0, 1.0], stratum: "south" },
  ]

  model = fit(["a", "b"], samples.in_pieces(spans, seed), Options { ties, confidence: 0.9 })
  coefficients = [0, 1].map(factor => multiplier(model, factor).coefficient)
  draws = plain.draws(spans, coefficients, ties)
  var hazard = 0.0, variance = 0.0, slope = [0.0; 2]
  for draw in draws {
    ended = spans[draw.id]
    for period in path {
      if period.stratum != ended.stratum or not (period.start < ended.stop <= period.stop) {
        continue
      }

      added = plain.risk(period.factors, coefficients) / draw.total_risk()
      hazard += added
      variance += added * added
      for a in 0..2 {
        slope[a] += added * (period.factors[a] - draw.mean(spans, a))
      }
    }
  }

  aa = plain.information(spans, draws, 0, 0)
  ab = plain.information(spans, draws, 0, 1)
  bb = plain.information(spans, draws, 1, 1)
  [x, y] = slope
  variance += (bb * x * x - 2.0 * ab * x * y + aa * y * y) / (aa * bb - ab * ab)
  stretch = (1.644853626951 * variance.sqrt() / hazard).exp()

  found = model.survival_along(path).at(7.0) else panic("the path ends at 7")
  expect found.probability.is_near((-hazard).exp(), 1e-9)
  expect (found.interval is none) == (hazard == 0.0)
  if found.interval is some(interval) {
    expect interval.low.is_near((-hazard * stretch).exp(), 1e-9)
    expect interval.high.is_near((-hazard / stretch).exp(), 1e-9)
  }
}

test "survival never rises or leaves 0 to 1, however extreme the case" (seed: Int) {
  model = fit(["a", "b"], samples.mixed(seed, 80))
  for value in [-1e100, -1e4, -3.0, 0.0, 3.0, 1e4, 1e100] {
    var before = 1.0
    for step in model.survival([value, 1.0], "north").steps {
      interval = step.survival.interval else panic("a step has an interval")
      expect 0.0 <= interval.low <= step.survival.probability <= interval.high <= 1.0
      expect step.survival.probability <= before
      before = step.survival.probability
    }
  }
}

test "an infinite or redundant effect only stops the predictions that depend on it" {
  usual = with_factor(samples.leukemia(), _ => 0.0)
  model = fit(["placebo", "rare"], each(usual, usual + [censored(30.0, [1.0, 1.0])]))
  expected = fit(["placebo"], samples.leukemia()).survival([1.0])
  expect chance(model.survival([1.0, 0.0]), 10.0).is_near(chance(expected, 10.0), 1e-9)
  expect model.survival([1.0, 1.0]) fails :not_estimable(_)
}

test "a prediction that the data can't support is refused" {
  model = fit(["placebo"], samples.leukemia())
  week = Period { stop: 1.0, factors: [1.0] }
  expect model.survival([1.0], "east") fails :unknown_stratum("east")
  expect model.survival([1.0, 2.0]) fails :bad_period(0, :wrong_factor_count)
  expect model.survival([F64.nan()]) fails :bad_period(0, :factor_not_finite)
  expect model.survival([1e300]) fails :too_extreme
  expect model.survival_along([]) fails :no_periods
  expect model.survival_along([week, week]) fails :not_adjoining(1)
  expect model.survival_along([Period { ..week, stop: 36.0 }]) fails :outside_follow_up(_)
  expect model.survival_along([Period { ..week, start: -1.0 }]) fails :outside_follow_up(_)
}

test "survival is 1 in a stratum with no events, for as long as it was watched" {
  spare = Span { ..censored(50.0, [1.0]), stratum: "east" }
  model = fit(["placebo"], samples.leukemia() + [spare])
  curve = model.survival([0.0], "east")
  expect curve.at(50.0) == Survival { probability: 1.0, interval: none } and curve.at(51.0) is none
  expect model.survival([1e300], "east") fails :too_extreme
}

test "each stratum's curve runs from its own first entry to its own last exit" {
  late = samples.leukemia()
    .map(span => Span { ..span, start: 10.0, stop: span.stop + 10.0, stratum: "late" })
  never_watched = Span { ..censored(each(2.0, 99.0), [1.0]), stratum: "late" }
  spans = samples.leukemia() + late + [Span { ..never_watched, start: never_watched.stop }]
  model = fit(["placebo"], samples.in_pieces(spans, 1))
  curve = model.survival([1.0], "late")
  expect curve.start == 10.0 and curve.stop == 45.0 and model.survival([1.0]).stop == 35.0
  expect model.survival_along([
    Period { start: 9.0, stop: 20.0, factors: [1.0], stratum: "late" },
  ]) fails :outside_follow_up(_)
}

test "each plan has its own median survival" {
  model = by_plan([:plus, :pro], subscribers([:plus, :pro]))
  (plan, median) = each((Plan.basic, 11.0), (Plan.plus, 9.0), (Plan.pro, 3.0))
  expect model.survival(plan.factors([:plus, :pro])).median() == median
}

// The owner accepts this limit.
test "survival doesn't fall through a time in which nobody was watched" {
  basic = Plan.basic.factors([:plus, :pro])
  latecomer = Span { ..censored(101.0, basic), start: 100.0 }
  model = by_plan([:plus, :pro], subscribers([:plus, :pro]) + [latecomer])
  curve = model.survival(basic)
  expect curve.at(100.0) == curve.at(11.0) and chance(curve, 100.0).is_near(0.420, 5e-4)
  expect curve.at(100.0)?.interval is some(interval)
    and interval.low.is_near(0.031, 5e-4)
    and interval.high.is_near(0.806, 5e-4)
  expect model.survival_along([Period { start: 20.0, stop: 90.0, factors: basic }]).steps.is_empty()
}
