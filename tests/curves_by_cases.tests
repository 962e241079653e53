// The intervals of predicted survival, when the cases are named.

import random
import ../cox { Options, Period, Span, Ties, fit }
import ./fits { expect_same_curves, expect_survival, multiplier }
import ./machines { by_wear_and_load, six, unnamed }
import ./plain
import ./plain_weights { Nudged, Weighted }
import ./samples

fn wearing_at_7(more_factors: [F64]) -> List<Period> {
  [
    Period { start: 4.0, stop: 7.0, factors: [0.0, 2.0] + more_factors },
    Period { start: 7.0, stop: 12.0, factors: [1.0, 2.0] + more_factors },
  ]
}

test "the six machines' curve and path have wider intervals once they're named" {
  (before, after) = (by_wear_and_load(unnamed(six())), by_wear_and_load(six()))
  expect_survival(before.survival([1.0, 2.0]), 6.0, 0.0923, 0.0077, 0.3110)
  expect_survival(after.survival([1.0, 2.0]), 6.0, 0.0923, 0.0009, 0.4429)
  expect_survival(before.survival_along(wearing_at_7([])), 10.0, 0.1319, 0.0221, 0.3408)
  expect_survival(after.survival_along(wearing_at_7([])), 10.0, 0.1319, 0.0170, 0.3651)
}

test "a prototype's breakdown adds nothing to the others' curves, and its own is still refused" {
  model = machines.by_wear_load_and_prototype()
  expect_survival(model.survival([1.0, 2.0, 0.0]), 6.0, 0.0923, 0.0009, 0.4429)
  expect_survival(model.survival_along(wearing_at_7([0.0])), 10.0, 0.1319, 0.0170, 0.3651)
  expect model.survival([1.0, 2.0, 1.0]) fails :not_estimable(_)
}

test "a new case that's comparable with everything gets a step at the prototype's breakdown too" {
  curve = machines.by_wear_load_and_prototype().survival([1.0, 1e10, 0.0])
  expect curve.steps[0].time == 0.5
  expect_survival(curve, 12.0, 1.0, 0.0, 1.0)  // Load's effect could go either way.
}

fn log_hazard(refit: Weighted, spans: [Span], path: [Period], time: F64) -> F64 {
  var hazard = 0.0
  for i, draw in refit.draws {
    ended = spans[draw.id]
    for period in path {
      if period.stratum == ended.stratum and period.start < ended.stop <= min(period.stop, time) {
        risk = plain.risk(period.factors, refit.coefficients)
        hazard += refit.draw_weights[i] * risk / draw.total_risk()
      }
    }
  }

  hazard.ln()
}

fn drawn_period(edit rng: random.Rng, start: F64, stop: F64) -> Period {
  stratum = if rng.chance(0.5) { "north" } else { "south" }
  Period { start, stop, factors: [rng.normal(), 3.0 * rng.normal()], stratum }
}

test "each step's variance is the larger of the unnamed one and the cases' squared pulls" (
  seed: Int,
) {
  var rng = random.new(seed)
  spans = machines.drawn(edit rng, 10)
  options = Options { ties: Ties.all[rng.below(2)] }
  model = by_wear_and_load(samples.in_pieces(spans, seed), options)
  without_names = by_wear_and_load(unnamed(spans), options)
  peak = [0, 1].map(factor => multiplier(model, factor).coefficient)
  nudged = model.cases.map(case => Nudged.of(spans, case.name, peak, options.ties))

  // A whole curve, one that starts late, and paths that change their factors and strata.
  for (start, length) in [(0, 8), (2, 6), (0, 4), (1, 1)] {
    path = List.filled_by((8 - start) / length, i => {
      drawn_period(edit rng, F64(start + i * length), F64(start + (i + 1) * length))
    })

    found = model.survival_along(path)
    for step in without_names.survival_along(path).steps {
      variance =
        nudged.sum(each => each.pull_on(refit => log_hazard(refit, spans, path, step.time)).powi(2))
      stretch = (1.959963984540 * variance.sqrt()).exp()
      by_events = step.survival.interval else panic("a step has an interval")
      interval = found.at(step.time)?.interval else panic("a step has an interval")
      expect interval.low.is_near(min(by_events.low, step.survival.probability.pow(stretch)), 1e-7)
      expect interval.high.is_near(
        max(by_events.high, step.survival.probability.pow(1.0 / stretch)),
        1e-7,
      )
    }
  }
}

test "a whole curve is the same as a path that keeps its factors" (seed: Int) {
  var rng = random.new(seed)
  model = by_wear_and_load(machines.drawn(edit rng, 10))
  early = drawn_period(edit rng, 0.0, 3.5)
  whole = model.survival(early.factors, early.stratum)
  path = model.survival_along([early, Period { ..early, start: 3.5, stop: whole.stop }])
  expect_same_curves(whole, path)
}

test "an interval stays between 0 and 1, however extreme the new case" (seed: Int) {
  var rng = random.new(seed)
  model = by_wear_and_load(machines.drawn(edit rng, 10))
  path = List.filled_by(1 + rng.below(4), i => Period {
    ..drawn_period(edit rng, F64(2 * i), F64(2 * i + 2)),
    factors: [[-1e100, -1e4, 0.0, 1e4, 1e100][rng.below(5)], 1.0],
  })

  for step in model.survival_along(path).steps {
    interval = step.survival.interval else panic("a step has an interval")
    expect 0.0 <= interval.low <= step.survival.probability <= interval.high <= 1.0
  }
}

test "with no factors, the variance is that of the machines' counts" {
  model = fit([], six().map(span => Span { ..span, factors: [] }), Options { ties: :breslow })

  // They have 9, 1, 2, 5, 0 and 1 breakdowns, whose squared distances from 3 add up to 58.
  stretch = (1.959963984540 * 58.0.sqrt() / 18.0).exp()
  expect_survival(
    model.survival([]),
    12.0,
    (-3.0).exp(),
    (-3.0 * stretch).exp(),
    (-3.0 / stretch).exp(),
  )
}
