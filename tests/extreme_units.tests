// Factors in units so small or large that their figures may not fit in a float.

import random
import ../cox { Model, Options, Span, fit }
import ./fits { multiplier }
import ./machines
import ./samples { censored, with_factor }

fn in_units(spans: [Span], units: [F64]) -> List<Span> {
  spans.map(span => Span {
    ..span,
    factors: List.filled_by(units.size, i => span.factors[i] * units[i]),
  })
}

test "a coefficient that's too large to hold is refused" {
  load = multiplier(fit(["load"], in_units(samples.under_load(), [1e-300])), 0)
  expect load.coefficient.is_near(1.435e300, 5e296) and load.p_value.is_near(0.048, 5e-4)
  expect load.value == F64.infinity()

  expect fit(["load"], in_units(samples.under_load(), [1e-310])) fails :ill_conditioned
}

test "an infinite or redundant effect has no figure to overflow" {
  spans = with_factor(samples.under_load(), _ => 0.0) + [censored(10.0, [1.0, 1.0])]
  tiny = in_units(with_factor(spans, span => span.factors[1]), [1.0, 1e-310, 1e-310])
  model = fit(["load", "prototype", "copy"], tiny)
  expect model.effects[1].estimate == :infinite(:later) and model.effects[2].estimate == :redundant
}

test "pulls only rescale with a factor's unit, until the standard error by cases is too large" {
  unit = each(1e-300, 1e300)
  model = machines.by_wear_and_load(in_units(machines.six(), [unit, 1.0]))
  expect model.cases[0].pulls[0] is some(pull) and (pull * unit).is_near(0.4624, 5e-5)
  expect (multiplier(model, 0).standard_error * unit).is_near(0.8349, 5e-5)

  tiny = in_units(machines.six(), [4.2e-309, 1.0])
  expect machines.by_wear_and_load(machines.unnamed(tiny)) succeeds
  expect machines.by_wear_and_load(tiny) fails :ill_conditioned
}

// Each of these comparisons is false for a NaN.
fn expect_no_nan(model: Model, like: Span) {
  expect 0.0 <= model.overall.p_value <= 1.0
  if model.overall_trend is some(overall) { expect 0.0 <= overall.p_value <= 1.0 }
  for effect in model.effects {
    if effect.trend is some(trend) { expect 0.0 <= trend.p_value <= 1.0 }
    found = effect.multiplier() else continue
    expect found.interval.low <= found.value <= found.interval.high and 0.0 <= found.p_value <= 1.0
  }

  for step in model.survival(like.factors, like.stratum).steps {
    expect step.survival.interval is some(interval)
      and interval.low <= step.survival.probability <= interval.high
  }

  expect not model.summary().contains("NaN")
}

test "in any units, a fit has the same p-values and no NaN, unless a figure is too large to hold" (
  seed: Int,
) {
  var rng = random.new(seed)

  // Whole numbers times a power of two are exact, even among the smallest floats.
  spans = samples.mixed(seed, 80)
    .map(span => Span { ..span, factors: span.factors.map(value => value.round()) })
  options = Options { confidence: [1e-300, 0.95, 1.0 - 1e-15][rng.below(3)] }
  usual = fit(["a", "b"], spans, options)
  for _ in 0..10 {
    units = [0, 1].map(_ => {
      power = [rng.between(-1074, 1020), rng.between(-1030, -1020), 1020][rng.below(3)]
      2.0.pow(F64(power))
    })

    rows = samples.in_pieces(in_units(spans, units), seed)
    overflows = [0, 1].any(i => {
      largest = max(multiplier(usual, i).coefficient.abs(), multiplier(usual, i).standard_error)
      largest / units[i] == F64.infinity()
    })

    if overflows {
      expect fit(["a", "b"], rows, options) fails :ill_conditioned
      continue
    }

    model = fit(["a", "b"], rows, options)
    expect_no_nan(model, rows[0])
    for i in 0..2 {
      expect multiplier(model, i).p_value.is_near(multiplier(usual, i).p_value, 1e-9)
    }
  }
}

test "a comparison is the same in any units, and one more unit is the factor's own effect" {
  units: List<F64> = [each(1e-308, 1.0, 1e300), each(2.3e-309, 1e-160, 1e307)]
  model = machines.by_wear_and_load(in_units(machines.six(), units))
  found = model.compare([units[0], 3.0 * units[1]], [0.0, units[1]])
  expect found.value.is_near(1.195, 5e-4) and found.standard_error.is_near(1.2184, 5e-5)

  (own, one_more) = (multiplier(model, 1), model.compare([5.0, 1.0], [5.0, 0.0]))
  expect (one_more.coefficient / own.coefficient).is_near(1.0, 1e-12)
  expect (one_more.standard_error / own.standard_error).is_near(1.0, 1e-12)
  expect one_more.p_value.is_near(own.p_value, 1e-12)
}

test "cases that are very near or far have the same p-value, and no NaN" {
  model = machines.by_wear_and_load(machines.six())
  found = model.compare([0.0, each(5e-324, 1e-200, 1e200, -1e308)], [0.0, 0.0])
  expect found.p_value.is_near(multiplier(model, 1).p_value, 1e-12)
  expect found.interval.low <= found.value <= found.interval.high
}

test "a comparison that's too large to hold is refused" {
  model = machines.by_wear_and_load(in_units(machines.six(), [1e-300, 1.0]))
  expect model.compare([1e10, 0.0], [0.0, 0.0]) fails :too_extreme
  expect model.compare([0.0, 1e308], [0.0, -1e308]) fails :too_extreme
}
