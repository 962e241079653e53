// Making fits, reading their figures and comparing them, for any test.

import ../cox { Curve, Model, Multiplier, Options, Span, Trend, fit }

// Fits the spans under made-up names for their factors: x0, x1 and so on.
pub fn fitted(spans: [Span], options: Options = Options {}) -> Model {
  fit(List.filled_by(spans[0].factors.size, factor => "x{factor}"), spans, options)
}

pub fn fitted_unless_refused(spans: [Span], options: Options = Options {}) -> Model? {
  fitted(spans, options) catch _ { return none }
}

pub fn multiplier(model: Model, factor: Size) -> Multiplier {
  model.effects[factor].multiplier() else panic("the effect isn't finite")
}

pub fn trend(model: Model, factor: Size) -> Trend {
  model.effects[factor].trend else panic("no trend")
}

// The figures are given to four places.
pub fn expect_survival(curve: Curve, time: F64, probability: F64, low: F64, high: F64) {
  found = curve.at(time) else panic("outside the curve")
  interval = found.interval else panic("no interval")
  expect found.probability.is_near(probability, 5e-5)
  expect interval.low.is_near(low, 5e-5) and interval.high.is_near(high, 5e-5)
}

// The fits have the same verdicts and warnings, and each trend's figures agree to a millionth.
pub fn expect_same_trends(a: Model, b: Model) {
  expect a.warnings() == b.warnings()
  for factor, effect in a.effects {
    expect effect.trend?.drift == b.effects[factor].trend?.drift
    if effect.trend is some(expected) and b.effects[factor].trend is some(found) {
      expect found.chi_square.is_near(expected.chi_square, 1e-6 * max(1.0, expected.chi_square))
      expect found.p_value.is_near(expected.p_value, 1e-6)
      expect found.change.is_near(expected.change, 1e-6 * max(1.0, expected.change.abs()))
    }
  }
}

// The figures agree to a millionth of a standard error.
pub fn expect_same_multipliers(found: Multiplier, expected: Multiplier) {
  margin = 1e-6 * expected.standard_error
  expect found.coefficient.is_near(expected.coefficient, margin)
  expect found.standard_error.is_near(expected.standard_error, margin)
  expect found.p_value.is_near(expected.p_value, 1e-6)
}

pub fn expect_same_curves(a: Curve, b: Curve) {
  expect a.steps.map(step => step.time) == b.steps.map(step => step.time)
  for i, step in a.steps {
    expect b.steps[i].survival.probability.is_near(step.survival.probability, 1e-9)
    expect step.survival.interval is some(expected)
      and b.steps[i].survival.interval is some(found)
      and found.low.is_near(expected.low, 1e-7)
      and found.high.is_near(expected.high, 1e-7)
  }
}
