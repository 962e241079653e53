// What one case's risk is as a multiple of another's.

import math
import ./baselines { Baselines }
import ./effects { Effect, Multiplier }
import ./problems { ComparisonProblem }
import ./spans { find_factor_flaw }

pub fn compare(
  first: [F64],
  second: [F64],
  effects: [Effect],
  fitted: Baselines,
  confidence: F64,
) -> Multiplier {
  if find_factor_flaw(first, effects.size) is some(flaw) { fail ComparisonProblem.bad_first(flaw) }
  if find_factor_flaw(second, effects.size) is some(flaw) {
    fail ComparisonProblem.bad_second(flaw)
  }

  for factor, effect in effects {
    if first[factor] != second[factor] and effect.estimate is not :finite(_) {
      fail ComparisonProblem.not_estimable
    }
  }

  gap = List.filled_by(effects.size, i => (first[i] - second[i]) / fitted.units.scales[i])
  coefficient = math.dot(gap, fitted.peak.coefficients)
  Multiplier.of(coefficient, standard_error(gap, fitted), confidence)
    else fail ComparisonProblem.too_extreme
}

// Of the coefficients' sum over a gap. With names, it's the one by cases if that's more cautious.
fn standard_error(gap: [F64], fitted: Baselines) -> F64 {
  whitened = fitted.peak.information.whiten(gap)
  by_events = math.dot(whitened, whitened)
  by_cases = fitted.by_cases else return by_events.sqrt()
  max(by_events, by_cases.variance_along(whitened)).sqrt()
}
