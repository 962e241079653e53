// What one case's risk is as a multiple of another's.

import math
import ./baselines { Baselines }
import ./effects { Effect, Multiplier }
import ./problems { ComparisonProblem }
import ./spans { find_factor_flaw }
import ./vectors

pub fn compare(
  first: [F64],
  second: [F64],
  effects: [Effect],
  fitted: Baselines,
  confidence: F64,
) -> Multiplier {
  if find_factor_flaw(first, effects.size) is some(flaw) { fail ComparisonProblem.bad_first(flaw) }
  if find_factor_flaw(second, effects.size) is some(flaw) {
    fail ComparisonProblem.bad_second(flaw)
  }

  for factor, effect in effects {
    if first[factor] != second[factor] and effect.estimate is not :finite(_) {
      fail ComparisonProblem.not_estimable
    }
  }

  gap = List.filled_by(effects.size, i => (first[i] - second[i]) / fitted.units.scales[i])
  coefficient = math.dot(gap, fitted.peak.coefficients)
  standard_error = vectors.length(fitted.peak.information.whiten(gap))
  Multiplier.of(coefficient, standard_error, confidence) else fail ComparisonProblem.too_extreme
}
