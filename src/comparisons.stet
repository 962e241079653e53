// What one case's risk is as a multiple of another's.

import math
import ./effects { Multiplier }
import ./fitted { Fitted }
import ./problems { ComparisonProblem }
import ./spans { find_factor_flaw }
import ./statistics

pub fn compare(first: [F64], second: [F64], fitted: Fitted, confidence: F64) -> Multiplier {
  count = fitted.estimability.fates.size
  if find_factor_flaw(first, count) is some(flaw) { fail ComparisonProblem.bad_first(flaw) }
  if find_factor_flaw(second, count) is some(flaw) { fail ComparisonProblem.bad_second(flaw) }

  // Any of the best coefficients give the same sum over a gap that's fixed, so the peak's will do.
  gap = fitted.estimability.fixed_gap(first, second)
  coefficient = math.dot(gap.shape, fitted.peak.coefficients)
  error = fitted.standard_error(gap.shape)
  found = Multiplier.of(coefficient.ldexp(gap.power), error.ldexp(gap.power), confidence)
    else fail ComparisonProblem.too_extreme

  // A tiny gap's figures may have lost their digits, but its size doesn't change the p-value.
  Multiplier { ..found, p_value: statistics.wald_p_value(coefficient, error) }
}
