// What one case's risk is as a multiple of another's.

import math
import ./baselines { Baselines }
import ./effects { Effect, Multiplier }
import ./problems { ComparisonProblem }
import ./redundancy
import ./spans { find_factor_flaw }
import ./statistics
import ./units { Units }
import ./vectors

pub fn compare(
  first: [F64],
  second: [F64],
  effects: [Effect],
  fitted: Baselines,
  confidence: F64,
) -> Multiplier {
  if find_factor_flaw(first, effects.size) is some(flaw) { fail ComparisonProblem.bad_first(flaw) }
  if find_factor_flaw(second, effects.size) is some(flaw) {
    fail ComparisonProblem.bad_second(flaw)
  }

  if hangs_on_one_flag(first, second, effects) or fitted.units.differ_in_a_constant(first, second) {
    fail ComparisonProblem.not_estimable
  }

  // The data may fix a gap between flagged factors, as for two groups that are both infinitely
  // worse than a third. Then any of the best coefficients give the same sum, so the peak's will do.
  gap = Gap.between(first, second, fitted.units)
  if not redundancy.are_comparable(gap.shape, vectors.zeros(effects.size), fitted.blind_spots) {
    fail ComparisonProblem.not_estimable
  }

  coefficient = math.dot(gap.shape, fitted.peak.coefficients)
  error = standard_error(gap.shape, fitted)
  found = Multiplier.of(coefficient.ldexp(gap.power), error.ldexp(gap.power), confidence)
    else fail ComparisonProblem.too_extreme

  // A tiny gap's figures may have lost their digits, but its size doesn't change the p-value.
  Multiplier { ..found, p_value: statistics.wald_p_value(coefficient, error) }
}

// Whether the cases differ in one flagged factor, and in nothing that could make up for it. Finite
// factors can only do that for a redundant one. This goes by the flags, so rounding can't hide it.
fn hangs_on_one_flag(first: [F64], second: [F64], effects: [Effect]) -> Bool {
  claim every lone, effect in effects {
    if differ_only_in(first, second, lone) { result == (effect.estimate is not :finite(_)) }
  }

  var finite = 0, infinite = 0, redundant = 0
  for factor, effect in effects {
    invariant every lone, own in effects {
      if differ_only_in(first, second, lone) {
        finite == Int(lone < factor and own.estimate is :finite(_))
          and infinite == Int(lone < factor and own.estimate is :infinite(_))
          and redundant == Int(lone < factor and own.estimate is :redundant)
      }
    }

    if first[factor] == second[factor] { continue }
    match effect.estimate {
      :finite(_) => finite += 1
      :infinite(_) => infinite += 1
      :redundant => redundant += 1
    }
  }

  infinite + redundant == 1 and (infinite == 1 or finite == 0)
}

// One case's factors less another's, in the fit's units, as `shape` times 2 to the `power`. The
// shape's largest part is about 1, so that it can be squared however near or far the cases are.
data Gap { shape: List<F64>, power: Int }

// This doesn't go by the strata's origins, since they cancel and would only add rounding.
fn Gap.between(first: [F64], second: [F64], units: Units) -> Gap {
  parts = List.filled_by(first.size, factor => {
    if units.constants.has(factor) { return (0.0, 0) }  // They only differ in it by rounding.

    (difference, above) = (first[factor] - second[factor]).frexp()
    if not difference.is_finite() { fail ComparisonProblem.too_extreme }

    (scale, below) = units.scales[factor].frexp()
    (difference / scale, above - below)
  })

  power = parts.filter(((fraction, _)) => fraction != 0.0).map(((_, own)) => own).max() else 0
  Gap { shape: parts.map(((fraction, own)) => fraction.ldexp(own - power)), power }
}

// Of the coefficients' sum over a gap. With names, it's the one by cases if that's more cautious.
fn standard_error(gap: [F64], fitted: Baselines) -> F64 {
  whitened = fitted.peak.information.whiten(gap)
  by_events = math.dot(whitened, whitened)
  by_cases = fitted.by_cases else return by_events.sqrt()
  max(by_events, by_cases.variance_along(whitened)).sqrt()
}

pub spec fn differ_only_in(first: [F64], second: [F64], factor: Int) -> Bool {
  first.size == second.size
    and every i in 0..first.size { (first[i] != second[i]) == (i == factor) }
}
