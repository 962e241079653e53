// What a fit says about each factor.

import ./problems { FitProblem }
import ./runaways { Fate, Runaway }
import ./statistics { Interval }
import ./trends { Trend }

// There's no trend unless the estimate is finite, and the data could show a change in it.
pub data Effect { name: Text, estimate: Estimate, trend: Trend? }

pub type Estimate =
  | finite(Multiplier)
  // The fit keeps improving as the effect grows, so there's no best value and no interval.
  | infinite(Runaway)
  // Among the cases at risk at each event, the factor is constant or follows from earlier ones. The
  // model is fitted without it.
  | redundant

// What one more unit of a factor multiplies the risk by, or what one case's risk is as a multiple
// of another's. It's also called the hazard ratio.
pub data Multiplier {
  value: F64,
  interval: Interval,
  coefficient: F64,     // The logarithm of the value.
  standard_error: F64,  // Of the coefficient.
  p_value: F64,         // Against a multiplier of 1, by Wald's test.
}

// Whether an effect says what was found of its factor, and gives no figure unless that's finite.
pub spec fn reports_fate(effect: Effect, fate: Fate) -> Bool {
  match fate {
    :finite => effect.estimate is :finite(_)
    :infinite(way) =>
      effect.estimate is :infinite(flagged) and flagged == way and effect.trend is none
    :redundant => effect.estimate is :redundant and effect.trend is none
  }
}

pub spec fn has_finite_figures(estimate: Estimate) -> Bool {
  if estimate is :finite(found) {
    found.coefficient.is_finite() and found.standard_error.is_finite()
  }
}

pub fn estimate_of(fate: Fate, coefficient: F64, standard_error: F64, confidence: F64) -> Estimate {
  claim fails == (fate == :finite and not (coefficient.is_finite() and standard_error.is_finite()))
  claim if succeeds and fate is :infinite(way) { result is :infinite(flagged) and flagged == way }
  claim if succeeds {
    (result is :finite(_)) == (fate == :finite) and has_finite_figures(result)
  }

  match fate {
    :finite => {
      // These overflow if the factor's unit is tiny.
      found = Multiplier.of(coefficient, standard_error, confidence)
      :finite(found else fail FitProblem.ill_conditioned)
    }
    :infinite(way) => :infinite(way)
    :redundant => :redundant
  }
}

// Returns none if the coefficient or its standard error has overflowed.
pub fn Multiplier.of(coefficient: F64, standard_error: F64, confidence: F64) -> Multiplier? {
  if not coefficient.is_finite() or not standard_error.is_finite() { return none }

  margin = statistics.normal_reach(confidence) * standard_error
  Multiplier {
    value: coefficient.exp(),
    interval: Interval { low: (coefficient - margin).exp(), high: (coefficient + margin).exp() },
    coefficient,
    standard_error,
    p_value: statistics.wald_p_value(coefficient, standard_error),
  }
}

pub fn Effect.multiplier(self) -> Multiplier? {
  claim (result is not none) == (@estimate is :finite(_))

  match @estimate {
    :finite(multiplier) => multiplier
    :infinite(_) | :redundant => none
  }
}
