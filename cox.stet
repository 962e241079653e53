// Fits Cox proportional hazards models, to find which factors bring an event sooner.

pub module

import ./src/cohorts
import ./src/effects
import ./src/inputs
import ./src/likelihood
import ./src/newton
import ./src/problems
import ./src/redundancy { Variation }
import ./src/spans
import ./src/statistics
import ./src/units { Units }
import ./src/vectors

pub type Span = spans.Span
pub type Outcome = spans.Outcome
pub type Options = inputs.Options
pub type Ties = likelihood.Ties

pub type Effect = effects.Effect
pub type Estimate = effects.Estimate
pub type Multiplier = effects.Multiplier
pub type Interval = statistics.Interval
pub type ChiSquareTest = statistics.ChiSquareTest

pub type FitProblem = problems.FitProblem
pub type Flaw = spans.Flaw

pub type Model {
  // One for each factor, in the order of their names.
  pub readonly effects: List<Effect>,
  pub readonly log_likelihood: F64,
  // Whether the factors together explain anything, by the likelihood ratio.
  pub readonly overall: ChiSquareTest,
}

// Fits a model. Each span has one factor for each name, and the spans may come in any order.
pub fn fit(names: [Text], spans: [Span], options: Options = Options {}) -> Model fails FitProblem {
  inputs.check_options(options)
  inputs.check_names(names)
  inputs.check_spans(spans, names.size)

  units = Units.of(spans, names.size)
  strata = cohorts.by_stratum(spans.map(span => Span {
    ..span,
    factors: units.convert(span.factors, span.stratum),
  }))

  free = Variation.of(strata, names.size).free
  peak = newton.climb(strata, names.size, free, options.ties, options.max_steps)
  without_factors = likelihood.evaluate(strata, vectors.zeros(names.size), options.ties)
  gain = peak.likelihood.log_value - without_factors.log_value

  Model {
    effects: List.filled_by(names.size, factor => {
      if not free.has(factor) { return Effect { name: names[factor], estimate: :redundant } }

      scale = units.scales[factor]
      error = vectors.length(peak.information.whiten(vectors.axis(names.size, factor)))
      multiplier =
        effects.multiplier_of(peak.coefficients[factor] / scale, error / scale, options.confidence)
      Effect { name: names[factor], estimate: :finite(multiplier) }
    }),
    log_likelihood: peak.likelihood.log_value,
    overall: ChiSquareTest.of(2.0 * gain, free.size),
  }
}
