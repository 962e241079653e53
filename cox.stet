// Fits Cox proportional hazards models, to find which factors bring an event sooner.

pub module

import ./src/baselines { Baselines }
import ./src/cases { Cases }
import ./src/comparisons
import ./src/curves
import ./src/draws
import ./src/effects
import ./src/estimability
import ./src/fitted { Fitted }
import ./src/histories { History }
import ./src/inputs
import ./src/likelihood
import ./src/naming
import ./src/newton { Point }
import ./src/predictions { Predictor }
import ./src/preparing
import ./src/problems
import ./src/reports
import ./src/runaways { Fate, Limit }
import ./src/spans { are_sound_factors, is_factor_flaw, is_sound }
import ./src/statistics
import ./src/timelines { Timeline }
import ./src/trends { Slopes }
import ./src/units { Units }
import ./src/vectors

pub type Span = spans.Span
pub type Outcome = spans.Outcome
pub type Options = inputs.Options
pub type Ties = draws.Ties
pub type TimeScale = timelines.TimeScale

pub type Effect = effects.Effect
pub type Estimate = effects.Estimate
pub type Multiplier = effects.Multiplier
pub type Runaway = runaways.Runaway
pub type Trend = trends.Trend
pub type Drift = trends.Drift
pub type Case = cases.Case
pub type Interval = statistics.Interval
pub type ChiSquareTest = statistics.ChiSquareTest

pub type Period = curves.Period
pub type Curve = curves.Curve
pub type Step = curves.Step
pub type Survival = curves.Survival

pub type FitProblem = problems.FitProblem
pub type PredictionProblem = problems.PredictionProblem
pub type ComparisonProblem = problems.ComparisonProblem
pub type Flaw = spans.Flaw

pub type Model {
  // One for each factor, in the order of their names.
  pub readonly effects: List<Effect>,
  // Each named case once, in order of first appearance. It's empty if the spans weren't named.
  pub readonly cases: List<Case>,
  pub readonly log_likelihood: F64,
  // Whether the factors together explain anything, by the likelihood ratio. With names, it's the
  // score test by cases if that's more cautious.
  pub readonly overall: ChiSquareTest,
  // Whether any effect changes over time, or any gap that the data fixes between flagged ones. It's
  // none if the data can't show any change.
  pub readonly overall_trend: ChiSquareTest?,
  pub readonly options: Options,
  fitted: Fitted,
  predictor: Predictor,
}
  // An effect that's infinite or redundant has no trend.
  claim every effect in @effects { effect.estimate is :finite(_) or effect.trend is none }

  // Comparisons go by the same flags that the effects show.
  claim @fitted.estimability.fates.size == @effects.size and every factor, effect in @effects {
    effects.reports_fate(effect, @fitted.estimability.fates[factor])
  }

  // A finite effect's coefficient and standard error are finite numbers.
  claim every effect in @effects { effects.has_finite_figures(effect.estimate) }

  // A case has a pull on each finite effect, and on no other.
  claim every case in @cases {
    case.pulls.size == @effects.size and every factor, effect in @effects {
      (case.pulls[factor] is not none) == (effect.estimate is :finite(_))
    }
  }

  // A trend is called steady exactly when it isn't significant.
  claim every effect in @effects {
    if effect.trend is some(trend) {
      (trend.drift != :steady) == (trend.p_value < @options.significance)
    }
  }

// Fits a model. Each span has one factor for each name, and the spans may come in any order.
pub fn fit(names: [Text], spans: [Span], options: Options = Options {}) -> Model fails FitProblem {
  spec is_well_asked = inputs.is_well_asked(names, options)
  spec are_sound = every span in spans { is_sound(span, names.size) }
  spec are_named_alike = naming.are_named_alike(spans)

  // Bad data is never fitted. The first bad span is refused by its position.
  claim if succeeds { is_well_asked and are_sound }
  claim if is_well_asked and not are_sound {
    fails FitProblem.bad_span(id, _) and inputs.is_first_unsound(spans, names.size, id)
  }

  // Nor is mixed naming or an overlap. They're refused next, in that order.
  claim if succeeds { are_named_alike and naming.have_no_overlap(spans) }
  claim if is_well_asked and are_sound and not are_named_alike {
    fails FitProblem.mixed_naming(id) and naming.is_first_unlike(spans, id)
  }

  claim if is_well_asked and are_sound and are_named_alike and not naming.have_no_overlap(spans) {
    fails FitProblem.overlap(name, id, earlier)
      and naming.is_first_overlap(spans, name, id, earlier)
  }

  claim if succeeds {
    result.effects.size == names.size and identical(result.options, options)
  }

  // The effects are fitted to tables that have the risk sets of these spans.
  claim before Limit.of(tables, _) {
    last preparing.prepare returned prepared
      and preparing.are_tables_of(tables, prepared.0.converted_spans(spans))
  }

  // The climb and the trends use the cohorts that are left once the infinite effects have run.
  claim before newton.climb(climbed, _, _, _, _) {
    last Limit.of returned found and identical(climbed, found.cohorts)
  }

  claim before Slopes.at(_, history) {
    last Limit.of returned found and identical(history.cohorts, found.cohorts)
  }

  // A History has each of those cohorts in one pool. Nor is any span's event left off the
  // timelines.
  claim before Slopes.at(_, history) {
    every span in spans {
      span.outcome == :censored or any pool in history.pools { pool.timeline.times.has(span.stop) }
    }
  }

  // Each named case is listed once, and no others are.
  claim if succeeds { cases.are_cases_of(result.cases, spans) }

  // The model knows each stratum's first entry and last exit.
  claim if succeeds { result.follows(spans) }

  // Each factor is reported under its own name, and as the search for infinite effects found it. So
  // only one that was found to be finite has a multiplier, an interval or a trend.
  claim if succeeds {
    last Limit.of returned found and every factor, effect in result.effects {
      effect.name == names[factor] and effects.reports_fate(effect, found.fates[factor])
    }
  }

  inputs.check_options(options)
  inputs.check_names(names)
  inputs.check_spans(spans, names.size)
  naming.check(spans)
  inputs.check_events(spans)

  timeline = Timeline.of(spans, options.time_scale)
  (units, whole) = preparing.prepare(spans, names.size)
  without_factors = likelihood.evaluate(whole, vectors.zeros(names.size), options.ties)
  limit = Limit.of(whole, without_factors.information)
  peak =
    newton.climb(limit.cohorts, names.size, limit.variation.free, options.ties, options.max_steps)
  named = Cases.of(spans, units, limit, peak, timeline, options.ties)
  slopes = Slopes.at(peak, History.of(spans, timeline, limit.cohorts, peak, named, options))
  baselines = Baselines.of(spans, limit.cohorts, peak.coefficients, options.ties)

  Model {
    effects: effects_of(names, limit.fates, units, peak, named, slopes, options),
    cases: cases.list(named, limit.fates, units),
    log_likelihood: peak.likelihood.log_value,
    overall: cases.overall_test(peak, named, without_factors, limit.fates),
    overall_trend: slopes.joint_test(),
    options,
    predictor: Predictor.of(baselines, peak, named, options),
    fitted: Fitted.of(units, limit, peak, named),
  }
}

fn effects_of(
  names: [Text],
  fates: [Fate],
  units: Units,
  peak: Point,
  named: Cases?,
  slopes: Slopes,
  options: Options,
) -> List<Effect> {
  claim if succeeds {
    result.size == names.size and every factor, effect in result {
      effect.name == names[factor]
        and effects.reports_fate(effect, fates[factor])
        and effects.has_finite_figures(effect.estimate)
        and if effect.trend is some(trend) {
          (trend.drift != :steady) == (trend.p_value < options.significance)
        }
    }
  }

  List.filled_by(names.size, factor => {
    scale = units.scales[factor]
    coefficient = peak.coefficients[factor] / scale
    standard_error = cases.standard_error(peak, named, factor) / scale
    estimate = effects.estimate_of(fates[factor], coefficient, standard_error, options.confidence)
    trend = if fates[factor] == :finite {
      slopes.trend(factor, scale, options.significance)
    } else {
      none
    }

    Effect { name: names[factor], estimate, trend }
  })
}

// What the first case's risk is as a multiple of the second's, in the same stratum at the same
// time. If an effect in which they differ drifts, it's only an average.
pub fn Model.compare(self, first: [F64], second: [F64]) -> Multiplier fails ComparisonProblem {
  spec is_first_sound = are_sound_factors(first, @effects.size)
  spec is_second_sound = are_sound_factors(second, @effects.size)

  // Just the bad lists are refused as such, each for its own flaw, and the first comes first.
  claim (fails ComparisonProblem.bad_first(_)) == not is_first_sound
  claim (fails ComparisonProblem.bad_second(_)) == (is_first_sound and not is_second_sound)
  claim if fails ComparisonProblem.bad_first(flaw) { is_factor_flaw(flaw, first, @effects.size) }
  claim if fails ComparisonProblem.bad_second(flaw) { is_factor_flaw(flaw, second, @effects.size) }

  // An infinite or redundant effect can't be given an interval by comparing cases that differ in
  // just its factor.
  claim if succeeds {
    every factor, effect in @effects {
      if estimability.differ_only_in(first, second, factor) { effect.estimate is :finite(_) }
    }
  }

  claim if succeeds {
    result.coefficient.is_finite() and result.standard_error.is_finite()
  }

  comparisons.compare(first, second, @fitted, @options.confidence)
}

// Predicts survival for a new case whose factors never change, from its stratum's first entry to
// its last exit.
pub fn Model.survival(self, factors: [F64], stratum: Str = "") -> Curve fails PredictionProblem {
  claim if succeeds { @has_watched(stratum, result.start, result.stop) }

  @predictor.curve([@predictor.baselines.whole_period(factors, stratum)], @fitted)
}

// Predicts survival through adjoining periods, for a case that's still going when the first starts.
pub fn Model.survival_along(self, periods: [Period]) -> Curve fails PredictionProblem {
  claim if succeeds { predictions.is_along(result, periods) }
  claim if succeeds {
    every period in periods { @has_watched(period.stratum, period.start, period.stop) }
  }

  @predictor.curve(periods, @fitted)
}

// A sentence for each effect that's infinite, redundant, or not known to hold steady, and one
// more if some effect changes but the data can't say which.
pub fn Model.warnings(self) -> List<Text> {
  spec is_significant = @overall_trend is some(overall) and overall.p_value < @options.significance
  spec is_unplaced = is_significant and every effect in @effects {
    if effect.trend is some(trend) { not (trend.p_value < @options.significance) }
  }

  claim if is_significant { result.any(line => line.contains("over time")) }

  // Each effect that needs a sentence has its own, a change that none of them explains has one, and
  // there are no others.
  claim every effect in @effects { reports.is_warned_of(effect, result) }
  claim if is_unplaced { result.has(reports.unplaced_change) }
  claim result.size == @effects.count(reports.needs_warning) + Int(is_unplaced)

  is_changing = @overall_trend is some(overall) and overall.p_value < @options.significance
  reports.warnings(@effects, is_changing)
}

// A table of the effects, followed by the number of named cases, if any, and the warnings.
pub fn Model.summary(self) -> Text {
  reports.summary(@effects, @cases.size, @warnings(), @options.confidence)
}

spec fn Model.follows(self, spans: [Span]) -> Bool { @predictor.baselines.follows(spans) }

spec fn Model.has_watched(self, stratum: Str, start: F64, stop: F64) -> Bool {
  @predictor.baselines.has_watched(stratum, start, stop)
}
