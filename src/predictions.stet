// The survival of a new case, from the baseline hazards along its path.

import math
import ./baselines { Baselines, EventTime }
import ./cases { Cases }
import ./curve_pulls { CurvePulls, Rise }
import ./curves { Curve, Period, Step, Survival }
import ./fitted { Fitted }
import ./inputs { Options }
import ./likelihood { Hazard }
import ./newton { Point }
import ./problems { PredictionProblem }
import ./spans { Span, find_flaw }
import ./statistics { Interval }
import ./vectors

pub type Predictor {
  pub readonly baselines: Baselines,
  reach: F64,             // Of an interval, in standard errors.
  by_cases: CurvePulls?,  // It's none if the cases aren't named.
}

pub fn Predictor.of(
  take baselines: Baselines,
  peak: Point,
  named: Cases?,
  options: Options,
) -> Predictor {
  claim identical(result.baselines, old baselines)

  by_cases = named.map(each => {
    CurvePulls.of(each, peak.coefficients, options.ties, baselines.log_hazards())
  })

  Predictor { baselines, reach: statistics.normal_reach(options.confidence), by_cases }
}

pub fn Predictor.curve(self, periods: [Period], fitted: Fitted) -> Curve {
  claim if succeeds {
    is_along(result, periods)
      and periods.all(period => @baselines.has_watched(period.stratum, period.start, period.stop))
  }

  first = periods.first() else fail PredictionProblem.no_periods
  factor_count = fitted.peak.coefficients.size
  var stop = first.start
  var draft = Draft { total: CumulativeHazard { gradient: vectors.zeros(factor_count) } }
  for position, period in periods {
    check(period, position, factor_count)
    if period.start != stop { fail PredictionProblem.not_adjoining(position) }

    @add_steps(edit draft, period, @baselines.hazards_during(period), fitted)
    stop = period.stop
  }

  @widen_by_cases(edit draft, is_one_period: periods.size == 1)
  Curve { start: first.start, stop, steps: draft.steps }
}

fn check(period: Period, position: Size, factor_count: Size) {
  span = Span {
    start: period.start,
    stop: period.stop,
    outcome: :censored,
    factors: period.factors,
  }

  if find_flaw(span, factor_count) is some(flaw) {
    fail PredictionProblem.bad_period(position, flaw)
  }
}

// A curve so far. If the cases are named, it has a rise for each step.
data Draft { total: CumulativeHazard, steps: List<Step> = [], rises: List<Rise> = [] }

fn Predictor.add_steps(
  self,
  edit draft: Draft,
  period: Period,
  hazards: [(EventTime, Hazard)],
  fitted: Fitted,
) {
  case = fitted.estimability.new_case(period.factors, period.stratum)
  for (at, hazard) in hazards {
    if not case.bears(hazard, at.time) { continue }

    rise = draft.total.add(at, hazard, case.factors, fitted.peak)
    draft.steps.push(Step { time: at.time, survival: @survival(rise.log_total, rise.variance) })
    if @by_cases is not none { draft.rises.push(rise) }
  }
}

// Gives each step the variance by cases, if that's more cautious.
fn Predictor.widen_by_cases(self, edit draft: Draft, is_one_period: Bool) {
  by_cases = @by_cases else return
  for i, variance in by_cases.variances(draft.rises, is_one_period) {
    if variance > draft.rises[i].variance {
      draft.steps[i].survival = @survival(draft.rises[i].log_total, variance)
    }
  }
}

// The interval is symmetric in the log of the cumulative hazard, which keeps it between 0 and 1.
fn Predictor.survival(self, log_hazard: F64, variance: F64) -> Survival {
  margin = @reach * variance.sqrt()
  Survival {
    probability: chance_of_surviving(log_hazard),
    interval: Interval {
      low: chance_of_surviving(log_hazard + margin),
      high: chance_of_surviving(log_hazard - margin),
    },
  }
}

fn chance_of_surviving(log_hazard: F64) -> F64 { (-log_hazard.exp()).exp() }

// It's kept as a logarithm, so that no case's risk can overflow it. `variance` is that logarithm's
// if the coefficients were known, and `gradient` is how it moves with them.
data CumulativeHazard { log_size: F64 = -F64.infinity(), variance: F64 = 0.0, gradient: List<F64> }

// Adds one time's hazard, for a case with these factors.
fn CumulativeHazard.add(
  edit self,
  at: EventTime,
  hazard: Hazard,
  factors: [F64],
  peak: Point,
) -> Rise {
  log_added = hazard.log_size + math.dot(factors, peak.coefficients)
  log_total = statistics.log_sum(@log_size, log_added)
  old_share = (@log_size - log_total).exp()
  new_share = (log_added - log_total).exp()

  @log_size = log_total
  @variance = old_share * old_share * @variance + new_share * new_share * hazard.variance
  for i, value in factors {
    @gradient[i] = old_share * @gradient[i] + new_share * (value - hazard.mean[i])
  }

  whitened = peak.information.whiten(@gradient)
  variance = @variance + math.dot(whitened, whitened)
  Rise { at, log_added, log_total, variance, gradient: whitened }
}

// Whether the periods adjoin, and the curve covers just their times.
pub spec fn is_along(curve: Curve, periods: [Period]) -> Bool {
  periods.size > 0
    and curve.start == periods[0].start
    and curve.stop == periods[periods.size - 1].stop
    and every i in 1..periods.size { periods[i - 1].stop == periods[i].start }
}
