// Each stratum's baseline hazard, and the survival that follows from it for a new case.

import math
import ./cases { Cases }
import ./curve_pulls { CurvePulls, EventTime, Rise }
import ./curves { Curve, Step, Survival }
import ./fitted { Fitted }
import ./inputs { Options }
import ./likelihood { Hazard }
import ./newton { Point }
import ./problems { PredictionProblem }
import ./runaways { Limit }
import ./spans { Span, find_flaw }
import ./statistics { Interval }
import ./vectors

// A stretch of a new case's future, over which its factors stay the same.
pub data Period { start: F64 = 0.0, stop: F64, factors: List<F64>, stratum: Text = "" }

// One stratum, from its first entry to its last exit, with the hazard at each event time in order.
data Baseline { start: F64, stop: F64, hazards: List<(EventTime, Hazard)> = [] }

pub type Baselines {
  by_stratum: Map<Text, Baseline>,
  reach: F64,             // Of an interval, in standard errors.
  by_cases: CurvePulls?,  // It's none if the cases aren't named.
}

pub fn Baselines.of(
  spans: [Span],
  limit: Limit,
  peak: Point,
  named: Cases?,
  options: Options,
) -> Baselines {
  proved require every span in spans { span.start <= span.stop }

  claim result.follows(spans)

  var by_stratum = Map<Text, Baseline>()
  for done, span in spans {
    invariant is_follow_up(by_stratum, spans[..done])

    if span.start == span.stop { continue }  // It was never at risk.
    edit baseline =
      by_stratum.get_or_insert(span.stratum, Baseline { start: span.start, stop: span.stop })
    baseline.start = min(baseline.start, span.start)
    baseline.stop = max(baseline.stop, span.stop)
  }

  for i, cohort in limit.cohorts {
    invariant is_follow_up(by_stratum, spans)

    edit baseline = by_stratum.get(cohort.stratum()) else panic("a cohort has an event")
    first = baseline.hazards.size
    likelihood.each_term(cohort, peak.coefficients, options.ties, term => {
      at = EventTime { time: term.time, cohort: i, earlier: baseline.hazards.size - first }
      baseline.hazards.push((at, term.hazard))
    })
  }

  // An infinite effect splits a stratum into several cohorts, whose times interleave.
  for _, edit baseline in by_stratum { baseline.hazards.sort_by(((at, _)) => at.time) }

  reach = statistics.normal_reach(options.confidence)
  by_cases = named.map(each => {
    CurvePulls.of(
      each,
      peak.coefficients,
      options.ties,
      log_hazards(by_stratum, limit.cohorts.size),
    )
  })

  Baselines { by_stratum, reach, by_cases }
}

// Each cohort's, in order of time.
fn log_hazards(by_stratum: Map<Text, Baseline>, cohort_count: Size) -> List<List<F64>> {
  var by_cohort = List.filled(cohort_count, List<F64>())
  for _, baseline in by_stratum {
    for (at, hazard) in baseline.hazards { by_cohort[at.cohort].push(hazard.log_size) }
  }

  by_cohort
}

// The whole time for which a stratum was watched.
pub fn Baselines.whole_period(self, factors: [F64], stratum: Str) -> Period {
  claim if succeeds { result.stratum == stratum }

  baseline = @by_stratum.get(stratum) else fail PredictionProblem.unknown_stratum(stratum)
  Period { start: baseline.start, stop: baseline.stop, factors, stratum }
}

pub fn Baselines.curve(self, periods: [Period], fitted: Fitted) -> Curve {
  claim if succeeds {
    is_along(result, periods)
      and periods.all(period => @has_watched(period.stratum, period.start, period.stop))
  }

  first = periods.first() else fail PredictionProblem.no_periods
  var curve = Curve { start: first.start, stop: first.start, steps: [] }
  var total = CumulativeHazard { gradient: vectors.zeros(fitted.peak.coefficients.size) }
  var rises = List<Rise>()
  for position, period in periods {
    check(period, position, fitted.peak.coefficients.size)
    if period.start != curve.stop { fail PredictionProblem.not_adjoining(position) }

    curve.steps.append(@steps(period, fitted, edit total, edit rises))
    curve.stop = period.stop
  }

  if @by_cases is some(by_cases) {
    for i, variance in by_cases.variances(rises, is_one_period: periods.size == 1) {
      if variance > rises[i].variance {
        curve.steps[i].survival = @survival(rises[i].log_total, variance)
      }
    }
  }

  curve
}

fn check(period: Period, position: Size, factor_count: Size) {
  span = Span {
    start: period.start,
    stop: period.stop,
    outcome: :censored,
    factors: period.factors,
  }

  if find_flaw(span, factor_count) is some(flaw) {
    fail PredictionProblem.bad_period(position, flaw)
  }
}

// If the cases are named, it also adds a rise for each step.
fn Baselines.steps(
  self,
  period: Period,
  fitted: Fitted,
  edit total: CumulativeHazard,
  edit rises: List<Rise>,
) -> List<Step> {
  claim if succeeds and period.start <= period.stop {
    @has_watched(period.stratum, period.start, period.stop)
  }

  baseline =
    @by_stratum.get(period.stratum) else fail PredictionProblem.unknown_stratum(period.stratum)
  if period.start < baseline.start or period.stop > baseline.stop {
    fail PredictionProblem.outside_follow_up(Interval { low: baseline.start, high: baseline.stop })
  }

  case = fitted.estimability.new_case(period.factors, period.stratum)
  factors = case.factors
  first = baseline.hazards.partition_point(((at, _)) => at.time <= period.start)
  end = baseline.hazards.partition_point(((at, _)) => at.time <= period.stop)
  baseline.hazards[first..end].filter_map(((at, hazard)) => {
    time = at.time
    if not case.bears(hazard, time) { return none }

    log_added = hazard.log_size + math.dot(factors, fitted.peak.coefficients)
    total.add(log_added, hazard, factors)
    gradient = fitted.peak.information.whiten(total.gradient)
    variance = total.variance + math.dot(gradient, gradient)
    if @by_cases is not none {
      rises.push(Rise { at, log_added, log_total: total.log_size, variance, gradient })
    }

    some(Step { time, survival: @survival(total.log_size, variance) })
  })
}

// The interval is symmetric in the log of the cumulative hazard, which keeps it between 0 and 1.
fn Baselines.survival(self, log_hazard: F64, variance: F64) -> Survival {
  margin = @reach * variance.sqrt()
  Survival {
    probability: chance_of_surviving(log_hazard),
    interval: Interval {
      low: chance_of_surviving(log_hazard + margin),
      high: chance_of_surviving(log_hazard - margin),
    },
  }
}

fn chance_of_surviving(log_hazard: F64) -> F64 { (-log_hazard.exp()).exp() }

// It's kept as a logarithm, so that no case's risk can overflow it. `variance` is that logarithm's
// if the coefficients were known, and `gradient` is how it moves with them.
data CumulativeHazard { log_size: F64 = -F64.infinity(), variance: F64 = 0.0, gradient: List<F64> }

fn CumulativeHazard.add(edit self, log_added: F64, hazard: Hazard, factors: [F64]) {
  log_total = statistics.log_sum(@log_size, log_added)
  old_share = (@log_size - log_total).exp()
  new_share = (log_added - log_total).exp()

  @log_size = log_total
  @variance = old_share * old_share * @variance + new_share * new_share * hazard.variance
  for i, value in factors {
    @gradient[i] = old_share * @gradient[i] + new_share * (value - hazard.mean[i])
  }
}

// Whether these times are between the stratum's first entry and its last exit.
pub spec fn Baselines.has_watched(self, stratum: Str, start: F64, stop: F64) -> Bool {
  @by_stratum.get(stratum) is some(baseline)
    and not (start < baseline.start)
    and not (baseline.stop < stop)
}

pub spec fn Baselines.follows(self, spans: [Span]) -> Bool { is_follow_up(@by_stratum, spans) }

// Whether each baseline runs from the first entry to the last exit among its stratum's spans,
// leaving out those of no length.
spec fn is_follow_up(by_stratum: Map<Text, Baseline>, spans: [Span]) -> Bool {
  (every span in spans {
    if span.start < span.stop {
      by_stratum.get(span.stratum) is some(baseline)
        and baseline.start <= span.start
        and span.stop <= baseline.stop
    }
  })
    and every stratum, baseline in by_stratum {
      (any span in spans {
        span.stratum == stratum and span.start < span.stop and span.start == baseline.start
      })
        and any span in spans {
          span.stratum == stratum and span.start < span.stop and span.stop == baseline.stop
        }
    }
}

// Whether the periods adjoin, and the curve covers just their times.
pub spec fn is_along(curve: Curve, periods: [Period]) -> Bool {
  periods.size > 0
    and curve.start == periods[0].start
    and curve.stop == periods[periods.size - 1].stop
    and every i in 1..periods.size { periods[i - 1].stop == periods[i].start }
}
