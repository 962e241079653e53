// Each stratum's baseline hazard, and the times for which it was watched.

import ./cohorts { Cohort }
import ./curves { Period }
import ./draws { Ties }
import ./likelihood { Hazard }
import ./problems { PredictionProblem }
import ./spans { Span }
import ./statistics { Interval }

// An event time of one of the limit's cohorts, which has `earlier` times before it.
pub data EventTime { time: F64, cohort: Size, earlier: Size }

// One stratum, from its first entry to its last exit, with the hazard at each event time in order.
data Baseline { start: F64, stop: F64, hazards: List<(EventTime, Hazard)> = [] }

pub type Baselines { by_stratum: Map<Text, Baseline>, cohort_count: Size }

pub fn Baselines.of(
  spans: [Span],
  cohorts: [Cohort],
  coefficients: [F64],
  ties: Ties,
) -> Baselines {
  proved require every span in spans { span.start <= span.stop }

  claim result.follows(spans)

  var by_stratum = follow_ups(spans)
  for at, cohort in cohorts {
    invariant is_follow_up(by_stratum, spans)

    edit baseline = by_stratum.get(cohort.stratum()) else panic("a cohort has an event")
    add_hazards(edit baseline.hazards, cohort, at, coefficients, ties)
  }

  // An infinite effect splits a stratum into several cohorts, whose times interleave.
  for _, edit baseline in by_stratum { baseline.hazards.sort_by(((at, _)) => at.time) }
  Baselines { by_stratum, cohort_count: cohorts.size }
}

// Each stratum's first entry and last exit, with no hazards yet.
fn follow_ups(spans: [Span]) -> Map<Text, Baseline> {
  proved require every span in spans { span.start <= span.stop }

  claim is_follow_up(result, spans)

  var by_stratum = Map<Text, Baseline>()
  for done, span in spans {
    invariant is_follow_up(by_stratum, spans[..done])

    if span.start == span.stop { continue }  // It was never at risk.
    edit baseline =
      by_stratum.get_or_insert(span.stratum, Baseline { start: span.start, stop: span.stop })
    baseline.start = min(baseline.start, span.start)
    baseline.stop = max(baseline.stop, span.stop)
  }

  by_stratum
}

fn add_hazards(
  edit hazards: List<(EventTime, Hazard)>,
  cohort: Cohort,
  position: Size,
  coefficients: [F64],
  ties: Ties,
) {
  first = hazards.size
  likelihood.each_term(cohort, coefficients, ties, term => {
    at = EventTime { time: term.time, cohort: position, earlier: hazards.size - first }
    hazards.push((at, term.hazard))
  })
}

// Each cohort's, in order of time.
pub fn Baselines.log_hazards(self) -> List<List<F64>> {
  var by_cohort = List.filled(@cohort_count, List<F64>())
  for _, baseline in @by_stratum {
    for (at, hazard) in baseline.hazards { by_cohort[at.cohort].push(hazard.log_size) }
  }

  by_cohort
}

// The whole time for which a stratum was watched.
pub fn Baselines.whole_period(self, factors: [F64], stratum: Str) -> Period {
  claim if succeeds { result.stratum == stratum }

  baseline = @by_stratum.get(stratum) else fail PredictionProblem.unknown_stratum(stratum)
  Period { start: baseline.start, stop: baseline.stop, factors, stratum }
}

// The hazards after a period's start and up to its stop. It fails unless the stratum was watched
// then.
pub fn Baselines.hazards_during(self, period: Period) -> [(EventTime, Hazard)] {
  claim if succeeds { @has_watched(period.stratum, period.start, period.stop) }

  baseline =
    @by_stratum.get(period.stratum) else fail PredictionProblem.unknown_stratum(period.stratum)
  if period.start < baseline.start or period.stop > baseline.stop {
    fail PredictionProblem.outside_follow_up(Interval { low: baseline.start, high: baseline.stop })
  }

  first = baseline.hazards.partition_point(((at, _)) => at.time <= period.start)
  end = baseline.hazards.partition_point(((at, _)) => at.time <= period.stop)
  baseline.hazards[first..end]
}

// Whether these times are between the stratum's first entry and its last exit.
pub spec fn Baselines.has_watched(self, stratum: Str, start: F64, stop: F64) -> Bool {
  @by_stratum.get(stratum) is some(baseline)
    and not (start < baseline.start)
    and not (baseline.stop < stop)
}

pub spec fn Baselines.follows(self, spans: [Span]) -> Bool { is_follow_up(@by_stratum, spans) }

// Whether each baseline runs from the first entry to the last exit among its stratum's spans,
// leaving out those of no length.
spec fn is_follow_up(by_stratum: Map<Text, Baseline>, spans: [Span]) -> Bool {
  (every span in spans {
    if span.start < span.stop {
      by_stratum.get(span.stratum) is some(baseline)
        and baseline.start <= span.start
        and span.stop <= baseline.stop
    }
  })
    and every stratum, baseline in by_stratum {
      (any span in spans {
        span.stratum == stratum and span.start < span.stop and span.start == baseline.start
      })
        and any span in spans {
          span.stratum == stratum and span.start < span.stop and span.stop == baseline.stop
        }
    }
}
