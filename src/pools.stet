// Sorts the strata into pools for the test of steadiness. Each pool has its own timeline and
// coefficients, so that a difference between pools isn't taken for a change over time.

import ./cohorts { Cohort }
import ./inputs { Options }
import ./pool_coefficients
import ./newton { Point }
import ./spans { Span }
import ./timelines { TimeScale, Timeline }

// One large stratum, or all of the small ones.
pub data Pool {
  timeline: Timeline,
  cohorts: List<Size>,  // Their positions among the fit's.
  coefficients: List<F64>,
  // Pools on the same track go through the same stages. The minor pools are all on track 0.
  track: Size,
}

// A pool is minor if it has less than one in this many of the events. There may be hundreds of
// those, and the slight bias of each one's own stages would add up. So would that of a time scale
// whose ends are set by single events, so they go by rank.
const major_share = 16

// The events that make a stratum large. Fewer can't show a change by themselves. A timeline that
// ends at the stratum's own last event also has a slight bias, and the root keeps their sum small.
fn least_events(event_count: Size, factor_count: Size) -> F64 {
  max(F64(max(30, 10 * factor_count)), F64(event_count).sqrt() / 3.0)
}

// `whole` is the timeline of all the spans, and `cohorts` has those of each stratum together.
pub fn of(
  spans: [Span],
  take whole: Timeline,
  cohorts: [Cohort],
  peak: Point,
  options: Options,
) -> List<Pool> {
  proved require every span in spans { span.stop.is_finite() }
  proved require every span in spans { span.outcome == :censored or whole.times.has(span.stop) }

  claim if succeeds {
    every span in spans {
      span.outcome == :censored or any pool in result { pool.timeline.times.has(span.stop) }
    }
  }

  numbers = large_strata(cohorts, least_events(whole.event_count(), peak.information.columns.size))
  members =
    List<Size>.filled_by(cohorts.size, at => at).group_by(at => numbers.get(cohorts[at].stratum()))
  if members.values() is [all] {
    return [Pool { timeline: whole, cohorts: all, coefficients: peak.coefficients, track: 0 }]
  }

  by_pool =
    List<Size>.filled_by(spans.size, id => id).group_by(id => numbers.get(spans[id].stratum))
  var pools = List<Pool>()
  for number, ids in by_pool {
    invariant every span in spans {
      if span.outcome == :event and not _rest.has(numbers.get(span.stratum)) {
        any pool in pools { pool.timeline.times.has(span.stop) }
      }
    }

    times = ids.map(id => {
      Span { start: spans[id].start, stop: spans[id].stop, outcome: spans[id].outcome, factors: [] }
    })

    event_count = times.count(span => span.outcome == :event)
    if event_count == 0 { continue }

    is_major = major_share * event_count >= whole.event_count()
    pools.push(Pool {
      timeline: own_timeline(times, if is_major { options.time_scale } else { :rank }),
      cohorts: members.get(number) else panic("an event has a cohort"),
      coefficients: peak.coefficients,
      track: if is_major { 1 + pools.size } else { 0 },
    })
  }

  own = pool_coefficients.of(pools.map(pool => pool.cohorts), cohorts, peak, options.ties)
  List.filled_by(pools.size, i => Pool { ..pools[i], coefficients: own[i] })
}

// Numbers the strata that have at least this many events.
fn large_strata(cohorts: [Cohort], least: F64) -> Map<Text, Size> {
  var numbers = Map<Text, Size>()
  for own in cohorts.chunks_by(cohort => cohort.stratum()) {
    if F64(own.sum(cohort => cohort.event_count())) >= least {
      numbers[own[0].stratum()] = numbers.size
    }
  }

  numbers
}

// A pool's Kaplan-Meier scale may run out though that of all the spans doesn't.
fn own_timeline(spans: [Span], scale: TimeScale) -> Timeline {
  claim if succeeds {
    every span in spans { span.outcome == :censored or result.times.has(span.stop) }
  }

  Timeline.of(spans, scale) catch :scale_runs_out { Timeline.of(spans, :rank) }
}
