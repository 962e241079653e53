// Sorts the strata into pools for the test of steadiness. Each pool has its own timeline, so that a
// difference between pools isn't taken for a change over time. histories.stet shows how they nest.

import ./cohorts { Cohort }
import ./spans { Span }
import ./timelines { TimeScale, Timeline }

// One large stratum, or all of the small ones.
pub data Pool {
  cohorts: List<Size>,  // Their positions among the fit's.
  timeline: Timeline,
  track: Track,
}

// Pools on the same track go through the same stages. A major pool has one to itself, which is
// named by the pool's position, and the minor ones all share one.
pub type Track = major(Size) | minor

// A pool is minor if it has less than one in this many of the events. There may be hundreds of
// those, and the slight bias of each one's own stages would add up. So would that of a time scale
// whose ends are set by single events, so they go by rank.
const major_share = 16

// The events that make a stratum large. Fewer can't show a change by themselves. A timeline that
// ends at the stratum's own last event also has a slight bias, and the root keeps their sum small.
fn least_events(event_count: Size, free_count: Size) -> F64 {
  max(F64(max(30, 10 * free_count)), F64(event_count).sqrt() / 3.0)
}

// `overall` is the timeline of all the spans, and `cohorts` has those of each stratum together.
pub fn of(
  spans: [Span],
  take overall: Timeline,
  cohorts: [Cohort],
  free_count: Size,
  scale: TimeScale,
) -> List<Pool> {
  proved require every span in spans { span.stop.is_finite() }
  proved require every span in spans { span.outcome == :censored or overall.times.has(span.stop) }

  claim if succeeds {
    every span in spans {
      span.outcome == :censored or any pool in result { pool.timeline.times.has(span.stop) }
    }
  }

  // A large stratum is grouped by its number, and the small ones by having none.
  numbers = large_strata(cohorts, least_events(overall.event_count(), free_count))
  members =
    List<Size>.filled_by(cohorts.size, at => at).group_by(at => numbers.get(cohorts[at].stratum()))
  if members.values() is [all] {
    return [Pool { cohorts: all, timeline: overall, track: :major(0) }]
  }

  by_pool =
    List<Size>.filled_by(spans.size, id => id).group_by(id => numbers.get(spans[id].stratum))
  var pools = List<Pool>()
  for number, ids in by_pool {
    invariant every span in spans {
      if span.outcome == :event and not _rest.has(numbers.get(span.stratum)) {
        any pool in pools { pool.timeline.times.has(span.stop) }
      }
    }

    event_count = ids.count(id => spans[id].outcome == :event)
    if event_count == 0 { continue }

    is_major = major_share * event_count >= overall.event_count()
    pools.push(Pool {
      cohorts: members.get(number) else panic("an event has a cohort"),
      timeline: own_timeline(spans, ids, if is_major { scale } else { :rank }),
      track: if is_major { :major(pools.size) } else { :minor },
    })
  }

  pools
}

// Numbers the strata that have at least this many events.
fn large_strata(cohorts: [Cohort], least: F64) -> Map<Text, Size> {
  var numbers = Map<Text, Size>()
  for own in cohorts.chunks_by(cohort => cohort.stratum()) {
    if F64(own.sum(cohort => cohort.event_count())) >= least {
      numbers[own[0].stratum()] = numbers.size
    }
  }

  numbers
}

// Of the spans at these positions. Their Kaplan-Meier scale may run out though the overall one
// doesn't.
fn own_timeline(spans: [Span], ids: [Size], scale: TimeScale) -> Timeline {
  proved require every span in spans { span.stop.is_finite() }
  proved require every id in ids { id < spans.size }

  claim if succeeds {
    every id in ids {
      spans[id].outcome == :censored or result.times.has(spans[id].stop)
    }
  }

  own = ids.map(id => {
    Span { start: spans[id].start, stop: spans[id].stop, outcome: spans[id].outcome, factors: [] }
  })

  Timeline.of(own, scale) catch :scale_runs_out { Timeline.of(own, :rank) }
}
