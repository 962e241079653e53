// Sorts the strata into pools for the test of steadiness. Each pool has its own timeline, so that a
// difference between pools isn't taken for a change over time. histories.stet shows how they nest.

import ./cohorts { Cohort, have_events_from }
import ./risk_sets { copies }
import ./spans { Span }
import ./timelines { TimeScale, Timeline }

// One large stratum, or all of the small ones.
pub data Pool {
  cohorts: List<Size>,  // Their positions among the fit's.
  timeline: Timeline,
  track: Track,
}

// Pools on the same track go through the same stages. A major pool has one to itself, which is
// named by the pool's position, and the minor ones all share one.
pub type Track = major(Size) | minor

// A pool is minor if it has less than one in this many of the events. There may be hundreds of
// those, and the slight bias of each one's own stages would add up. So would that of a time scale
// whose ends are set by single events, so they go by rank.
const major_share = 16

// The events that make a stratum large. Fewer can't show a change by themselves. A timeline that
// ends at the stratum's own last event also has a slight bias, and the root keeps their sum small.
fn least_events(event_count: Size, free_count: Size) -> F64 {
  max(F64(max(30, 10 * free_count)), F64(event_count).sqrt() / 3.0)
}

// `overall` is the timeline of all the spans, and `cohorts` has those of each stratum together.
pub fn of(
  spans: [Span],
  take overall: Timeline,
  cohorts: [Cohort],
  free_count: Size,
  scale: TimeScale,
) -> List<Pool> {
  proved require every span in spans { span.stop.is_finite() }
  proved require every span in spans { span.outcome == :censored or overall.times.has(span.stop) }
  proved require have_events_from(cohorts, spans)

  claim if succeeds { are_pools_of(result, cohorts) }
  claim if succeeds {
    every span in spans {
      span.outcome == :censored or any pool in result { pool.timeline.times.has(span.stop) }
    }
  }

  // A large stratum's key is its number, and the small ones share the key none.
  numbers = large_strata(cohorts, least_events(overall.event_count(), free_count))
  cohort_keys = cohorts.map(cohort => numbers.get(cohort.stratum()))
  members = positions_by(cohort_keys)
  if members.values() is [all] {
    return [Pool { cohorts: all, timeline: overall, track: :major(0) }]
  }

  span_keys = spans.map(span => numbers.get(span.stratum))
  by_pool = positions_by(span_keys)
  prove every at, cohort in cohorts {
    every ended in cohort.spans {
      ended.outcome == :censored or any id in 0..spans.size {
        span_keys[id] == cohort_keys[at] and spans[id].has_event_at(ended.stop)
      }
    }
  }

  var pools = List<Pool>()
  for key, ids in by_pool {
    invariant every id, span in spans {
      if span.outcome == :event and not _rest.has(span_keys[id]) {
        any pool in pools { pool.timeline.times.has(span.stop) }
      }
    }

    invariant every at in 0..cohorts.size {
      pools.sum(pool => copies(pool.cohorts, at)) == Int(not _rest.has(cohort_keys[at]))
    }

    invariant every pool in pools { has_times_of_its_cohorts(pool, cohorts) }

    event_count = ids.count(id => spans[id].outcome == :event)
    prove every at, cohort in cohorts {
      if cohort_keys[at] == key { event_count > 0 }
    } by {
      prove any ended in cohort.spans { ended.outcome == :event }
    }

    if event_count == 0 { continue }

    is_major = major_share * event_count >= overall.event_count()
    pools.push(Pool {
      cohorts: members.get(key) else panic("an event has a cohort"),
      timeline: own_timeline(spans, ids, if is_major { scale } else { :rank }),
      track: if is_major { :major(pools.size) } else { :minor },
    })
  }

  pools
}

// The positions that have each key, with the keys in order of first appearance.
fn positions_by(keys: [Size?]) -> Map<Size?, List<Size>> {
  claim is_grouping(result, keys)

  var groups = Map<Size?, List<Size>>()
  for at, key in keys {
    invariant is_grouping(groups, keys[..at])

    groups.get_or_insert(key, []).push(at)
  }

  groups
}

// Numbers the strata that have at least this many events.
fn large_strata(cohorts: [Cohort], least: F64) -> Map<Text, Size> {
  var numbers = Map<Text, Size>()
  for own in cohorts.chunks_by(cohort => cohort.stratum()) {
    if F64(own.sum(cohort => cohort.event_count())) >= least {
      numbers[own[0].stratum()] = numbers.size
    }
  }

  numbers
}

// Of the spans at these positions. Their Kaplan-Meier scale may run out though the overall one
// doesn't.
fn own_timeline(spans: [Span], ids: [Size], scale: TimeScale) -> Timeline {
  proved require every span in spans { span.stop.is_finite() }
  proved require every id in ids { id < spans.size }

  claim if succeeds {
    every id in ids {
      spans[id].outcome == :censored or result.times.has(spans[id].stop)
    }
  }

  own = ids.map(id => {
    Span { start: spans[id].start, stop: spans[id].stop, outcome: spans[id].outcome, factors: [] }
  })

  Timeline.of(own, scale) catch :scale_runs_out { Timeline.of(own, :rank) }
}

// Whether each cohort is in exactly one pool, whose timeline has its event times.
pub spec fn are_pools_of(pools: [Pool], cohorts: [Cohort]) -> Bool {
  (every at in 0..cohorts.size { pools.sum(pool => copies(pool.cohorts, at)) == 1 })
    and every pool in pools { has_times_of_its_cohorts(pool, cohorts) }
}

spec fn has_times_of_its_cohorts(pool: Pool, cohorts: [Cohort]) -> Bool {
  every at in pool.cohorts {
    at < cohorts.size and every span in cohorts[at].spans {
      span.outcome == :censored or pool.timeline.times.has(span.stop)
    }
  }
}

spec fn is_grouping(groups: Map<Size?, List<Size>>, keys: [Size?]) -> Bool {
  (every at, key in keys { groups.get(key) is some(group) and group.has(at) })
    and every key, group in groups {
      (every at in group { at < keys.size and keys[at] == key })
        and every at in 0..keys.size { copies(group, at) == Int(keys[at] == key) }
    }
}
