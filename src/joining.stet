// Rebuilds the spans from their risk sets, so that a fit can't tell what rows those came in.
//
// The rows would otherwise show in the factors' scales, which decide how far a stage is refitted,
// and in the order of each sum, whose rounding can decide whether an effect has a trend.

import ./spans { Outcome, Span }

// Returns the fewest spans that have the same risk sets, and always the same list for the same risk
// sets. So adjoining pieces become one span, and a span that's in no risk set is left out. Each
// start and stop is one of its stratum's event times, or minus infinity if it's before them all.
pub fn join(spans: [Span]) -> List<Span> {
  var strata = Map<Text, List<Size>>()
  for id, span in spans { strata.get_or_insert(span.stratum, []).push(id) }

  strata.entry_list()
    .sorted_by(entry => entry.key[..])
    .flat_map(entry => join_stratum(spans, entry.value))
}

fn join_stratum(spans: [Span], ids: [Size]) -> List<Span> {
  event_times = ids.filter_map(id => spans[id].event_time()).sorted()

  // Any order will do that only depends on the factors. Their sum is just quicker to compare.
  ids
    .sorted_by(id => (spans[id].factors.sum(), spans[id].factors[..]))
    .chunks_by(id => spans[id].factors[..])
    .flat_map(alike => join_alike(spans, alike, event_times))
}

// The ends of spans, in the order that they're taken at one time. Each stop is paired with the
// latest start, so a censored one cancels a start at the same time, and an event never does.
type End = event | start | censored

// The spans that `ids` names have the same stratum and factors.
fn join_alike(spans: [Span], ids: [Size], event_times: [F64]) -> List<Span> {
  var ends = List<(F64, End)>()
  for id in ids {
    span = spans[id]
    ends.push((round_down(span.start, event_times), :start))
    ends.push(match span.outcome {
      :event => (span.stop, :event)
      :censored => (round_down(span.stop, event_times), :censored)
    })
  }

  ends.sort_by(((time, end)) => (time, Int(end)))

  var joined = List<Span>(), starts = List<F64>()
  for (time, end) in ends {
    if end == :start {
      starts.push(time)
      continue
    }

    start = starts.pop() else panic("a span starts before it stops")
    outcome: Outcome = if end == :event { :event } else { :censored }
    if start < time {
      joined.push(Span { ..spans[ids[0]], start, stop: time, outcome })
    }
  }

  joined
}

// Moving a start or a stop back to the last event time changes no risk set.
fn round_down(time: F64, event_times: [F64]) -> F64 {
  event_times[..event_times.partition_point(each => each <= time)].last() else -F64.infinity()
}
