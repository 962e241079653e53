// The risk set at each event time, in a form that can be summed without subtracting.
//
// The usual way keeps a running sum, adding each span as it enters and subtracting it as it leaves.
// Once a span of very high risk has left, that sum holds nothing but its rounding error. Here the
// event times are the leaves of a balanced tree, and each span is listed at the few nodes that
// together cover the times that it survives. A risk set is the sum along one path from the root.

part proofs/risk_sets

import ./spans { Span }
import ./summaries { Summed, Visits }

// Spans are named by their positions in the list that the tree was built from. `survivors` come
// through every time below this node, and aren't listed above it.
pub type RiskSets { pub readonly survivors: List<Size>, pub readonly below: Below }

pub type Below = leaf(Events) | halves(RiskSets, RiskSets)

// The spans whose events are tied at one time.
pub data Events { time: F64, ended: List<Size> }

// The times from one to another, including both.
pub data Window { first: F64, last: F64 }

pub spec fn Window.holds(self, time: F64) -> Bool { @first <= time <= @last }

pub const all_times = Window { first: -F64.infinity(), last: F64.infinity() }

// Returns none if there are no events.
pub fn RiskSets.of(spans: [Span]) -> RiskSets? {
  require every span in spans { span.stop.is_finite() }

  claim (result is none) == spans.all(span => span.outcome == :censored)
  claim if result is some(tree) {
    every id in 0..spans.size { is_listed_correctly(tree, id, spans[id], 0) }
  }

  claim if result is some(tree) { identical(times_of(tree), event_times(spans)) }

  times = event_times(spans)
  if times.is_empty() { return none }
  build(spans, List<Size>.filled_by(spans.size, id => id), times)
}

// The times at which an event happens, in order and each once.
pub fn event_times(spans: [Span]) -> List<F64> {
  require every span in spans { span.stop.is_finite() }

  claim is_rising(result)
  claim every span in spans { span.outcome == :censored or result.has(span.stop) }
  claim every time in result { spans.any(span => span.has_event_at(time)) }

  var times = spans.filter_map(span => span.event_time())
  times.sort()
  times.dedup()
  times
}

// `candidates` are the spans that may be at risk at one of these times, and aren't listed yet.
fn build(spans: [Span], candidates: [Size], times: [F64]) -> RiskSets {
  proved require times.size > 0, is_rising(times)
  proved require every id in candidates { id < spans.size }

  decreases times.size
  claim terminates
  claim identical(times_of(result), times)
  claim every id in 0..spans.size {
    every above: Int {
      if is_accounted_for(spans[id], times, copies(candidates, id), above) {
        is_listed_correctly(result, id, spans[id], above)
      }
    }
  }

  first = times[0]
  last = times[times.size - 1]
  (survivors, others) = sift(spans, candidates, first, last)
  if times.size == 1 {
    return RiskSets { survivors, below: :leaf(Events { time: first, ended: others }) }
  }

  middle = times.size / 2

  // allow(deep-input): each level halves the times.
  early = build(spans, others, times[..middle])
  late = build(spans, others, times[middle..])
  RiskSets { survivors, below: :halves(early, late) }
}

// Returns the candidates that survive from `first` to `last`, and the others that are at risk for
// some of that time.
fn sift(spans: [Span], candidates: [Size], first: F64, last: F64) -> (List<Size>, List<Size>) {
  proved require every id in candidates { id < spans.size }

  claim every id in result.1 { id < spans.size }
  claim every id in 0..spans.size {
    is_sifted(
      spans[id],
      first,
      last,
      copies(candidates, id),
      copies(result.0, id),
      copies(result.1, id),
    )
  }

  var survivors = List<Size>(), others = List<Size>()
  for at, candidate in candidates {
    invariant every id in 0..spans.size {
      is_sifted(
        spans[id],
        first,
        last,
        copies(candidates[..at], id),
        copies(survivors, id),
        copies(others, id),
      )
    }

    span = spans[candidate]
    if span.survives(first) and span.survives(last) {
      survivors.push(candidate)
    } else if span.start < last and first <= span.stop {
      others.push(candidate)
    }
  }

  (survivors, others)
}

// Calls `visit` for each event time in order, with a summary of the spans that survive it. That's
// `summary`, after `add` has been given each of those spans.
pub fn RiskSets.each<Summary: Owned + Copy>(
  self,
  take summary: Summary,
  add: fn(edit Summary, Size),
  visit: fn(Events, Summary),
) -> Visits {
  claim identical(result, sets_of(self, []))

  @walk(Summed.of_none(summary), add, visit)
}

// The same for the event times in a window. It skips the spans that aren't at risk then.
pub fn RiskSets.each_within<Summary: Owned + Copy>(
  self,
  window: Window,
  take summary: Summary,
  add: fn(edit Summary, Size),
  visit: fn(Events, Summary),
) -> Visits {
  claim if is_rising(times_of(self)) and window.first <= window.last {
    identical(result, in_window(window, sets_of(self, [])))
  }

  @walk_within(window, Summed.of_none(summary), add, visit)
}

fn RiskSets.walk<Summary: Owned + Copy>(
  self,
  take above: Summed<Summary>,
  add: fn(edit Summary, Size),
  visit: fn(Events, Summary),
) -> Visits {
  claim identical(result, sets_of(self, (old above).ids))

  above.add_all(@survivors, add)
  match @below {
    :leaf(events) => above.show(events, visit)
    :halves(early, late) => {
      first_half = early.walk(above, add, visit)
      second_half = late.walk(above, add, visit)
      proof_only(first_half + second_half)
    }
  }
}

fn RiskSets.walk_within<Summary: Owned + Copy>(
  self,
  window: Window,
  take above: Summed<Summary>,
  add: fn(edit Summary, Size),
  visit: fn(Events, Summary),
) -> Visits {
  claim if is_rising(times_of(self)) and window.first <= window.last {
    identical(result, in_window(window, sets_of(self, (old above).ids)))
  }

  first = @first_time()
  last = @last_time()
  if last < window.first or window.last < first { return proof_only([]) }

  if @below is :halves(early, late) and (first < window.first or window.last < last) {
    above.add_all(@survivors, add)
    first_half = early.walk_within(window, above, add, visit)
    second_half = late.walk_within(window, above, add, visit)
    proof_only(first_half + second_half)
  } else {
    @walk(above, add, visit)
  }
}

// Whether the window has no time from the node's first to its last.
pub fn RiskSets.is_outside(self, window: Window) -> Bool {
  min(@last_time(), window.last) < max(@first_time(), window.first)
}

fn RiskSets.first_time(self) -> F64 {
  claim identical(result, times_of(self)[0])

  match @below {
    :leaf(events) => events.time
    :halves(early, _) => early.first_time()
  }
}

fn RiskSets.last_time(self) -> F64 {
  claim identical(result, times_of(self)[times_of(self).size - 1])

  match @below {
    :leaf(events) => events.time
    :halves(_, late) => late.last_time()
  }
}

pub spec fn in_window(window: Window, sets: [(Events, List<Size>)]) -> [(Events, List<Size>)] {
  sets.filter(set => window.holds(set.0.time))
}

// Each event time in the tree, in order, with all the survivors on the path to it.
pub spec fn sets_of(tree: RiskSets, above: [Size]) -> [(Events, List<Size>)] {
  claim identical(result.map(set => set.0.time), times_of(tree))

  match tree.below {
    :leaf(events) => [(events, above + tree.survivors)]
    :halves(early, late) =>
      sets_of(early, above + tree.survivors) + sets_of(late, above + tree.survivors)
  }
}

pub spec fn is_rising(times: [F64]) -> Bool {
  every i in 0..times.size {
    not times[i].is_nan() and every j in i + 1..times.size { times[i] < times[j] }
  }
}

// Whether these are the times at which the spans have events, in order and each once.
pub spec fn are_event_times(times: [F64], spans: [Span]) -> Bool {
  is_rising(times)
    and spans.all(span => span.outcome == :censored or times.has(span.stop))
    and times.all(time => spans.any(span => span.outcome == :event and span.stop == time))
}

pub spec fn times_of(tree: RiskSets) -> [F64] {
  claim result.size > 0

  match tree.below {
    :leaf(events) => [events.time]
    :halves(early, late) => times_of(early) + times_of(late)
  }
}

// Whether at every time in the tree, the span is listed once as a survivor if it survives, once as
// ended if that's its event, and otherwise not at all. It's listed `above` times above this node.
pub spec fn is_listed_correctly(tree: RiskSets, id: Size, span: Span, above: Int) -> Bool {
  listed = above + copies(tree.survivors, id)
  match tree.below {
    :leaf(events) => {
      is_at_risk = span.start < events.time <= span.stop
      has_event = span.outcome == :event and span.stop == events.time
      listed == Int(is_at_risk and not has_event)
        and copies(events.ended, id) == Int(is_at_risk and has_event)
    }
    :halves(early, late) =>
      is_listed_correctly(early, id, span, listed) and is_listed_correctly(late, id, span, listed)
  }
}

// Whether a span is where it should be on the way down to these times: waiting to be listed, listed
// because it survives them all, or dropped because it's at risk at none.
spec fn is_accounted_for(span: Span, times: [F64], waiting: Int, listed: Int) -> Bool {
  (waiting == 1 and listed == 0)
    or (waiting == 0 and listed == 1 and every time in times { span.survives(time) })
    or (waiting == 0 and listed == 0 and every time in times { not span.is_at_risk(time) })
}

spec fn is_sifted(
  span: Span,
  first: F64,
  last: F64,
  given: Int,
  surviving: Int,
  other: Int,
) -> Bool {
  if span.survives(first) and span.survives(last) {
    surviving == given and other == 0
  } else {
    surviving == 0 and other == if span.start < last and first <= span.stop { given } else { 0 }
  }
}

pub spec fn copies(ids: [Size], id: Int) -> Int { ids.count(each => each == id) }

// Whether a risk set has a span once as a survivor if it survives, once as ended if that's its
// event, and otherwise not at all.
pub spec fn is_met_correctly(events: Events, survivors: [Size], id: Size, span: Span) -> Bool {
  is_at_risk = span.start < events.time <= span.stop
  has_event = span.outcome == :event and span.stop == events.time
  copies(survivors, id) == Int(is_at_risk and not has_event)
    and copies(events.ended, id) == Int(is_at_risk and has_event)
}
