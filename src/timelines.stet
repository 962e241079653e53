// The scales on which an effect's change over time can be measured.

part proofs/timelines

import ./problems { FitProblem }
import ./risk_sets { Window, is_rising }
import ./spans { Span }

// A large stratum has a timeline of its own on the scale, and the small ones share one.
pub type TimeScale =
  // An event's place in the order of all events, which a few very late ones can't distort.
  | rank
  // The Kaplan-Meier share of cases that ended before it. It stands still once a whole risk set has
  // ended or the share is nearly 1, which can be early if cases enter late or have repeated events.
  // So it's refused if more than a tenth of the events come when the survival is already below 1%.
  | kaplan_meier
  | time
  | log_time

// Each event time's position on a scale, from 0 at the first to 1 at the last.
// `events` repeats each time for all the events that are tied at it.
pub type Timeline { pub readonly times: List<F64>, positions: List<F64>, events: List<F64> }
  claim is_rising(@times)
  claim every time in @times { time.is_finite() }

pub fn Timeline.of(spans: [Span], scale: TimeScale) -> Timeline {
  claim if succeeds {
    every span in spans { span.outcome == :censored or result.times.has(span.stop) }
  }

  times = risk_sets.event_times(spans)
  events = sorted_events(spans)
  values = match scale {
    :rank => ranks(events, times)
    :kaplan_meier => {
      survivals = survivals_before(spans, events, times)
      if runs_out(survivals, events, times) { fail FitProblem.scale_runs_out }
      survivals.map(survival => 1.0 - survival)
    }
    :time => times
    :log_time => {
      if spans.find_where(span => span.outcome == :event and span.stop <= 0.0) is some(id) {
        fail FitProblem.no_log_time(id)
      }

      times.map(time => time.ln())
    }
  }

  width = values[values.size - 1] - values[0]
  if not width.is_finite() { fail FitProblem.ill_conditioned }

  positions = values.map(value => if width > 0.0 { (value - values[0]) / width } else { 0.0 })
  Timeline { times, positions, events }
}

pub fn Timeline.position(self, event_time: F64) -> F64 {
  @positions[count_before(@times, event_time)]
}

// The part of a window up to a position, and the part after it. Either may have no times.
pub fn Timeline.before_and_after(self, window: Window, position: F64) -> [Window; 2] {
  passed = @positions.partition_point(each => each <= position)
  last_early = @times[..passed].last() else -F64.infinity()
  first_late = @times.get(passed) else F64.infinity()
  [
    Window { ..window, last: min(window.last, last_early) },
    Window { ..window, first: max(window.first, first_late) },
  ]
}

pub fn Timeline.event_count(self) -> Size { @events.size }

// Which of this many equal runs of the events has the first one at this time.
pub fn Timeline.run_at(self, time: F64, count: Size) -> Int {
  count_before(@events, time) * count / @events.size
}

// Divides the event times into windows with about as many events each. Tied events stay together,
// so there may be fewer windows than were asked for.
pub fn Timeline.divide(self, count: Size) -> List<Window> {
  claim divides(result, @times)

  runs = @times.chunks_by(time => @run_at(time, count))
  windows = runs.map(run => Window { first: run[0], last: run[run.size - 1] })
  prove identical(runs.flat_map(run => run), @times)
  proof runs_divide(runs, windows, @times)
  windows
}

// Whether each of the times is in exactly one window, and no window is empty.
pub spec fn divides(windows: [Window], times: [F64]) -> Bool {
  are_successive(windows)
    and windows.all(window => times.has(window.first) and times.has(window.last))
    and times.all(time => windows.any(window => window.holds(time)))
}

// Whether each window ends before any later one begins.
pub spec fn are_successive(windows: [Window]) -> Bool {
  every i, window in windows {
    window.first <= window.last
      and every j in i + 1..windows.size { window.last < windows[j].first }
  }
}

// Tied events share the mean of their ranks.
fn ranks(events: [F64], times: [F64]) -> List<F64> {
  times.map(time => F64(count_before(events, time)) + F64(count_at(events, time) + 1) / 2.0)
}

// The Kaplan-Meier survival just before each time.
fn survivals_before(spans: [Span], events: [F64], times: [F64]) -> List<F64> {
  starts = spans.map(span => span.start).sorted()
  stops = spans.map(span => span.stop).sorted()

  var survivals = List<F64>(), surviving = 1.0
  for time in times {
    survivals.push(surviving)
    at_risk = count_before(starts, time) - count_before(stops, time)
    surviving *= 1.0 - F64(count_at(events, time)) / F64(at_risk)
  }

  survivals
}

// Whether more than a tenth of the events come when the survival is already below 1%.
fn runs_out(survivals: [F64], events: [F64], times: [F64]) -> Bool {
  // Rounding can take this share off a survival of exactly 1%. That's an epsilon for each term of
  // the product, and up to 50 more for the digits that small terms lose in their subtraction.
  lost_share = F64(times.size + 50) * F64.epsilon()
  spent = survivals.find_where(survival => survival < 0.01 * (1.0 - lost_share)) else return false
  10 * (events.size - count_before(events, times[spent])) > events.size
}

fn sorted_events(spans: [Span]) -> List<F64> {
  spans.filter_map(span => span.event_time()).sorted()
}

fn count_before(sorted: [F64], time: F64) -> Int { sorted.partition_point(each => each < time) }

fn count_at(sorted: [F64], time: F64) -> Int {
  sorted.partition_point(each => each <= time) - count_before(sorted, time)
}
