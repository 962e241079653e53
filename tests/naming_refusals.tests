// A fit is refused if only some spans name their case, or if a named case overlaps itself.

import random
import ../cox { FitProblem, Options, Span, fit }
import ./machines { by_wear_and_load, machine, six, unnamed }

fn watched(name: Str, start: F64, stop: F64) -> List<Span> {
  machine(name, [1.0, 2.0], start, [], stop)
}

test "an overlap is refused with the name and both positions, even if no event falls in it" {
  expect by_wear_and_load(six() + watched("A", 3.5, 7.5)) fails :overlap("A", 24, 3)
  expect by_wear_and_load(six() + watched("A", 11.25, 11.5)) fails :overlap("A", 24, 9)
  expect by_wear_and_load(six() + [six()[10]]) fails :overlap("B", 24, 10)
}

test "the first span that isn't named as span 0 is, is refused" {
  expect by_wear_and_load(six() + watched("", 3.5, 7.5)) fails :mixed_naming(24)
  expect by_wear_and_load(unnamed(six()) + six()) fails :mixed_naming(24)
}

test "adjoining spans, gaps, spans of no length, other strata and other spellings are fine" {
  (start, stop) = each((3.5, 3.5), (12.0, 13.0), (14.0, 15.0))
  expect by_wear_and_load(six() + watched("A", start, stop)) succeeds
  expect by_wear_and_load(six() + watched(each("a", "A ", " "), 3.5, 7.5)) succeeds
  expect by_wear_and_load(machines.six_in_two_strata()) succeeds
}

test "bad options, factor names and spans come first, then mixed naming, overlaps and the rest" {
  twice = watched("A", -2.0, -1.0) + watched("A", -2.0, -1.0)
  mixed = twice + watched("", 0.0, 1.0)
  expect by_wear_and_load(mixed, Options { confidence: 2.0 }) fails :bad_confidence
  expect fit(["a", "a"], mixed) fails :repeated_name(1)
  expect by_wear_and_load(mixed + watched("B", 1.0, 0.0)) fails :bad_span(3, :stops_before_start)
  expect by_wear_and_load(mixed) fails :mixed_naming(2)
  expect by_wear_and_load(twice) fails :overlap("A", 1, 0)
  expect by_wear_and_load(twice[..1]) fails :no_events

  ended = twice.map(span => Span { ..span, outcome: :event })
  expect by_wear_and_load(ended, Options { time_scale: :log_time }) fails :overlap("A", 1, 0)
}

fn first_overlap(spans: [Span]) -> FitProblem? {
  for id, span in spans {
    for earlier, other in spans[..id] {
      is_shared =
        [span.stop, other.stop].any(time => span.is_at_risk(time) and other.is_at_risk(time))
      if is_shared and span.case == other.case and span.stratum == other.stratum {
        return :overlap(span.case, id, earlier)
      }
    }
  }

  none
}

fn problem_of(spans: [Span]) -> FitProblem? {
  _ = fit([], spans) catch problem { return problem }
  none
}

test "the overlap that's refused is the one that a search of every pair finds" (seed: Int) {
  var rng = random.new(seed)
  for _ in 0..20 {
    spans = List.filled_by(rng.below(16), _ => {
      start = F64(rng.below(12) - 4)
      Span {
        start,
        stop: start + F64(rng.below(5)),
        outcome: :censored,
        factors: [],
        stratum: "{rng.below(2)}",
        case: "{rng.below(2)}",
      }
    })

    expect problem_of(spans) == (first_overlap(spans) else :no_events)
  }
}
