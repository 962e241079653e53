// Named machines that break down repeatedly, which several tests use.

import random
import ../cox { Model, Options, Outcome, Span, fit }
import ./samples

pub fn machine(name: Str, factors: [F64], entry: F64, breakdowns: [F64], exit: F64) -> List<Span> {
  times = [entry] + breakdowns + [exit]
  List.filled_by(times.size - 1, i => Span {
    start: times[i],
    stop: times[i + 1],
    outcome: if i < breakdowns.size { :event } else { :censored },
    factors,
    case: name,
  })
}

// The factors are worn and load.
pub fn six() -> List<Span> {
  machine("A", [1.0, 2.0], 0.0, [1.0, 2.0, 3.0, 4.0, 5.0, 7.0, 8.0, 9.0, 11.0], 12.0)
    + machine("B", [1.0, 1.0], 0.0, [6.0], 12.0)
    + machine("C", [1.0, 3.0], 0.0, [3.0, 10.0], 12.0)
    + machine("D", [0.0, 1.0], 0.0, [2.0, 5.0, 6.0, 9.0, 10.0], 12.0)
    + machine("E", [0.0, 2.0], 0.0, [], 12.0)
    + machine("F", [0.0, 3.0], 0.0, [8.0], 12.0)
}

// One prone machine is worn and early, and another is unworn and late. The factor is worn.
pub fn eight() -> List<Span> {
  machine("A", [1.0], 0.0, List.filled_by(9, i => F64(i + 1)), 10.0)
    + machine("B", [1.0], 0.0, [5.0], 10.0)
    + machine("C", [0.0], 0.0, [3.0], 10.0)
    + machine("D", [0.0], 0.0, [7.0], 10.0)
    + machine("E", [1.0], 10.0, [13.0], 20.0)
    + machine("F", [1.0], 10.0, [17.0], 20.0)
    + machine("G", [0.0], 10.0, [12.0, 14.0, 16.0, 18.0, 19.0], 20.0)
    + machine("H", [0.0], 10.0, [15.0], 20.0)
}

pub fn six_in_two_strata() -> List<Span> {
  six() + six().map(span => Span { ..span, stratum: "leaks" })
}

pub fn six_and_a_prototype() -> List<Span> {
  prototype = Span { ..samples.event(0.5, [1.0, 2.0, 1.0]), case: "P" }
  samples.with_factor(six(), _ => 0.0) + [prototype]
}

pub fn by_wear_load_and_prototype() -> Model {
  fit(["worn", "load", "prototype"], six_and_a_prototype())
}

// Machines of differing proneness, each in two strata at once, with late entries, gaps, many ties
// and factors that change.
pub fn drawn(edit rng: random.Rng, count: Size) -> List<Span> {
  var spans = List<Span>()
  for id in 0..count {
    proneness = [0.3, 0.9][id % 2]
    load = 3.0 * rng.normal()
    for stratum in ["north", "south"] {
      var start = F64(id % 3)
      while start < 8.0 {
        stop = start + F64(1 + rng.below(4))
        outcome: Outcome = if rng.chance(proneness) { :event } else { :censored }
        factors: List<F64> = [F64(rng.below(2)), load + rng.normal()]
        spans.push(Span { start, stop, outcome, factors, stratum, case: "machine {id}" })
        start = stop + F64(Int(rng.chance(0.2)))
      }
    }
  }

  spans
}

// Shares the spans among this many cases, or more if they'd overlap. Each span also gets a copy in
// up to two more strata, so that a case's events aren't independent.
pub fn named_with_copies(spans: [Span], case_count: Size) -> List<Span> {
  var named = List<Span>()
  for id, span in spans {
    is_busy = named.any(other => {
      other.case == "case {id % case_count}" and other.start < span.stop and span.start < other.stop
    })

    case = "case {if is_busy { id } else { id % case_count }}"
    for kind in 0..1 + id % 3 {
      named.push(Span { ..span, stratum: "{span.stratum} {kind}", case })
    }
  }

  named
}

pub fn by_wear_and_load(spans: [Span], options: Options = Options {}) -> Model {
  fit(["worn", "load"], spans, options)
}

pub fn unnamed(spans: [Span]) -> List<Span> { spans.map(span => Span { ..span, case: "" }) }
