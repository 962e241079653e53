// Named machines that break down repeatedly, which several tests use.

import ../cox { Model, Options, Span, fit }

pub fn machine(name: Str, factors: [F64], entry: F64, breakdowns: [F64], exit: F64) -> List<Span> {
  times = [entry] + breakdowns + [exit]
  List.filled_by(times.size - 1, i => Span {
    start: times[i],
    stop: times[i + 1],
    outcome: if i < breakdowns.size { :event } else { :censored },
    factors,
    case: name,
  })
}

// The factors are worn and load.
pub fn six() -> List<Span> {
  machine("A", [1.0, 2.0], 0.0, [1.0, 2.0, 3.0, 4.0, 5.0, 7.0, 8.0, 9.0, 11.0], 12.0)
    + machine("B", [1.0, 1.0], 0.0, [6.0], 12.0)
    + machine("C", [1.0, 3.0], 0.0, [3.0, 10.0], 12.0)
    + machine("D", [0.0, 1.0], 0.0, [2.0, 5.0, 6.0, 9.0, 10.0], 12.0)
    + machine("E", [0.0, 2.0], 0.0, [], 12.0)
    + machine("F", [0.0, 3.0], 0.0, [8.0], 12.0)
}

pub fn by_wear_and_load(spans: [Span], options: Options = Options {}) -> Model {
  fit(["worn", "load"], spans, options)
}

pub fn unnamed(spans: [Span]) -> List<Span> { spans.map(span => Span { ..span, case: "" }) }
