// Fits simulated data whose coefficients are known, times it, and fails if one is missed.
// Its arguments are the numbers of cases, of spans for each case, and of factors. A fourth,
// "named", names the cases.

import random
import ../cox { Model, Period, Span }

fn true_coefficient(factor: Size) -> F64 { 0.1 * F64(factor % 5 - 2) }

// Each case gets new factors at the start of each span, until its event.
fn simulate_spans(
  cases: Size,
  spans_per_case: Size,
  factor_count: Size,
  are_named: Bool,
) -> List<Span> {
  var rng = random.new(1), spans = List<Span>()
  for id in 0..cases {
    case: Text = if are_named { "case {id}" } else { "" }
    var start = 0.0
    for _ in 0..spans_per_case {
      factors = List.filled_by(factor_count, factor => if factor % 2 == 0 {
        rng.normal()
      } else {
        F64(rng.below(2))
      })

      var log_risk = 0.0
      for factor, value in factors { log_risk += value * true_coefficient(factor) }

      event_time = start - (1.0 - rng.float()).ln() / log_risk.exp()
      stop = start + (0.5 + rng.float()) / F64(spans_per_case)
      if event_time < stop {
        spans.push(Span { start, stop: event_time, outcome: :event, factors, case })
        break
      }

      spans.push(Span { start, stop, outcome: :censored, factors, case })
      start = stop
    }
  }

  spans
}

fn time_predictions(model: Model) {
  usual = List.filled(model.effects.size, 0.0)
  began = Clock.monotonic()
  whole = model.survival(usual)
  Console.print("a whole curve: {Clock.monotonic() - began}")

  path = List.filled_by(1024, i => Period {
    start: whole.stop * F64(i) / 1024.0,
    stop: whole.stop * F64(i + 1) / 1024.0,
    factors: usual.map(_ => F64(i % 2)),
  })

  path_began = Clock.monotonic()
  _ = model.survival_along(path)
  Console.print("a path of {path.size} periods: {Clock.monotonic() - path_began}")
}

fn time_comparisons(model: Model) {
  usual = List.filled(model.effects.size, 0.0)
  began = Clock.monotonic()
  for i in 0..100_000 { _ = model.compare(usual.map(_ => F64(i)), usual) }
  Console.print("100,000 comparisons: {Clock.monotonic() - began}")
}

fn main() -> u8 {
  args = Env.args()
  are_named = args is [_, _, _, "named"]
  [some(cases), some(spans_per_case), some(factor_count)] = args[..args.size - Int(are_named)].map(
    arg => Size.of(try arg.to_int())
  ) else {
    Log.line("usage: bench CASES SPANS_PER_CASE FACTORS [named]")
    return 2
  }

  spans = simulate_spans(cases, spans_per_case, factor_count, are_named)
  began = Clock.monotonic()
  model = cox.fit(List.filled_by(factor_count, factor => "x{factor}"), spans)
  Console.print("{spans.size} spans with {factor_count} factors: {Clock.monotonic() - began}")
  time_predictions(model)
  time_comparisons(model)

  for factor, effect in model.effects {
    is_found = effect.multiplier() is some(found)
      and found.coefficient.is_near(true_coefficient(factor), 4.0 * found.standard_error)
    if not is_found {
      Log.line("factor {factor} missed its true coefficient")
      return 1
    }
  }

  0
}
