// Fits simulated data whose coefficients are known, times it, and fails if one is missed.
// Its arguments are the numbers of cases, of spans for each case, and of factors.

import random
import ../cox { Span }

fn true_coefficient(factor: Size) -> F64 { 0.1 * F64(factor % 5 - 2) }

// Each case gets new factors at the start of each span, until its event.
fn simulate_spans(cases: Size, spans_per_case: Size, factor_count: Size) -> List<Span> {
  var rng = random.new(1), spans = List<Span>()
  for _ in 0..cases {
    var start = 0.0
    for _ in 0..spans_per_case {
      factors = List.filled_by(factor_count, factor => if factor % 2 == 0 {
        rng.normal()
      } else {
        F64(rng.below(2))
      })

      var log_risk = 0.0
      for factor, value in factors { log_risk += value * true_coefficient(factor) }

      event_time = start - (1.0 - rng.float()).ln() / log_risk.exp()
      stop = start + (0.5 + rng.float()) / F64(spans_per_case)
      if event_time < stop {
        spans.push(Span { start, stop: event_time, outcome: :event, factors })
        break
      }

      spans.push(Span { start, stop, outcome: :censored, factors })
      start = stop
    }
  }

  spans
}

fn main() -> u8 {
  [some(cases), some(spans_per_case), some(factor_count)] = Env.args()
      .map(arg => Size.of(try arg.to_int())) else {
    Log.line("usage: bench CASES SPANS_PER_CASE FACTORS")
    return 2
  }

  spans = simulate_spans(cases, spans_per_case, factor_count)
  began = Clock.monotonic()
  model = cox.fit(List.filled_by(factor_count, factor => "x{factor}"), spans)
  Console.print("{spans.size} spans with {factor_count} factors: {Clock.monotonic() - began}")

  for factor, effect in model.effects {
    is_found = effect.multiplier() is some(found)
      and found.coefficient.is_near(true_coefficient(factor), 4.0 * found.standard_error)
    if not is_found {
      Log.line("factor {factor} missed its true coefficient")
      return 1
    }
  }

  0
}
