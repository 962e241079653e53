// Times fits in which a factor orders the events, as a case's duration does, against the same fits
// with an ordinary factor. It fails if a flag is wrong, or a fit takes over ten times as long.

import random
import ../cox { Model, Span }

fn timed(spans: [Span]) -> (Model, Duration) {
  began = Clock.monotonic()
  model = cox.fit(List.filled_by(spans[0].factors.size, factor => "x{factor}"), spans)
  (model, Clock.monotonic() - began)
}

// The spans get one more factor, which is `ordering` and then an ordinary one. `loose` is how many
// of the other effects could run either way beside it.
fn is_prompt(label: Str, spans: [Span], ordering: fn(Span) -> F64, loose: Size) -> Bool {
  (model, taken) =
    timed(spans.map(span => Span { ..span, factors: span.factors + [ordering(span)] }))
  (_, usual) = timed(List.filled_by(spans.size, i => {
    Span { ..spans[i], factors: spans[i].factors + [F64(53 * i % spans.size)] }
  }))

  Console.print("{label}: {taken} against {usual}")
  are_flagged = model.effects.last()?.estimate == :infinite(:later)
    and model.effects.count(effect => effect.estimate == :infinite(:either_way)) == loose
  if not are_flagged { Console.print(model.summary()) }
  are_flagged and taken <= usual * 10
}

fn patterned(count: Size, factor_count: Size) -> List<Span> {
  List.filled_by(count, i => Span {
    stop: F64(1 + 7919 * i % count),
    outcome: if i % 3 == 0 { :censored } else { :event },
    factors: List.filled_by(
      factor_count,
      j => F64((i * i * (j + 2) + i * (31 * j + 7)) % 1009) / 100.0,
    ),
  })
}

// Half of the factors are measurements, and half are 0 or 1.
fn drawn(count: Size, factor_count: Size, stratum_count: Size) -> List<Span> {
  var rng = random.new(1)
  List.filled_by(count, i => Span {
    stop: F64(1 + 7919 * i % count),
    outcome: if rng.chance(0.7) { :event } else { :censored },
    factors: List.filled_by(factor_count, j => if j % 2 == 0 {
      rng.normal()
    } else {
      F64(rng.below(2))
    }),
    stratum: "site {rng.below(stratum_count)}",
  })
}

fn main() -> u8 {
  in_days = drawn(20_000, 30, 1).map(span => Span { ..span, stop: (span.stop / 3.0).ceil() })
  verdicts = [
    is_prompt("tenure", patterned(100_000, 30), span => span.stop, 30),
    is_prompt("few factors", drawn(100_000, 5, 1), span => span.stop, 5),
    is_prompt("many factors", drawn(5000, 80, 1), span => span.stop, 80),
    is_prompt("log of tenure", drawn(20_000, 30, 1), span => span.stop.ln(), 30),
    is_prompt("in strata", drawn(20_000, 30, 200), span => span.stop, 30),
    is_prompt("tied times", in_days, span => span.stop, 0),
    is_prompt(
      "start and end",
      drawn(20_000, 30, 1),
      span => 900.0 * span.factors[0] + span.stop,
      29,
    ),
  ]

  if verdicts.has(false) { 1 } else { 0 }
}
