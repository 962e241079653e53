// Times fits in which a factor orders the events, as a case's duration does, against the same fits
// with an ordinary factor. It fails if a flag is wrong, or a fit takes over ten times as long.

import ../cox { Estimate, Model, Span }

fn timed(spans: [Span]) -> (Model, Duration) {
  began = Clock.monotonic()
  model = cox.fit(List.filled_by(spans[0].factors.size, factor => "x{factor}"), spans)
  (model, Clock.monotonic() - began)
}

// The spans get one more factor, which is `ordering` and then an ordinary one. `others` is what the
// other effects should be flagged as.
fn is_prompt(label: Str, spans: [Span], ordering: fn(Span) -> F64, others: Estimate) -> Bool {
  (model, taken) =
    timed(spans.map(span => Span { ..span, factors: span.factors + [ordering(span)] }))
  (_, usual) = timed(List.filled_by(spans.size, i => {
    Span { ..spans[i], factors: spans[i].factors + [F64(53 * i % spans.size)] }
  }))

  last = model.effects.size - 1
  are_flagged = model.effects[last].estimate == :infinite(:later)
    and model.effects[..last].all(effect => effect.estimate == others)
  Console.print(
    "{label}: {taken} against {usual}{if are_flagged { "" } else { ", wrongly flagged" }}"
  )
  are_flagged and taken <= usual * 10
}

fn patterned(count: Size, factor_count: Size) -> List<Span> {
  List.filled_by(count, i => Span {
    stop: F64(1 + 7919 * i % count),
    outcome: if i % 3 == 0 { :censored } else { :event },
    factors: List.filled_by(
      factor_count,
      j => F64((i * i * (j + 2) + i * (31 * j + 7)) % 1009) / 100.0,
    ),
  })
}

fn main() -> u8 {
  verdicts = [
    is_prompt("tenure", patterned(100_000, 30), span => span.stop, :infinite(:either_way)),
  ]

  if verdicts.has(false) { 1 } else { 0 }
}
