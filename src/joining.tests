import random
import ../tests/samples { censored, event }

// Few times and kinds of case, so that spans often adjoin, tie, overlap or have no length.
fn crowded(seed: Int) -> List<Span> {
  var rng = random.new(seed)
  List.filled_by(rng.below(60), _ => {
    start = F64(rng.below(8) - 3)
    length = rng.below(5)
    Span {
      start,
      stop: start + F64(length),
      outcome: if length > 0 and rng.chance(0.3) { :event } else { :censored },
      factors: List.filled_by(2, _ => [0.0, -0.0, 1.0, 1e308][rng.below(4)]),
      stratum: if rng.chance(0.8) { "north" } else { "south" },
    }
  })
}

// How many cases like this one are at risk at a time, and how many have their event at it.
fn head_count(spans: [Span], like: Span, time: F64) -> (Int, Int) {
  alike = spans.filter(span => span.stratum == like.stratum and span.factors == like.factors)
  (
    alike.count(span => span.start < time <= span.stop),
    alike.count(span => span.outcome == :event and span.stop == time),
  )
}

test "joining changes no risk set, and adds or loses no event" (seed: Int) {
  given = crowded(seed)
  joined = join(given)
  both = given + joined
  for ended in both.filter(span => span.outcome == :event) {
    for like in both.filter(span => span.stratum == ended.stratum) {
      expect head_count(joined, like, ended.stop) == head_count(given, like, ended.stop)
    }
  }
}

test "the same risk sets give the very same list" (seed: Int) {
  given = crowded(seed)
  idle =
    given.map(span => Span { ..span, start: span.stop, stop: span.stop + 0.5, outcome: :censored })
  expect join(samples.in_pieces(idle + given, seed)) == join(given)
}

test "pieces are joined, but not across an event of their own or a change of factors" {
  first = event(2.0, [0.0])
  second = Span { ..censored(3.0, [0.0]), start: 2.0 }
  third = Span { ..event(5.0, [0.0]), start: 3.0 }
  expect join([first, second, third])[1..] == [Span { ..third, start: 2.0 }]

  changed = Span { ..third, factors: [1.0] }
  expect join([event(3.0, [0.0]), second, changed]).has(changed)
}
