// One factor's effect is steady, and that of a related factor takes some other course.

import random
import ../cox { Options, Span, Ties, TimeScale, Trend, fit }

// A coefficient in each quarter of a year.
type Course = [F64; 4]

// Follows a case from the start of some quarter to the end of the year.
fn watched(edit rng: random.Rng, first: Size, factors: List<F64>, courses: [Course]) -> Span {
  start = F64(first)
  var endurance = -(1.0 - rng.float()).ln()
  for quarter in first..4 {
    hazard = 0.15 * (factors[0] * courses[0][quarter] + factors[1] * courses[1][quarter]).exp()
    if endurance < hazard {
      return Span { start, stop: F64(quarter) + endurance / hazard, outcome: :event, factors }
    }

    endurance -= hazard
  }

  Span { start, stop: 4.0, outcome: :censored, factors }
}

// Two factors of 0 or 1. Half of the cases enter at midyear, and each half has its own chance that
// the factors agree.
fn two_intakes(
  edit rng: random.Rng,
  count: Size,
  agree: [F64; 2],
  courses: [Course],
) -> List<Span> {
  List.filled_by(count, id => {
    first = F64(rng.below(2))
    second = if rng.chance(agree[id % 2]) { first } else { 1.0 - first }
    watched(edit rng, 2 * (id % 2), [first, second], courses)
  })
}

fn second_trend(spans: [Span], options: Options = Options {}) -> Trend {
  fit(["first", "second"], spans, options).effects[1].trend else panic("no trend")
}

test "a steady effect isn't blamed for one that rises and falls, as their overlap changes" {
  var rng = random.new(1)
  spans = two_intakes(edit rng, 10_000, [0.9, 0.3], [[0.0, 1.5, 1.5, 0.0], [0.7; 4]])
  expect second_trend(spans, Options { time_scale: each(TimeScale.all) }).drift == :steady
}
