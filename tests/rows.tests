// A fit depends on its risk sets, and not on the rows that they were given in.

import random
import ../cox { Options, Span, TimeScale }
import ./fits { expect_same_trends, fitted, multiplier }
import ./lifetimes { Year }
import ./samples

type Shape = bell | skewed | count | common | rare

// A case's factors are related, since each is a noisy view of its wear.
fn draw(edit rng: random.Rng, shape: Shape, wear: F64) -> F64 {
  seen = 0.7 * (wear + rng.normal())
  match shape {
    :bell => seen
    :skewed => (0.6 * seen).exp()
    :count => seen.round()
    :common => F64(Int(seen > 0.0))
    :rare => F64(Int(seen > 1.6))
  }
}

// Two strata with late entries, over four quarters in which each effect is drawn anew. Half of the
// samples have tied times. The last factor marks a few cases that never end, so it's infinite.
fn drifting_sample(edit rng: random.Rng) -> List<Span> {
  shapes = List.filled_by(2 + rng.below(3), _ => Shape.all[rng.below(Shape.all.size)])
  quarters = List.filled_by(4, _ => shapes.map(_ => 3.0 * rng.float() - 1.5))
  year = Year { quarters, mean_life: 3.0, is_tied: rng.chance(0.5) }
  List.filled_by(1000, id => {
    wear = rng.normal()
    factors = shapes.map(shape => draw(edit rng, shape, wear))
    span = year.drawn_span(edit rng, factors)
    if id % 100 == 0 {
      Span { ..span, stop: 4.0, outcome: :censored, factors: factors + [1.0] }
    } else {
      Span { ..span, factors: factors + [0.0] }
    }
  })
}

// Spans that are at risk at no event of their own stratum, with factors of any size.
fn idle_spans(edit rng: random.Rng, spans: [Span], scale: TimeScale) -> List<Span> {
  times = [-1.0] + spans.filter_map(span => span.event_time()).sorted() + [9.0]
  size = [0.0, 1.0, 1e3, 1e15, 1e300][rng.below(5)]
  List.filled_by([1, 3000][rng.below(2)], _ => {
    factors = spans[0].factors.map(_ => size * rng.float())

    // The Kaplan-Meier scale pools the strata, so it would count this span.
    if scale != :kaplan_meier and rng.chance(0.3) {
      return Span { stop: 4.0, outcome: :censored, factors, stratum: "east" }
    }

    gap = [0, rng.below(times.size - 1), times.size - 2][rng.below(3)]
    stop = (times[gap] + times[gap + 1]) / 2.0
    Span { start: times[gap], stop, outcome: :censored, factors, stratum: "north" }
  })
}

fn expect_same_fit(spans: [Span], others: [Span], options: Options) {
  model = fitted(spans, options)
  other = fitted(others, options)
  expect_same_trends(model, other)
  for factor, effect in model.effects {
    expected = effect.multiplier() else continue
    found = multiplier(other, factor)
    expect found.coefficient.is_near(expected.coefficient, 1e-8)
    expect found.standard_error.is_near(expected.standard_error, 1e-8)
  }
}

test "splitting any of the spans changes nothing, however the effects drift" (seed: Int) {
  set_time_limit(120s)

  var rng = random.new(seed)
  spans = drifting_sample(edit rng)
  least = rng.normal()
  split = samples.in_pieces(spans.filter(span => span.factors[0] >= least), seed)
    + spans.filter(span => span.factors[0] < least)
  expect_same_fit(spans, split, samples.drawn_options(edit rng))
}

test "spans that are in no risk set change nothing, however the effects drift" (seed: Int) {
  set_time_limit(120s)

  var rng = random.new(seed)
  spans = drifting_sample(edit rng)
  options = samples.drawn_options(edit rng)
  expect_same_fit(spans, idle_spans(edit rng, spans, options.time_scale) + spans, options)
}

test "a shift that a whole risk set shares changes nothing, however the effects drift" (seed: Int) {
  set_time_limit(120s)

  var rng = random.new(seed)
  spans = drifting_sample(edit rng)
  size = [3.0, 30.0, 1000.0][rng.below(3)]
  seasons = List.filled_by(4, _ => spans[0].factors.map(_ => size * rng.normal()))
  shifted = samples.at_whole_times(spans).map(span => {
    shifts = seasons[span.start.to_int() else panic("a piece starts at a whole time")]
    Span { ..span, factors: List.filled_by(shifts.size, i => span.factors[i] + shifts[i]) }
  })

  expect_same_fit(spans, shifted, samples.drawn_options(edit rng))
}

test "cases that an infinite effect sets aside change nothing, however the others drift" (
  seed: Int,
) {
  set_time_limit(120s)

  var rng = random.new(seed)
  spans = drifting_sample(edit rng)
  size = [1.0, 1e3, 1e6][rng.below(3)]
  last = spans[0].factors.size - 1
  changed = spans.map(span => {
    if span.factors[last] == 0.0 { return span }
    Span { ..span, factors: List.filled_by(last, _ => size * rng.normal()) + [1.0] }
  })

  expect_same_fit(spans, changed, samples.drawn_options(edit rng))
}
