// One factor's effect is steady, and that of a related factor takes some other course.

import random
import ../cox { Drift, Options, Span, TimeScale, Trend, fit }
import ./fits { expect_same_trends, trend }
import ./lifetimes { drawn_endurance }
import ./samples { drawn_options }

// A coefficient in each quarter of a year.
type Course = [F64; 4]

// Follows a case from the start of some quarter to the end of the year.
fn watched(edit rng: random.Rng, first: Size, factors: List<F64>, courses: [Course]) -> Span {
  start = F64(first)
  var endurance = drawn_endurance(edit rng)
  for quarter in first..4 {
    hazard = 0.15 * (factors[0] * courses[0][quarter] + factors[1] * courses[1][quarter]).exp()
    if endurance < hazard {
      return Span { start, stop: F64(quarter) + endurance / hazard, outcome: :event, factors }
    }

    endurance -= hazard
  }

  Span { start, stop: 4.0, outcome: :censored, factors }
}

// Two factors of 0 or 1. Half of the cases enter at midyear, and each half has its own chance that
// the factors agree.
fn two_intakes(
  edit rng: random.Rng,
  count: Size,
  agree: [F64; 2],
  courses: [Course],
) -> List<Span> {
  List.filled_by(count, id => {
    first = F64(rng.below(2))
    second = if rng.chance(agree[id % 2]) { first } else { 1.0 - first }
    watched(edit rng, 2 * (id % 2), [first, second], courses)
  })
}

// The first factor is a measurement, and the second says whether a noisy copy is above a threshold.
fn graded(edit rng: random.Rng, count: Size, noise: F64, courses: [Course]) -> List<Span> {
  List.filled_by(count, _ => {
    first = rng.normal()
    watched(edit rng, 0, [first, F64(Int(first + noise * rng.normal() > 0.5))], courses)
  })
}

fn second_trend(spans: [Span], options: Options = Options {}) -> Trend {
  trend(fit(["first", "second"], spans, options), 1)
}

test "a steady effect isn't blamed for one that rises and falls, as their overlap changes" {
  var rng = random.new(1)
  spans = two_intakes(edit rng, 10_000, [0.9, 0.3], [[0.0, 1.5, 1.5, 0.0], [0.7; 4]])
  expect second_trend(spans, Options { time_scale: each(TimeScale.all) }).drift == :steady
}

test "a trend doesn't depend on the factors' order or units, or on how spans are split" (
  seed: Int,
) {
  var rng = random.new(seed)
  spans = two_intakes(edit rng, 1000, [0.8, 0.3], [drawn_course(edit rng), drawn_course(edit rng)])
  swapped = samples.in_pieces(spans, seed)
    .map(span => Span { ..span, factors: [100.0 * span.factors[1], 7.0 - span.factors[0]] })

  options = drawn_options(edit rng)
  expected = second_trend(spans, options)
  found = trend(fit(["second", "first"], swapped, options), 0)
  expect found.drift == expected.drift
  expect found.chi_square.is_near(expected.chi_square, 1e-6)
  expect (100.0 * found.change).is_near(expected.change, 1e-6)
}

fn drawn_course(edit rng: random.Rng) -> Course {
  var course = [0.0; 4]
  for edit coefficient in course { coefficient = 3.0 * rng.float() - 1.5 }
  course
}

test "about one steady effect in twenty is doubted, whatever a related one does" {
  set_time_limit(120s)

  var doubted = 0
  for seed in 0..400 {
    var rng = random.new(seed)
    courses = [drawn_course(edit rng), [rng.float() - 0.5; 4]]
    agree = [0.1 + 0.8 * rng.float(), 0.1 + 0.8 * rng.float()]
    spans = two_intakes(edit rng, 3000, agree, courses)
    doubted += Int(second_trend(spans, drawn_options(edit rng)).drift != :steady)
  }

  // That's 20, give or take two and a half standard deviations.
  expect 9 <= doubted <= 31
}

test "an effect that dies out is seldom said to reverse, whatever a related one does" {
  set_time_limit(120s)

  var faded = 0
  for seed in 0..100 {
    var rng = random.new(seed)
    courses = [drawn_course(edit rng), [1.5, 1.5, 0.0, 0.0]]
    agree = [0.1 + 0.8 * rng.float(), 0.1 + 0.8 * rng.float()]
    spans = two_intakes(edit rng, 3000, agree, courses)
    faded += Int(second_trend(spans, drawn_options(edit rng)).drift == :fades)
  }

  expect faded >= 90
}

test "about one steady effect in twenty is doubted, beside a measurement that drifts" {
  set_time_limit(120s)

  var doubted = 0
  for seed in 0..400 {
    var rng = random.new(seed)
    courses = [drawn_course(edit rng), [rng.float() - 0.5; 4]]
    spans = graded(edit rng, 3000, rng.float(), courses)
    doubted += Int(second_trend(spans, drawn_options(edit rng)).drift != :steady)
  }

  expect 9 <= doubted <= 31
}

test "a rare factor's large and brief effect fades, even with an outlier at risk" {
  var rng = random.new(each(0..4))
  spans = List.filled_by(8000, id => {
    factors: List<F64> = [F64(rng.below(2)), F64(Int(id % 20 == 0))]
    watched(edit rng, 0, factors, [[0.7; 4], [2.0, 0.0, 0.0, 0.0]])
  })

  // It has no weight at the peak, and would have it all if a refit made the coefficient negative.
  outlier = Span { stop: 4.0, outcome: :censored, factors: [0.0, each(0.0, -1e3, -1e9)] }
  found = second_trend(spans + [outlier])
  expect found.drift == :fades and -4.0 < found.change < -1.5
}

test "when a large account only stays longer at first, its size fades and its plan is steady" {
  var rng = random.new(each(0..4))
  spans = List.filled_by(4000, _ => {
    log_size = rng.normal()
    is_premium = log_size + 0.7 * rng.normal() > 0.5
    factors: List<F64> = [(2.0 * log_size).exp() - 1.0, F64(Int(is_premium))]
    watched(edit rng, 0, factors, [[-1.0, -1.0, 0.0, 0.0], [0.5; 4]])
  })

  expect fit(["size", "premium"], spans, Options { significance: 0.001 }).warnings()
    == ["size: its effect fades over time, so the multiplier is only an average"]
}

test "a season that warms every machine alike changes no trend" {
  var rng = random.new(1)
  spans = graded(edit rng, 2000, 0.7, [[1.5, 1.5, -1.0, -1.0], [0.5; 4]])
  warmed = samples.at_whole_times(spans)
    .map(span => Span { ..span, factors: [span.factors[0] + 10.0 * span.start, span.factors[1]] })

  expect_same_trends(fit(["heat", "outdoors"], spans), fit(["heat", "outdoors"], warmed))
}

type Shape = bell | common | rare | skewed | long_tail

fn Shape.value(self, normal: F64) -> F64 {
  match self {
    :bell => normal
    :common => F64(Int(normal > 0.5))
    :rare => F64(Int(normal > 1.6))
    :skewed => 1.0 - normal.exp()
    :long_tail => 1.0 - (1.5 * normal).exp()
  }
}

// Two related factors. A long tail points down, so with a positive coefficient its cases stay.
fn shaped(edit rng: random.Rng, count: Size, shapes: [Shape; 2], courses: [Course]) -> List<Span> {
  List.filled_by(count, _ => {
    first = rng.normal()
    second = 0.8 * first + 0.6 * rng.normal()
    watched(edit rng, 0, [shapes[0].value(first), shapes[1].value(second)], courses)
  })
}

fn drawn_shape(edit rng: random.Rng) -> Shape { Shape.all[rng.below(Shape.all.size)] }

test "whatever the factors' shapes, a drift gets its name and a steady effect is seldom doubted" {
  set_time_limit(300s)

  shape = each(Shape.all)
  var doubted = 0, named = 0, opposed = 0
  for seed in 0..600 {
    var rng = random.new(seed)
    (course, drift, opposite) = if seed % 2 == 0 {
      ([1.5, 1.0, 0.0, 0.0], Drift.fades, Drift.grows)
    } else {
      ([0.0, 0.0, 1.0, 1.5], Drift.grows, Drift.fades)
    }

    shapes = [shape, drawn_shape(edit rng)]
    courses = [course, [0.5 * rng.float(); 4]]
    model = fit(["first", "second"], shaped(edit rng, 3000, shapes, courses))
    named += Int(model.effects[0].trend?.drift == drift)
    opposed += Int(model.effects[0].trend?.drift == opposite)
    doubted += Int(model.effects[1].trend?.drift != :steady)
  }

  // That's 5%, and two and a half standard deviations. Beside a long tail, README.md allows 6%.
  expect doubted <= if shape == :long_tail { 50 } else { 43 }
  expect named >= 540 and opposed == 0
}
