// One factor's effect is steady, and that of a related factor takes some other course.

import arrays
import random
import ../cox { Options, Span, Ties, TimeScale, Trend, fit }

// A coefficient in each quarter of a year.
type Course = [F64; 4]

// Follows a case from the start of some quarter to the end of the year.
fn watched(edit rng: random.Rng, first: Size, factors: List<F64>, courses: [Course]) -> Span {
  start = F64(first)
  var endurance = -(1.0 - rng.float()).ln()
  for quarter in first..4 {
    hazard = 0.15 * (factors[0] * courses[0][quarter] + factors[1] * courses[1][quarter]).exp()
    if endurance < hazard {
      return Span { start, stop: F64(quarter) + endurance / hazard, outcome: :event, factors }
    }

    endurance -= hazard
  }

  Span { start, stop: 4.0, outcome: :censored, factors }
}

// Two factors of 0 or 1. Half of the cases enter at midyear, and each half has its own chance that
// the factors agree.
fn two_intakes(
  edit rng: random.Rng,
  count: Size,
  agree: [F64; 2],
  courses: [Course],
) -> List<Span> {
  List.filled_by(count, id => {
    first = F64(rng.below(2))
    second = if rng.chance(agree[id % 2]) { first } else { 1.0 - first }
    watched(edit rng, 2 * (id % 2), [first, second], courses)
  })
}

// The first factor is a measurement, and the second says whether a noisy copy is above a threshold.
fn graded(edit rng: random.Rng, count: Size, noise: F64, courses: [Course]) -> List<Span> {
  List.filled_by(count, _ => {
    first = rng.normal()
    watched(edit rng, 0, [first, F64(Int(first + noise * rng.normal() > 0.5))], courses)
  })
}

fn second_trend(spans: [Span], options: Options = Options {}) -> Trend {
  fit(["first", "second"], spans, options).effects[1].trend else panic("no trend")
}

test "a steady effect isn't blamed for one that rises and falls, as their overlap changes" {
  var rng = random.new(1)
  spans = two_intakes(edit rng, 10_000, [0.9, 0.3], [[0.0, 1.5, 1.5, 0.0], [0.7; 4]])
  expect second_trend(spans, Options { time_scale: each(TimeScale.all) }).drift == :steady
}

fn drawn_course(edit rng: random.Rng) -> Course { arrays.map([0; 4], _ => 3.0 * rng.float() - 1.5) }

fn drawn_options(edit rng: random.Rng) -> Options {
  Options { time_scale: TimeScale.all[rng.below(4)], ties: Ties.all[rng.below(2)] }
}

test "about one steady effect in twenty is doubted, whatever a related one does" {
  set_time_limit(120s)

  var doubted = 0
  for seed in 0..200 {
    var rng = random.new(seed)
    courses = [drawn_course(edit rng), [rng.float() - 0.5; 4]]
    agree = [0.1 + 0.8 * rng.float(), 0.1 + 0.8 * rng.float()]
    spans = two_intakes(edit rng, 3000, agree, courses)
    doubted += Int(second_trend(spans, drawn_options(edit rng)).drift != :steady)
  }

  // That's 10, give or take two and a half standard deviations.
  expect 3 <= doubted <= 17
}

test "an effect that dies out is seldom said to reverse, whatever a related one does" {
  set_time_limit(120s)

  var faded = 0
  for seed in 0..100 {
    var rng = random.new(seed)
    courses = [drawn_course(edit rng), [1.5, 1.5, 0.0, 0.0]]
    agree = [0.1 + 0.8 * rng.float(), 0.1 + 0.8 * rng.float()]
    spans = two_intakes(edit rng, 3000, agree, courses)
    faded += Int(second_trend(spans, drawn_options(edit rng)).drift == :fades)
  }

  expect faded >= 90
}

test "about one steady effect in twenty is doubted, beside a measurement that drifts" {
  set_time_limit(120s)

  var doubted = 0
  for seed in 0..200 {
    var rng = random.new(seed)
    courses = [drawn_course(edit rng), [rng.float() - 0.5; 4]]
    spans = graded(edit rng, 3000, rng.float(), courses)
    doubted += Int(second_trend(spans, drawn_options(edit rng)).drift != :steady)
  }

  expect 3 <= doubted <= 17
}
