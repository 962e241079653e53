// Small samples of awkward shapes, in which effects are often huge, infinite or tangled together.

import random
import ../cox { Curve, Model, Options, Period, Span, fit }
import ./fits { expect_same_trends, fitted, multiplier }
import ./samples { censored, event }

type Shape = bell | common | rare | count | skewed | decaying | with_outliers

fn draw(edit rng: random.Rng, shape: Shape) -> F64 {
  match shape {
    :bell => 2000.0 + rng.normal()
    :common => F64(rng.below(2))
    :rare => F64(Int(rng.chance(0.08)))
    :count => 0.1 * F64(rng.below(5))
    :skewed => (2.0 * rng.normal()).exp()
    :decaying => (-40.0 * rng.float()).exp()
    :with_outliers => if rng.chance(0.05) { 999_999.0 } else { rng.normal() }
  }
}

pub fn awkward_sample(seed: Int) -> List<Span> {
  var rng = random.new(seed)
  shapes = List.filled_by(1 + rng.below(8), _ => Shape.all[rng.below(Shape.all.size)])
  count = 3 + rng.below(60)
  sample_of(edit rng, shapes, count)
}

fn sample_of(edit rng: random.Rng, shapes: [Shape], count: Size) -> List<Span> {
  List.filled_by(count, id => {
    start = F64(rng.below(2) * rng.below(20))
    Span {
      start,
      stop: start + F64(1 + rng.below(30)),
      outcome: if id == 0 or rng.chance(0.4) { :event } else { :censored },
      factors: shapes.map(shape => draw(edit rng, shape)),
    }
  })
}

test "awkward samples are fitted, and the same way when they're split" {
  seed = each(0..400)
  spans = awkward_sample(seed)
  model = fitted(spans)
  split = fitted(samples.in_pieces(spans, seed))

  expect split.log_likelihood.is_near(model.log_likelihood, 1e-8)
  expect_same_trends(model, split)
  for factor, effect in model.effects {
    if effect.multiplier() is some(expected) {
      found = multiplier(split, factor)
      expect found.coefficient.is_near(expected.coefficient, 1e-6 * expected.standard_error)
    } else {
      expect split.effects[factor].estimate == effect.estimate
    }
  }
}

test "an effect that only a case of no weight keeps finite is named, and gets no interval" {
  spans = samples.with_factor(samples.leukemia(), _ => 0.0)
    + [event(0.5, [1.0, 1.0]), censored(40.0, [-999_999.0, 1.0])]

  expect fit(["placebo", "rare"], spans) fails :nearly_infinite(1)
  expect fit(["a", "b", "c", "d", "e"], awkward_sample(3712)) fails :nearly_infinite(1)
}

// Rounding hides the best fit in about one of these samples in a thousand.
test "a sample whose best fit can't be found is refused, and gets no figures" {
  expect fit(["a", "b", "c", "d", "e", "f"], awkward_sample(3_997_705)) fails :ill_conditioned
  expect fit(["a", "b", "c", "d", "e"], awkward_sample(-1_067_122)) fails :nearly_infinite(_)
}

test "a fit that has plenty of steps is never told to take more" {
  set_time_limit(120s)

  // These are the samples in which rounding most often stops the climb.
  for seed in 0..10_000 {
    var rng = random.new(seed)
    spans = sample_of(edit rng, [:common, :skewed, :decaying, :decaying, :with_outliers], 14)
    _ = fit(["a", "b", "c", "d", "e"], spans, Options { max_steps: 200 }) catch problem {
      expect problem != :out_of_steps(200)
    }
  }
}

fn expect_sound(curve: Curve) {
  var time = curve.start, before = 1.0
  for step in curve.steps {
    interval = step.survival.interval else panic("a step has an interval")
    expect 0.0 <= interval.low <= step.survival.probability <= interval.high <= 1.0
    expect step.survival.probability <= before and time < step.time <= curve.stop
    (time, before) = (step.time, step.survival.probability)
  }
}

test "survival never rises or leaves 0 to 1, even beside infinite effects" (seed: Int) {
  set_time_limit(120s)

  var rng = random.new(seed), refused = 0
  for _ in 0..8 {
    spans = awkward_sample(rng.below(1_000_000_000))
    model = fitted(spans) catch _ {
      refused += 1
      continue
    }

    for span in spans {
      own = Period { start: span.start, stop: span.stop, factors: span.factors }
      curve = model.survival_along([own]) catch :not_estimable(_) {
        expect model.effects.any(effect => effect.estimate is :infinite(_))
        continue
      }

      expect_sound(curve)
    }
  }

  expect refused <= 2
}

fn own_prediction(model: Model, span: Span) -> Text {
  own = Period { start: span.start, stop: span.stop, factors: span.factors }
  curve = model.survival_along([own]) catch problem { return "{problem}" }
  "{curve}"
}

test "splitting an awkward sample changes no prediction, and no refusal of one" {
  seed = each(0..400)
  spans = awkward_sample(seed)
  model = fitted(spans)
  split = fitted(samples.in_pieces(spans, seed))
  for span in spans {
    expect own_prediction(split, span) == own_prediction(model, span)
  }
}
