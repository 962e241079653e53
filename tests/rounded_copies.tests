// A rounded copy of a factor is left out or refused, and never makes a finite effect look infinite.

import random
import ../cox { Span, fit }
import ./fits { expect_same_multipliers, multiplier }
import ./plain
import ./samples

fn by_age(places: Int) -> List<Span> {
  List.filled_by(20, i => {
    days = F64(7000 + 11_155 * i % 23_003)
    Span {
      stop: F64(i + 1),
      outcome: if i % 4 == 3 { :censored } else { :event },
      factors: [F64(Int(i == 0)), days, (days / 365.25).round_to(places)],
    }
  })
}

test "age in years is refused beside age in days, or is redundant if it has more places" {
  names: List<Text> = ["prototype", "days", "years"]
  expect fit(names, by_age(each(8, 9))) fails :nearly_redundant(2)

  model = fit(names, by_age(10))
  expect model.effects[0].estimate == :infinite(:sooner) and model.effects[2].estimate == :redundant
  days = multiplier(model, 1)
  expect days.value.is_near(1.000111, 5e-7) and days.p_value.is_near(0.036, 5e-4)
}

// A date, a duration and a count. In half of the samples, the last factor marks a case that ends
// first or never, so it's infinite.
fn drawn(edit rng: random.Rng) -> List<Span> {
  (count, odd_one) = (12 + rng.below(60), rng.below(4))
  List.filled_by(count, id => {
    is_odd = id == 0 and odd_one < 2
    is_immune = is_odd and odd_one == 1
    Span {
      stop: if is_odd { 2.0 * F64(odd_one) + 0.001 } else { 0.01 + rng.float() },
      outcome: if is_immune or (id > 1 and rng.chance(0.25)) { :censored } else { :event },
      factors: [
        2_460_000.0 + 30.0 * rng.float(),
        10.0 * rng.float(),
        F64(rng.below(5)),
        F64(Int(is_odd)),
      ],
    }
  })
}

test "a finely rounded copy or sum is refused, or leaves the other flags as they are" (seed: Int) {
  var rng = random.new(seed)
  spans = drawn(edit rng)
  expected = fit(["a", "b", "c", "odd"], spans).effects
  weights =
    [[1.0, 1.0, 0.0], [0.0, 1.0 / 7.0, 0.0], [0.0, 0.0, 1.0 / 3.0], [0.0, 0.3, 0.7]][rng.below(4)]

  // Coarser rounding is a factor of its own, which in a small sample may really order the events.
  for places in 8..=14 {
    extended = samples.with_factor(spans, span => {
      plain.total(3, i => weights[i] * span.factors[i]).round_to(places)
    })

    model = fit(["a", "b", "c", "odd", "copy"], extended) catch :nearly_redundant(4) { continue }
    expect model.effects[4].estimate == :redundant
    for factor, effect in expected {
      if effect.multiplier() is some(found) {
        expect_same_multipliers(multiplier(model, factor), found)
      } else {
        expect model.effects[factor].estimate == effect.estimate
      }
    }
  }
}

test "a sum that's only redundant until a case is set aside is refused as nearly redundant" {
  var rng = random.new(172)
  spans = samples.with_factor(drawn(edit rng), span => span.factors[0] + span.factors[1])
  expect fit(["a", "b", "c", "odd", "sum"], spans) fails :nearly_redundant(4)
}
