// What has to hold of every comparison, on samples of awkward shapes.

import random
import ../cox { Model, Multiplier, Options, Span, fit }
import ./awkward { awkward_sample }
import ./fits { expect_same_multipliers, fitted_unless_refused }
import ./machines { named_with_copies, unnamed }
import ./plans { codings, recoded }
import ./samples
import ./tiny

fn compared(model: Model, first: [F64], second: [F64]) -> Multiplier? {
  model.compare(first, second) catch :not_estimable { return none }
}

fn expect_same(found: Multiplier?, expected: Multiplier?) {
  expect (found is none) == (expected is none)
  expect_same_multipliers(found else return, expected else return)
}

// The extra factor is the first one in other units, as Fahrenheit is to Celsius.
fn with_redundant_factor(spans: [Span]) -> List<Span> {
  samples.with_factor(spans, span => 32.0 + 1.8 * span.factors[0])
}

fn drawn_sample(edit rng: random.Rng) -> List<Span> {
  var spans = awkward_sample(rng.below(1_000_000_000))
  if rng.chance(0.3) { spans = with_redundant_factor(spans) }
  if rng.chance(0.5) { spans } else { named_with_copies(spans, 1 + rng.below(30)) }
}

// Whether a redundant factor is only flagged because this one is there.
fn is_followed(model: Model, spans: [Span], factor: Size) -> Bool {
  var without = copy spans
  for edit span in without { span.factors[factor] = 0.0 }
  other = fitted_unless_refused(without, model.options) else panic("it was refused")
  model.effects.count(effect => effect.estimate == :redundant)
    == other.effects.count(effect => effect.estimate == :redundant)
}

test "one more unit of a factor compares as its effect says, unless a redundant one follows it" (
  seed: Int,
) {
  var rng = random.new(seed)
  spans = drawn_sample(edit rng)
  model = fitted_unless_refused(spans, samples.drawn_options(edit rng)) else return
  base = spans[0].factors.map(value => value.round())
  for factor, effect in model.effects {
    var more = copy base
    more[factor] += 1.0
    found = compared(model, more, base)
    if found is none and effect.estimate is :finite(_) {
      expect is_followed(model, spans, factor)
    } else {
      expect_same(found, effect.multiplier())
    }
  }
}

test "swapping the cases inverts the multiplier and its interval, and keeps the p-value" (
  seed: Int,
) {
  var rng = random.new(seed)
  spans = drawn_sample(edit rng)
  model = fitted_unless_refused(spans, samples.drawn_options(edit rng)) else return
  for span in spans {
    other = spans[rng.below(spans.size)]
    (forth, back) =
      (compared(model, span.factors, other.factors), compared(model, other.factors, span.factors))
    expect (forth is none) == (back is none)

    (a, b) = (forth else continue, back else continue)
    expect a.coefficient == -b.coefficient and a.p_value == b.p_value and 0.0 <= a.p_value <= 1.0
    expect are_inverse(a.value, b.value)
    expect are_inverse(a.interval.low, b.interval.high)
      and are_inverse(a.interval.high, b.interval.low)
  }
}

// If one has overflowed, the other has to be about as far the other way.
fn are_inverse(a: F64, b: F64) -> Bool {
  if max(a, b) == F64.infinity() { min(a, b) < 1e-308 } else { (a * b).is_near(1.0, 1e-12) }
}

test "splitting and naming move no comparison or refusal, and naming makes none surer" (seed: Int) {
  var rng = random.new(seed)
  spans = named_with_copies(awkward_sample(seed), 1 + rng.below(30))
  options = samples.drawn_options(edit rng)
  model = fitted_unless_refused(spans, options) else return
  split =
    fitted_unless_refused(samples.in_pieces(spans, seed), options) else panic("it was refused")
  without_names = fitted_unless_refused(unnamed(spans), options) else panic("it was refused")
  for span in spans {
    other = spans[rng.below(spans.size)]
    named = compared(model, span.factors, other.factors)
    expect_same(compared(split, span.factors, other.factors), named)

    before = compared(without_names, span.factors, other.factors)
    expect (named is none) == (before is none)

    (now, was) = (named else continue, before else continue)
    expect now.value == was.value and now.p_value >= was.p_value - 1e-15
    expect now.interval.low <= was.interval.low and was.interval.high <= now.interval.high
  }
}

test "a redundant factor changes no comparison of cases that keep to its relation" (seed: Int) {
  spans = samples.mixed(seed, 80)
  extended = with_redundant_factor(spans)
  (model, wider) = (fit(["a", "b"], spans), fit(["a", "b", "extra"], extended))
  for id, span in spans {
    expect_same_multipliers(
      wider.compare(extended[id].factors, extended[0].factors),
      model.compare(span.factors, spans[0].factors),
    )
  }
}

// In tiny samples, a plan often has no events, no subscribers or a stratum to itself.
test "which plan goes without a factor changes no comparison, and no refusal of one" (seed: Int) {
  var rng = random.new(seed)
  drawn = tiny.sample(edit rng)
  spans = if rng.chance(0.5) { drawn } else { named_with_copies(drawn, 1 + rng.below(6)) }
  models = codings.map(coded => {
    rows = spans.map(span => Span { ..span, factors: recoded(span.factors, coded) })
    fitted_unless_refused(rows, Options {}) else panic("it was refused")
  })

  for pair in 0..36 {
    [first, second] =
      [pair / 6, pair % 6].map(kind => [F64(kind / 3), F64(kind % 3)]) else panic("two")
    found = List.filled_by(codings.size, i => {
      compared(models[i], recoded(first, codings[i]), recoded(second, codings[i]))
    })

    for other in found[1..] { expect_same(other, found[0]) }
  }
}
