// The data says nothing about another value of a factor that all of its spans share.

import random
import ../cox { Model, Span, fit }
import ./plans { subscribers }
import ./samples { with_factor }

fn with_dose(dose: F64) -> Model {
  fit(["plus", "pro", "dose"], with_factor(subscribers([:plus, :pro]), _ => dose))
}

fn expect_as_pro(model: Model, dose: F64, dose_on_plus: F64) {
  expect model.survival([0.0, 1.0, dose]).at(1.0) is some(survival)
    and survival.probability.is_near(0.824, 5e-4)
  expect model.compare([0.0, 1.0, dose], [1.0, 0.0, dose_on_plus]).value.is_near(5.851, 5e-4)
}

test "five times a tiny dose that never varied gets no curve and no comparison" {
  dose = each(1e-10, 0.0)
  model = with_dose(dose)
  expect model.survival([0.0, 1.0, 5e-10]) fails :not_estimable(_)
  expect model.compare([0.0, 1.0, 5e-10], [1.0, 0.0, dose]) fails :not_estimable
  expect_as_pro(model, dose, dose)
}

test "a dose that's only rounded another way is the same dose" {
  expect_as_pro(with_dose(0.3), 0.1 + 0.2, 0.3)
}

// The dose is the same throughout a stratum. The east has no events.
fn dosed(edit rng: random.Rng, north: F64, south: F64) -> List<Span> {
  spans = samples.mixed(rng.below(1_000_000), 80)
    + [Span { ..samples.censored(9.0, [0.0, 0.0]), stratum: "east" }]
  var rows = with_factor(spans, span => if span.stratum == "south" { south } else { north })
  if rng.chance(0.5) {
    for id, edit row in rows { row.case = "case {id}" }
  }

  rows
}

test "in any units, a change in a factor that never varied is refused unless it's rounding" (
  seed: Int,
) {
  var rng = random.new(seed)
  unit = 10.0.pow(F64(rng.between(-290, 290))) * (1.0 + rng.float())
  dose = [0.0, unit, -unit][rng.below(3)]
  model = fit(["a", "b", "dose"], dosed(edit rng, dose, [dose, 3.0 * unit][rng.below(2)]))
  (usual, other): (List<F64>, List<F64>) = ([0.5, 1.0, dose], [0.0, 0.0, dose])

  for change in [1e-13, -1e-6, 4.0, -1e15] {
    changed = dose + change * unit
    a = [0.5, 1e12][rng.below(2)]  // Being far out on a finite factor hides nothing.
    expect model.survival([a, 1.0, changed], "north") fails :not_estimable(_)
    expect model.compare([a, 1.0, changed], other) fails :not_estimable
    expect model.compare(other, [a, 1.0, changed]) fails :not_estimable

    // The dose cancels if both cases have it, and can't matter where there were no events.
    expect model.compare([0.5, 1.0, changed], [0.0, 0.0, changed]) == model.compare(usual, other)
    expect model.survival([0.5, 1.0, changed], "east").steps.is_empty()
  }

  rounded: List<F64> = [0.5, 1.0, dose * (1.0 + F64.epsilon())]
  expect model.survival(rounded, "north") == model.survival(usual, "north")
  expect model.compare(rounded, other) == model.compare(usual, other)
}
