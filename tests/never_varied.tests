// The data says nothing about another value of a factor that all of its spans share.

import ../cox { Model, Span, fit }
import ./plans { subscribers }
import ./samples { with_factor }

fn with_dose(dose: F64) -> Model {
  fit(["plus", "pro", "dose"], with_factor(subscribers([:plus, :pro]), _ => dose))
}

fn expect_as_pro(model: Model, dose: F64, dose_on_plus: F64) {
  expect model.survival([0.0, 1.0, dose]).at(1.0) is some(survival)
    and survival.probability.is_near(0.824, 5e-4)
  expect model.compare([0.0, 1.0, dose], [1.0, 0.0, dose_on_plus]).value.is_near(5.851, 5e-4)
}

test "five times a tiny dose that never varied gets no curve and no comparison" {
  dose = each(1e-10, 0.0)
  model = with_dose(dose)
  expect model.survival([0.0, 1.0, 5e-10]) fails :not_estimable(_)
  expect model.compare([0.0, 1.0, 5e-10], [1.0, 0.0, dose]) fails :not_estimable
  expect_as_pro(model, dose, dose)
}

test "a dose that's only rounded another way is the same dose" {
  expect_as_pro(with_dose(0.3), 0.1 + 0.2, 0.3)
}
