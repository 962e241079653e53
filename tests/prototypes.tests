// Eight ordinary machines, beside prototypes whose effect is infinite.

import ../cox { Curve, Model, Period, Span, Survival, fit }
import ./fits { expect_survival, multiplier }
import ./samples { censored, event, with_factor }

const usual: List<F64> = [1.0, 0.0]
const prototype: List<F64> = [1.0, 1.0]

fn fit_with(prototypes: [Span]) -> Model {
  spans = with_factor(samples.under_load(), _ => 0.0) + prototypes
  model = fit(["load", "prototype"], each(spans, samples.in_pieces(spans, 1)))
  expect multiplier(model, 0).value.is_near(4.199, 5e-4)
  model
}

fn expect_usual(curve: Curve) {
  expect curve.start == 0.0 and curve.stop == 10.0
  expect curve.steps.map(step => step.time) == [2.0, 3.0, 4.0, 6.0, 7.0, 8.0]
  expect curve.at(1.5) == Survival { probability: 1.0, interval: none }
  expect_survival(curve, 2.0, 0.9667, 0.5543, 0.9981)
  expect_survival(curve, 3.0, 0.8886, 0.4281, 0.9837)
  expect_survival(curve, 4.0, 0.8105, 0.3244, 0.9616)
  expect_survival(curve, 6.0, 0.6796, 0.1667, 0.9201)
  expect_survival(curve, 7.0, 0.3452, 0.0190, 0.7515)
  expect_survival(curve, 8.0, 0.1539, 0.0031, 0.5461)
}

test "a prototype that fails first leaves the other machines their curve" {
  model = fit_with([event(1.0, prototype)])
  expect model.effects[1].estimate == :infinite(:sooner)
  expect model.survival(prototype) fails :not_estimable(time) and time == 2.0
  expect_usual(model.survival(usual))
}

test "a prototype that comes and fails between two breakdowns leaves a path its curve" {
  model = fit_with([Span { ..event(4.5, prototype), start: 4.25 }])
  expect_usual(model.survival(usual))

  path = [
    Period { stop: 4.0, factors: usual },
    Period { start: 4.0, stop: 10.0, factors: [2.0, 0.0] },
  ]

  expect_survival(model.survival_along(path), 6.0, 0.3868, 0.0112, 0.8181)
}

test "a prototype that never fails gets no curve" {
  model = fit_with([censored(10.0, prototype)])
  expect model.effects[1].estimate == :infinite(:later)
  expect model.survival(prototype) fails :not_estimable(time) and time == 2.0
}

test "a prototype that fails after the others have left says nothing of their risk then" {
  model = fit_with([event(12.0, prototype)])
  expect model.survival(prototype) fails :not_estimable(time) and time == 2.0
  expect model.survival(usual) fails :not_estimable(time) and time == 12.0
  expect_usual(model.survival_along([Period { stop: 10.0, factors: usual }]))
}

test "ordinary machines need more than half of the events, and each tied event counts" {
  expect_usual(fit_with(List.filled(5, event(1.0, prototype))).survival(usual))
  expect fit_with(List.filled(6, event(1.0, prototype))).survival(usual) fails :not_estimable(time)
    and time == 1.0
}

test "a machine that's only at risk at the prototype's breakdown is enough" {
  (start, stop, is_given) =
    each((11.0, 12.0, true), (11.0, 13.0, true), (11.0, 11.5, false), (12.0, 13.0, false))
  model = fit_with([
    Span { ..event(12.0, prototype), start: 11.0 },
    Span { ..censored(stop, usual), start },
  ])

  if is_given {
    expect_usual(Curve { ..model.survival(usual), stop: 10.0 })
  } else {
    expect model.survival(usual) fails :not_estimable(time) and time == 12.0
  }
}

test "each period of a path is ordinary or not by its own factors and stratum" {
  // In the lab, it's the prototypes that have most of the events.
  lab = [
    event(10.5, [1.0, 2.0]),
    event(11.0, prototype),
    event(12.0, prototype),
    censored(12.0, usual),
  ]
  model = fit_with([event(1.0, prototype)] + lab.map(span => Span { ..span, stratum: "lab" }))
  in_service = Period { stop: 10.0, factors: usual }
  rebuilt = Period { start: 10.0, stop: 12.0, factors: prototype, stratum: "lab" }

  expect model.survival_along([in_service, rebuilt]).steps.map(step => step.time)
    == [2.0, 3.0, 4.0, 6.0, 7.0, 8.0, 11.0, 12.0]
  expect model.survival_along([
    in_service,
    Period { ..rebuilt, factors: usual },
  ]) fails :not_estimable(time) and time == 10.5
}
