// Each case's pull on each effect, and the standard errors that follow.

import random
import ../cox { Model, Options, Span, Ties, fit }
import ./fits { multiplier }
import ./machines { by_wear_and_load, machine, six, unnamed }
import ./plain_weights { Nudged }
import ./samples

fn pull(model: Model, case: Size, factor: Size) -> F64 {
  model.cases[case].pulls[factor] else panic("the effect isn't finite")
}

fn expect_figures_of_the_six(model: Model) {
  expect model.cases[..6].map(case => case.name) == ["A", "B", "C", "D", "E", "F"]
  for case in 0..6 {
    on_worn = [0.4624, -0.3428, -0.0888, -0.4753, 0.3508, 0.0937][case]
    on_load = [0.0971, 0.2887, -0.0976, -0.2159, -0.0214, -0.0509][case]
    expect pull(model, case, 0).is_near(on_worn, 5e-5)
      and pull(model, case, 1).is_near(on_load, 5e-5)
  }

  (worn, load) = (multiplier(model, 0), multiplier(model, 1))
  expect worn.value.is_near(2.014, 5e-4) and worn.standard_error.is_near(0.8349, 5e-5)
  expect worn.interval.low.is_near(0.392, 5e-4) and worn.interval.high.is_near(10.343, 5e-4)
  expect worn.p_value.is_near(0.402, 5e-4)
  expect load.value.is_near(0.770, 5e-4) and load.standard_error.is_near(0.3898, 5e-5)
}

test "six machines have their pulls, and wider intervals than without names" {
  expect_figures_of_the_six(by_wear_and_load(six()))

  model = by_wear_and_load(unnamed(six()))
  expect model.cases.is_empty()
  expect multiplier(model, 0).standard_error.is_near(0.5009, 5e-5)
  expect multiplier(model, 1).standard_error.is_near(0.2924, 5e-5)
}

test "pulls follow the handling of ties" {
  worn = multiplier(by_wear_and_load(six(), Options { ties: :breslow }), 0)
  expect worn.value.is_near(2.0, 5e-4) and worn.standard_error.is_near(0.7650, 5e-5)
}

test "a split span is still one case, unless a piece gets another name" {
  (early, late) = six()[21].split_at(6.0) else panic("E is watched until 12")
  expect_figures_of_the_six(by_wear_and_load(six()[..21] + [early, late] + six()[22..]))

  model = by_wear_and_load(six()[..21] + [early, Span { ..late, case: "G" }] + six()[22..])
  expect model.cases.map(case => case.name) == ["A", "B", "C", "D", "E", "G", "F"]
  expect pull(model, 4, 0).is_near(0.1955, 5e-5) and pull(model, 5, 0).is_near(0.1553, 5e-5)
  expect multiplier(model, 0).value.is_near(2.014, 5e-4)
  expect multiplier(model, 1).value.is_near(0.770, 5e-4)
  expect multiplier(model, 0).standard_error.is_near(0.7977, 5e-5)
}

test "a copy in a second stratum is no fresh evidence, if it has the same names" {
  model = by_wear_and_load(machines.six_in_two_strata())
  expect model.cases.size == 6
  expect_figures_of_the_six(model)

  worn = multiplier(by_wear_and_load(unnamed(machines.six_in_two_strata())), 0)
  expect worn.standard_error.is_near(0.3542, 5e-5) and worn.p_value.is_near(0.048, 5e-4)
}

test "an infinite effect has no pulls, and the case that it sets aside pulls nothing" {
  model = machines.by_wear_load_and_prototype()
  expect_figures_of_the_six(model)
  expect model.effects[2].estimate == :infinite(:sooner)
  expect model.cases.all(case => case.pulls[2] is none)
  expect model.cases[6].name == "P" and pull(model, 6, 0) == 0.0 and pull(model, 6, 1) == 0.0
}

test "a redundant effect has no pulls" {
  model = fit(["worn", "load", "new"], samples.with_factor(six(), span => 1.0 - span.factors[0]))
  expect_figures_of_the_six(model)
  expect model.cases.all(case => case.pulls[2] is none)
}

test "a span in no risk set changes no pull, and a case in none has pulls of 0" {
  (start, stop) = each((3.5, 3.5), (12.0, 13.0))
  expect_figures_of_the_six(by_wear_and_load(six() + machine("A", [1.0, 2.0], start, [], stop)))

  idle = machine("G", [1.0, each(2.0, -1e308)], start, [], stop)[0]
  model = by_wear_and_load(six() + [idle, Span { ..idle, start: 0.0, stratum: "store" }])
  expect_figures_of_the_six(model)
  expect model.cases[6].name == "G" and pull(model, 6, 0) == 0.0 and pull(model, 6, 1) == 0.0
}

test "a pull is how fast the coefficient moves with the case's weight" (seed: Int) {
  var rng = random.new(seed)
  spans = machines.drawn(edit rng, 10)
  options = Options { ties: Ties.all[rng.below(2)] }
  model = by_wear_and_load(samples.in_pieces(spans, seed), options)
  peak = [0, 1].map(factor => multiplier(model, factor).coefficient)
  nudged = model.cases.map(case => Nudged.of(spans, case.name, peak, options.ties))
  for factor in 0..2 {
    pulls = nudged.map(each => each.pull_on(refit => refit.coefficients[factor]))
    for case, expected in pulls { expect pull(model, case, factor).is_near(expected, 1e-7) }

    by_events = multiplier(by_wear_and_load(unnamed(spans), options), factor).standard_error
    by_cases = pulls.sum(each => each * each).sqrt()
    expect multiplier(model, factor).standard_error.is_near(max(by_events, by_cases), 1e-7)
  }
}
