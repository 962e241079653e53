// One case's risk as a multiple of another's.

import random
import ../cox { Model, Multiplier, Options, Ties, fit }
import ./fits { expect_same_multipliers, multiplier }
import ./machines { by_wear_and_load, six, unnamed }
import ./plain
import ./plain_weights { Nudged }
import ./plans { Plan, by_plan, on_plan, subscribers }
import ./samples { censored }

fn by_plus_and_pro(options: Options = Options {}) -> Model {
  by_plan([:plus, :pro], subscribers([:plus, :pro]), options)
}

fn expect_figures(found: Multiplier, value: F64, standard_error: F64, low: F64, high: F64) {
  expect found.value.is_near(value, 5e-4) and found.standard_error.is_near(standard_error, 5e-5)
  expect found.interval.low.is_near(low, 5e-4) and found.interval.high.is_near(high, 5e-4)
}

fn expect_pro_against_plus(found: Multiplier) {
  expect_figures(found, 5.851, 0.6669, 1.583, 21.622)
  expect found.coefficient.is_near(1.7666, 5e-5) and found.p_value.is_near(0.0081, 5e-5)
}

fn expect_pro_against_basic(found: Multiplier) {
  expect_figures(found, 9.185, 0.9170, 1.523, 55.412)
  expect found.p_value.is_near(0.0156, 5e-5)
}

test "two plans are compared either way round, allowing for how their effects vary together" {
  model = by_plus_and_pro()
  expect_pro_against_plus(model.compare([0.0, 1.0], [1.0, 0.0]))

  back = model.compare([1.0, 0.0], [0.0, 1.0])
  expect back.value.is_near(0.1709, 5e-5) and back.standard_error.is_near(0.6669, 5e-5)
  expect back.interval.low.is_near(0.0462, 5e-5) and back.interval.high.is_near(0.6316, 5e-5)
  expect back.p_value.is_near(0.0081, 5e-5)
}

test "a plan against the one without a factor has its own effect's figures" {
  model = by_plus_and_pro()
  expect_pro_against_basic(model.compare([0.0, 1.0], [0.0, 0.0]))
  expect_pro_against_basic(multiplier(model, 1))
}

test "it doesn't matter which plan goes without a factor" {
  model = by_plan([:basic, :pro], subscribers([:basic, :pro]))
  expect_pro_against_plus(model.compare([0.0, 1.0], [0.0, 0.0]))
  expect_pro_against_basic(model.compare([0.0, 1.0], [1.0, 0.0]))
}

test "a comparison follows the fit's ties and confidence" {
  model = by_plus_and_pro(Options { ties: :breslow, confidence: 0.8 })
  found = model.compare([0.0, 1.0], [1.0, 0.0])
  expect_figures(found, 5.307, 0.6582, 2.283, 12.336)
  expect found.p_value.is_near(0.0112, 5e-5)
}

test "only the gap between two machines matters, and they needn't have been seen" {
  model = by_wear_and_load(unnamed(six()))
  light = each(1.0, 101.0)
  worn = model.compare([1.0, light + 2.0], [0.0, light])
  expect_figures(worn, 1.195, 0.7854, 0.256, 5.572)
  expect worn.p_value.is_near(0.820, 5e-4)

  loaded = model.compare([0.0, 3.5], [0.0, 1.0])
  expect_figures(loaded, 0.521, 0.7311, 0.124, 2.184)
  expect loaded.p_value.is_near(0.373, 5e-4)
}

test "named machines get the wider interval that goes by cases" {
  model = by_wear_and_load(six())
  worn = model.compare([1.0, 3.0], [0.0, 1.0])
  expect_figures(worn, 1.195, 1.2184, 0.110, 13.020)
  expect worn.p_value.is_near(0.884, 5e-4)

  loaded = model.compare([0.0, 3.5], [0.0, 1.0])
  expect_figures(loaded, 0.521, 0.9746, 0.077, 3.519)
  expect loaded.p_value.is_near(0.504, 5e-4)
}

test "a comparison stays as it is if it would be surer by cases" {
  var spans = subscribers([:plus, :pro])
  for id, edit span in spans { span.case = "subscriber {id}" }
  model = by_plan([:plus, :pro], spans)
  expect_pro_against_plus(model.compare([0.0, 1.0], [1.0, 0.0]))

  pulls = model.cases.filter_map(case => (try case.pulls[1]) - (try case.pulls[0]))
  expect pulls.sum(pull => pull * pull).sqrt().is_near(0.5940, 5e-5)
}

test "a comparison has the textbook figures, and each case's pull on it is as refits say" (
  seed: Int,
) {
  var rng = random.new(seed)
  spans = machines.drawn(edit rng, 10)
  options = Options { ties: Ties.all[rng.below(2)] }
  (first, second) = (List.filled_by(2, _ => rng.normal()), List.filled_by(2, _ => rng.normal()))
  gap = [0, 1].map(a => first[a] - second[a])

  peak = plain.pulled_peak(spans, options.ties)
  solved = plain.solve(peak.information, gap)
  by_events = plain.total(2, a => gap[a] * solved[a]).sqrt()
  found = by_wear_and_load(unnamed(spans), options).compare(first, second)
  expect found.value.ln().is_near(plain.risk(gap, peak.coefficients).ln(), 1e-6)
  expect found.standard_error.is_near(by_events, 1e-6)

  model = by_wear_and_load(samples.in_pieces(spans, seed), options)
  pulls = model.cases.map(case => {
    nudged = Nudged.of(spans, case.name, peak.coefficients, options.ties)
    nudged.pull_on(refit => plain.risk(gap, refit.coefficients).ln())
  })

  by_cases = pulls.sum(pull => pull * pull).sqrt()
  expect model.compare(first, second).standard_error.is_near(max(by_events, by_cases), 1e-6)
}

test "a case has exactly its own risk" {
  same = by_plus_and_pro().compare([0.0, 1.0], [0.0, 1.0])
  expect same.value == 1.0 and same.interval.low == 1.0 and same.interval.high == 1.0
  expect same.coefficient == 0.0 and same.standard_error == 0.0 and same.p_value == 1.0
}

test "a bad list is refused, and the first is checked first" {
  model = by_plus_and_pro()
  expect model.compare([0.0, 1.0], [1.0]) fails :bad_second(:wrong_factor_count)
  expect model.compare([F64.nan(), 1.0], [1.0]) fails :bad_first(:factor_not_finite)
  expect model.compare([0.0, 1.0], [F64.infinity(), 0.0]) fails :bad_second(:factor_not_finite)
  expect model.compare([F64.nan(), 1.0, 0.0], []) fails :bad_first(:wrong_factor_count)
}

test "an infinite effect gives no multiplier, unless the cases are alike in it" {
  model = fit(["worn", "load", "prototype"], unnamed(machines.six_and_a_prototype()))
  (load, prototype) = (each(3.0, 1e12), each(1.0, 1e-12))
  expect model.compare([1.0, load, prototype], [0.0, 1.0, 0.0]) fails :not_estimable

  both = each(0.0, 1.0)
  expect_figures(model.compare([1.0, 3.0, both], [0.0, 1.0, both]), 1.195, 0.7854, 0.256, 5.572)
}

test "two plans that are infinitely worse than a third are still compared with each other" {
  coded: List<Plan> = each([:plus, :pro], [:basic, :pro], [:basic, :plus])
  (basic, plus, pro) =
    (Plan.basic.factors(coded), Plan.plus.factors(coded), Plan.pro.factors(coded))
  model = by_plan(coded, on_plan(:plus, coded) + on_plan(:pro, coded) + [censored(12.0, basic)])
  expected = multiplier(by_plan([:pro], on_plan(:plus, [:pro]) + on_plan(:pro, [:pro])), 0)
  expect_same_multipliers(model.compare(pro, plus), expected)
  expect model.compare(pro, basic) fails :not_estimable
  expect model.compare(basic, plus) fails :not_estimable
}

test "with a factor for every plan, the one that's redundant is compared too" {
  model = by_plan(Plan.all, subscribers(Plan.all))
  expect model.effects[2].estimate == :redundant
  expect_pro_against_plus(model.compare([0.0, 0.0, 1.0], [0.0, 1.0, 0.0]))
  expect_pro_against_basic(model.compare([0.0, 0.0, 1.0], [1.0, 0.0, 0.0]))
  expect model.compare([0.0, 0.0, 1.0], [0.0, 0.0, 0.0]) fails :not_estimable
}

// With basic and plus, this is one more unit of a finite effect, which is really basic against
// plus.
test "a plan that nobody was on isn't compared, even if it's the one without a factor" {
  coded: List<Plan> = each([:plus, :pro], [:basic, :plus])
  model = by_plan(coded, on_plan(:basic, coded) + on_plan(:plus, coded))
  expect model.effects[0].estimate is :finite(_) and model.effects[1].estimate == :redundant
  expect model.compare(Plan.basic.factors(coded), Plan.pro.factors(coded)) fails :not_estimable
}
