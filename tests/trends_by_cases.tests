// The tests of steadiness, when the cases are named.

import random
import ../cox { Model, Span, fit }
import ./fits { multiplier, trend }
import ./machines { by_wear_and_load, eight, machine, six, unnamed }
import ./plain_trends
import ./samples

fn of_all_trends(model: Model) -> F64 { model.overall_trend?.statistic else panic("no trends") }

test "a trend stays as it is if it would be surer by cases" {
  model = by_wear_and_load(each(six(), unnamed(six())))
  expect trend(model, 0).chi_square.is_near(0.3871, 5e-5)
  expect trend(model, 1).chi_square.is_near(0.0068, 5e-5)
}

test "two prone machines don't pass for a fading effect, once they're named" {
  (before, after) = (fit(["worn"], unnamed(eight())), fit(["worn"], eight()))
  expect [before, after].all(model => multiplier(model, 0).value.is_near(1.555, 5e-4))
  expect trend(before, 0).drift == :fades and trend(before, 0).chi_square.is_near(5.571, 5e-4)

  expect multiplier(after, 0).standard_error.is_near(0.7448, 5e-5)
  expect trend(after, 0).drift == :steady and trend(after, 0).chi_square.is_near(2.576, 5e-4)
  expect trend(after, 0).p_value.is_near(0.108, 5e-4)
  expect trend(after, 0).change == trend(before, 0).change
  expect after.warnings().is_empty()
}

// The owner accepts this limit.
test "three named machines can't show a drift, however clear it is" {
  early = List.filled_by(40, i => F64(i + 1))
  spans = machine("A", [1.0], 0.0, early + [70.0], 100.0)
    + machine("B", [0.0], 0.0, [20.0] + early.map(time => time + 50.0), 100.0)
    + machine("C", [0.0], 0.0, early.map(time => time + 55.5), 100.0)

  expect trend(fit(["worn"], unnamed(spans)), 0).p_value < 1e-6
  expect fit(["worn"], spans).warnings().is_empty()
}

test "an effect doesn't reverse if one machine is all the evidence after the crossing" {
  var spans = List<Span>()
  for id in 0..80 {
    (worn, offset) = (id % 2, F64(id + 1) / 100.0)
    early = List.filled_by(3 * worn, i => F64(i + id % 5) + offset)
    late: List<F64> = if id == 0 {
      List.filled_by(20, i => 12.0 + F64(i) / 5.0)
    } else {
      [10.0 + offset]
    }

    spans.append(machine("early {id}", [F64(worn)], 0.0, early, 10.0))
    spans.append(machine("late {id}", [F64(worn)], 10.0, late, 20.0))
  }

  expect trend(fit(["worn"], unnamed(spans)), 0).drift == :reverses
  expect trend(fit(["worn"], spans), 0).drift == :fades
}

test "the test of all trends is the more cautious of the two" {
  expect of_all_trends(by_wear_and_load(six())).is_near(0.4004, 5e-5)
  expect of_all_trends(fit(["worn"], unnamed(eight()))).is_near(5.571, 5e-4)
  expect of_all_trends(fit(["worn"], eight())).is_near(2.576, 5e-4)
}

test "the trends of cases that are in two strata at once match the slow model" (seed: Int) {
  var rng = random.new(seed)
  spans = machines.drawn(edit rng, 10)
  options = samples.drawn_options(edit rng)
  model = by_wear_and_load(samples.in_pieces(spans, seed), options)
  peak = [0, 1].map(factor => multiplier(model, factor).coefficient)
  slow = plain_trends.findings(spans, peak, options, critical: 3.841458820694124)
  expect of_all_trends(model).is_near(slow.overall, 1e-7)
  for factor, expected in slow.verdicts {
    expect trend(model, factor).chi_square.is_near(expected.chi_square, 1e-7)
    expect trend(model, factor).drift == expected.drift
  }
}
