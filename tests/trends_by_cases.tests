// The tests of steadiness, when the cases are named.

import random
import ../cox { Model, Options, fit }
import ./machines { by_wear_and_load, eight, six, unnamed }
import ./plain_trends
import ./samples { multiplier }

fn of_all_trends(model: Model) -> F64 { model.overall_trend?.statistic else panic("no trends") }

test "the test of all trends is the more cautious of the two" {
  expect of_all_trends(by_wear_and_load(six())).is_near(0.4004, 5e-5)
  expect of_all_trends(fit(["worn"], unnamed(eight()))).is_near(5.571, 5e-4)
  expect of_all_trends(fit(["worn"], eight())).is_near(2.576, 5e-4)
}

test "the test of all trends matches the slow model" (seed: Int) {
  var rng = random.new(seed)
  spans = machines.drawn(edit rng, 10)
  options = samples.drawn_options(edit rng)
  model = by_wear_and_load(samples.in_pieces(spans, seed), options)
  peak = [0, 1].map(factor => multiplier(model, factor).coefficient)
  slow = plain_trends.findings(spans, peak, options, critical: 3.841458820694124)
  expect of_all_trends(model).is_near(slow.overall, 1e-7)
}
