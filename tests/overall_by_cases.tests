// The test of all factors, when the cases are named.

import random
import ../cox { Options, Span, Ties, fit }
import ./machines { by_wear_and_load, six, unnamed }
import ./plain
import ./samples

test "the test of all factors goes by cases, however many strata repeat them" {
  overall = by_wear_and_load(each(six(), machines.six_in_two_strata())).overall
  expect overall.statistic.is_near(1.2167, 5e-5) and overall.degrees_of_freedom == 2
  expect overall.p_value.is_near((-1.2167 / 2.0).exp(), 5e-5)
  expect by_wear_and_load(unnamed(six())).overall.statistic.is_near(2.9876, 5e-5)
}

fn score_test_by_cases(spans: [Span], ties: Ties) -> F64 {
  count = spans[0].factors.size
  draws = plain.draws(spans, List.filled(count, 0.0), ties)
  by_factor = List.filled_by(count, a => plain.shares(spans, draws, a, _ => 1.0))
  plain.robust_statistic(by_factor)
}

test "it's the smaller of the likelihood ratio and the textbook's robust score test" (seed: Int) {
  var rng = random.new(seed)
  spans = machines.drawn(edit rng, 10)
  options = Options { ties: Ties.all[rng.below(2)] }
  by_events = by_wear_and_load(unnamed(spans), options).overall.statistic
  found = by_wear_and_load(samples.in_pieces(spans, seed), options).overall.statistic
  expect found.is_near(min(by_events, score_test_by_cases(spans, options.ties)), 1e-8)
}

test "an infinite effect is tested too, on the whole risk sets" {
  overall = machines.by_wear_load_and_prototype().overall
  expect overall.statistic.is_near(
    score_test_by_cases(machines.six_and_a_prototype(), :efron),
    1e-8,
  )
  expect overall.degrees_of_freedom == 3
}

test "a redundant effect isn't tested" {
  model = fit(["worn", "load", "new"], samples.with_factor(six(), span => 1.0 - span.factors[0]))
  expect model.overall.statistic.is_near(1.2167, 5e-5) and model.overall.degrees_of_freedom == 2
}

test "fewer cases than factors are fitted, and keep the degrees of freedom" {
  var rng = random.new(each(0..10)), spans = List<Span>()
  for time in 0..200 {
    factors = List.filled_by(4, _ => rng.normal() + 0.4)
    spans.push(Span { ..samples.event(F64(time + 1), factors), start: F64(time), case: "A" })
    rival = samples.censored(F64(time + 1), factors.map(_ => rng.normal()))
    spans.push(Span { ..rival, start: F64(time), case: "B" })
  }

  // The two have the same shares, so there's only one direction to test.
  overall = fit(["a", "b", "c", "d"], spans).overall
  expect overall.statistic.is_near(2.0, 1e-9) and overall.degrees_of_freedom == 4
}

test "one case, or no factors, leaves nothing to test" {
  expect by_wear_and_load(six()[..10]).overall.p_value == 1.0
  expect fit([], six().map(span => Span { ..span, factors: [] })).overall.p_value == 1.0
}
