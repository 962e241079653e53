import ../cox { Span, fit }
import ./fits { multiplier }
import ./samples { censored, event, with_factor }

test "a factor that adds nothing is flagged, and the others are fitted without it" (seed: Int) {
  spans = samples.mixed(seed, 80)
  extended = each(
    with_factor(spans, _ => 7.0),
    with_factor(spans, span => span.factors[1]),
    with_factor(spans, span => 32.0 + 1.8 * span.factors[0] - 0.1 * span.factors[1]),
    with_factor(spans, span => if span.stratum == "north" { 0.1 } else { 5e8 }),
  )

  model = fit(["a", "b", "extra"], extended)
  expected = multiplier(fit(["a", "b"], spans), 0)
  expect model.effects[2].estimate == :redundant
  expect model.overall.degrees_of_freedom == 2
  expect multiplier(model, 0).coefficient.is_near(expected.coefficient, 1e-9)
  expect multiplier(model, 0).standard_error.is_near(expected.standard_error, 1e-9)
}

test "rounding in spans near the median doesn't hide a redundant factor" {
  spans = samples.mixed(16136, 80)
  extended = with_factor(spans, span => 32.0 + 1.8 * span.factors[0] - 0.1 * span.factors[1])
  expect fit(["a", "b", "extra"], extended).effects[2].estimate == :redundant
}

test "a factor that changes for every case at once is redundant" {
  summer: List<Span> = [event(1.0, [30.0]), censored(2.0, [30.0])]
  winter = summer.map(span => Span { ..span, start: 2.0, stop: span.stop + 2.0, factors: [-5.0] })
  expect fit(["weather"], summer + winter).effects[0].estimate == :redundant
}

test "a factor that's nearly a copy is refused, and one that's only similar is fitted" {
  spans = samples.mixed(1, 80)
  rounded = with_factor(spans, span => span.factors[0].round_to(8))
  expect fit(["a", "b", "copy"], rounded) fails :nearly_redundant(2)

  similar = with_factor(spans, span => span.factors[0].round_to(4))
  expect fit(["a", "b", "copy"], similar).effects.all(effect => effect.estimate is :finite(_))
}
