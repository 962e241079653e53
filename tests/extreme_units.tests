// Factors in units so small or large that their figures may not fit in a float.

import ../cox { Span, fit }
import ./samples { censored, multiplier, with_factor }

fn in_units(spans: [Span], units: [F64]) -> List<Span> {
  spans.map(span => Span {
    ..span,
    factors: List.filled_by(units.size, i => span.factors[i] * units[i]),
  })
}

test "a coefficient that's too large to hold is refused" {
  load = multiplier(fit(["load"], in_units(samples.machines(), [1e-300])), 0)
  expect load.coefficient.is_near(1.435e300, 5e296) and load.p_value.is_near(0.048, 5e-4)
  expect load.value == F64.infinity()

  expect fit(["load"], in_units(samples.machines(), [1e-310])) fails :ill_conditioned
}

test "an infinite or redundant effect has no figure to overflow" {
  spans = with_factor(samples.machines(), _ => 0.0) + [censored(10.0, [1.0, 1.0])]
  tiny = in_units(with_factor(spans, span => span.factors[1]), [1.0, 1e-310, 1e-310])
  model = fit(["load", "prototype", "copy"], tiny)
  expect model.effects[1].estimate == :infinite(:later) and model.effects[2].estimate == :redundant
}
