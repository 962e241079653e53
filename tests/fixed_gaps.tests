// The test of all trends covers each gap that the data fixes, even one between infinite effects.

import ../cox { Span }
import ./plans { Plan, by_plan }
import ./samples { censored, event }

// Nobody on basic cancels. Those on pro leave early, and those on plus late.
fn early_and_late(coded: [Plan]) -> List<Span> {
  List.filled(3, censored(100.0, Plan.basic.factors(coded)))
    + List.filled_by(30, i => event(F64(i + 1), Plan.pro.factors(coded)))
    + List.filled(30, censored(100.0, Plan.pro.factors(coded)))
    + List.filled_by(30, i => event(F64(i + 31), Plan.plus.factors(coded)))
    + List.filled(5, censored(100.0, Plan.plus.factors(coded)))
}

test "a comparison that reverses is warned about, though both of its plans are infinite" {
  model = by_plan([:plus, :pro], early_and_late([:plus, :pro]))
  expect model.effects.all(effect => effect.estimate is :infinite(_) and effect.trend is none)

  found = model.compare([0.0, 1.0], [1.0, 0.0])
  expect found.value.is_near(0.697, 5e-4)
  expect found.interval.low.is_near(0.416, 5e-4) and found.interval.high.is_near(1.167, 5e-4)

  for fitted in [model, by_plan([:basic, :pro], early_and_late([:basic, :pro]))] {
    overall = fitted.overall_trend else panic("no test of all trends")
    expect overall.statistic.is_near(57.44, 5e-3) and overall.degrees_of_freedom == 1
    expect fitted.warnings().any(line => line.contains("over time"))
    expect fitted.summary().contains("over time, ")
  }
}
