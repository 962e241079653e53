// Only change within a stratum counts as a drift, however long each stratum's cases last.

import random
import ../cox { Drift, Model, Options, Span, TimeScale, Trend, fit }
import ./samples { event, multiplier }

// A hazard that's `early` until some time, and then `late`.
data Hazard { early: F64, late: F64, until: F64 = 0.5 }

fn steady(hazard: F64) -> Hazard { Hazard { early: hazard, late: hazard } }

// When the cumulative hazard reaches a case's endurance.
fn Hazard.lifetime(self, endurance: F64) -> F64 {
  left = endurance - @early * @until
  if left < 0.0 { endurance / @early } else { @until + left / @late }
}

// Each endurance gives a case with a value of 0 and a hazard of 1, and the next one with a value of
// 1 and this hazard. `pace` multiplies all of their times.
fn stratum_of(stratum: Str, hazard: Hazard, pace: F64, endurances: [F64]) -> List<Span> {
  List.filled_by(endurances.size, i => {
    lifetime = if i % 2 == 0 { endurances[i] } else { hazard.lifetime(endurances[i]) }
    Span { ..event(pace * lifetime, [F64(i % 2)]), stratum }
  })
}

fn drawn(edit rng: random.Rng, count: Size) -> List<F64> {
  List.filled_by(count, _ => -(1.0 - rng.float()).ln())
}

// Two groups of 1,000 in each stratum, whose endurances are evenly spread.
fn monthly_and_yearly(a: Hazard, b: Hazard, options: Options) -> Model {
  even = List.filled_by(2000, i => -(1.0 - (F64(i / 2) + 0.5) / 1000.0).ln())
  fit(["offer"], stratum_of("a", a, 1.0, even) + stratum_of("b", b, 12.0, even), options)
}

fn trend(model: Model, factor: Size = 0) -> Trend {
  model.effects[factor].trend else panic("no trend")
}

test "an effect that fades among both monthly and yearly plans is said to fade" {
  (early, late, value) = each((4.0, 1.5, 1.995), (5.0, 2.0, 2.245))
  options = Options { time_scale: each(TimeScale.all) }
  model = monthly_and_yearly(Hazard { early: 2.0, late: 1.0 }, Hazard { early, late }, options)
  expect multiplier(model, 0).value.is_near(value, 5e-4)
  expect trend(model).drift == :fades and trend(model).p_value < 0.001
  expect model.overall_trend is some(overall) and overall.p_value < 0.001
}

test "an effect that's steady on both plans, but stronger on one, gets no warning" {
  model = monthly_and_yearly(steady(2.0), steady(3.0), Options { time_scale: each(TimeScale.all) })
  expect multiplier(model, 0).value.is_near(2.421, 5e-4)
  expect trend(model).drift == :steady and model.warnings().is_empty()
}

test "with drawn times, it seldom gets one" {
  set_time_limit(120s)

  var warned = 0
  for seed in 0..200 {
    var rng = random.new(seed)
    spans = stratum_of("a", steady(2.0), 1.0, drawn(edit rng, 600))
      + stratum_of("b", steady(3.0), 12.0, drawn(edit rng, 600))
    warned += Int(not fit(["offer"], spans).warnings().is_empty())
  }

  expect warned <= 20
}

test "an effect that fades among matched pairs is still said to" {
  set_time_limit(120s)

  var faded = 0
  for seed in 0..200 {
    var rng = random.new(seed), spans = List<Span>()
    for pair in 0..1000 {
      hazard = Hazard { early: 4.0, late: 1.5, until: 0.2 }
      spans.append(stratum_of("pair {pair}", hazard, 1.0, drawn(edit rng, 2)))
    }

    faded += Int(trend(fit(["offer"], spans)).drift == :fades)
  }

  expect faded >= 190
}
