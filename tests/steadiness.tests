import random
import ../cox { Drift, Options, Span, Ties, TimeScale, fit }
import ./fits { multiplier, trend }
import ./lifetimes { Hazard, even_endurance }
import ./plain
import ./samples { censored, event, two_groups, with_factor }

test "the ovarian trial has its published tests of steadiness" {
  model = fit(["age", "status"], samples.ovarian(), Options { time_scale: :kaplan_meier })
  overall = model.overall_trend else panic("no trend")
  expect overall.statistic.is_near(3.633, 5e-4) and overall.degrees_of_freedom == 2

  // Each published figure holds the other effect steady, so it's what the other's test leaves.
  expect (overall.statistic - trend(model, 1).chi_square).is_near(0.698, 5e-4)
  expect (overall.statistic - trend(model, 0).chi_square).is_near(2.371, 5e-4)
}

// The textbook pools the strata, and so does a fit if each has as few as 20 spans.
fn in_small_strata(seed: Int) -> List<Span> {
  var spans = samples.mixed(seed, 60)
  for id, edit span in spans { span.stratum = "site {id % 3}" }
  spans
}

test "with small strata, ties and late entry, the test matches the textbook score test" (
  seed: Int,
) {
  var spans = in_small_strata(seed)
  for edit span in spans { span.factors.truncate(1) }
  model = fit(["a"], samples.in_pieces(spans, seed), Options { time_scale: :time })

  var score = 0.0, moments = [0.0; 3]
  for draw in plain.draws(spans, [multiplier(model, 0).coefficient], :efron) {
    time = spans[draw.id].stop
    score += time * draw.residual(spans, 0)
    for power in 0..3 {
      moments[power] += time.powi(power) * draw.covariance(spans, 0, 0)
    }
  }

  variance = moments[2] - moments[1] * moments[1] / moments[0]
  times = spans.filter_map(span => span.event_time()).sorted()
  expect trend(model, 0).chi_square.is_near(score * score / variance, 1e-7)
  expect trend(model, 0).change.is_near(score / variance * (times[times.size - 1] - times[0]), 1e-6)
}

test "in a small sample, each trend is its slope in the model where all have one" (seed: Int) {
  ties = each(Ties.all)
  var rng = random.stream(seed, 2), spans = in_small_strata(seed)
  for edit span in spans {
    span.factors.push(span.factors[0] + span.factors[1] + rng.normal())
  }

  model = fit(["a", "b", "c"], spans, Options { ties, time_scale: :time })

  draws = plain.draws(spans, [0, 1, 2].map(factor => multiplier(model, factor).coefficient), ties)
  times = spans.filter_map(span => span.event_time()).sorted()
  for factor, slope in plain.slopes(spans, draws) {
    found = trend(model, factor)
    expect found.chi_square.is_near(slope.estimate.powi(2) / slope.variance, 1e-6)
    expect found.change.is_near(slope.estimate * (times[times.size - 1] - times[0]), 1e-6)
  }
}

test "a drift is named the same for harmful and helpful factors, on every scale" {
  (early, late, expected) =
    each((1.5, 0.0, Drift.fades), (0.0, 1.5, Drift.grows), (1.5, -1.5, Drift.reverses))
  sign = each(1.0, -1.0)
  spans = two_groups(1, 1500, sign * early, sign * late)
  model = fit(["group"], spans, Options { time_scale: each(TimeScale.all) })
  expect trend(model, 0).drift == expected
}

test "about one steady effect in twenty is doubted, or missed by its interval" {
  var doubted = 0, missed = 0
  for seed in 0..400 {
    model = fit(["group"], two_groups(seed, 120, 0.7, 0.7))
    interval = multiplier(model, 0).interval
    doubted += Int(trend(model, 0).drift != :steady)
    missed += Int(not (interval.low < 0.7.exp() < interval.high))
  }

  // That's 20, give or take two and a half standard deviations.
  expect 9 <= doubted <= 31
  expect 9 <= missed <= 31
}

test "the significance decides how much evidence a drift needs" {
  model = fit(["age", "status"], samples.ovarian(), Options { significance: 0.2 })
  expect trend(model, 0).drift == :steady and trend(model, 1).drift != :steady
}

test "one event time can't show a trend" {
  model = fit(["a"], [event(1.0, [0.0]), event(1.0, [1.0]), censored(2.0, [0.3])])
  expect model.effects[0].trend is none and model.overall_trend is none
}

test "an infinite effect has no trend, and doesn't disturb the others'" {
  spans = with_factor(samples.leukemia(), _ => 0.0) + [censored(30.0, [1.0, 1.0])]
  model = fit(["placebo", "rare"], spans)
  alone = fit(["placebo"], samples.leukemia())
  expect model.effects[1].trend is none and model.overall_trend?.degrees_of_freedom == 1
  expect trend(model, 0).chi_square.is_near(trend(alone, 0).chi_square, 1e-9)
}

// The owner accepts this limit.
test "an effect that rises and falls back can be called steady" {
  // The hazard is 1 until time 0.2, and this from then on.
  later = Hazard { early: 7.0, late: 1.0, until: 0.4 }
  spans = List.filled_by(1000, case => even_endurance(case, 1000)).flat_map(endurance => {
    lifetime = if endurance < 0.2 { endurance } else { 0.2 + later.lifetime(endurance - 0.2) }
    [event(endurance, [0.0]), event(lifetime, [1.0])]
  })

  model = fit(["a"], spans)
  found = multiplier(model, 0)
  expect found.value.is_near(3.080, 5e-4)
  expect found.interval.low.is_near(2.793, 5e-4) and found.interval.high.is_near(3.398, 5e-4)
  expect trend(model, 0).drift == :steady and trend(model, 0).p_value.is_near(0.477, 5e-4)
  expect model.warnings().is_empty()
}
