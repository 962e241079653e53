import ../cox { Model, Options, Span, Ties, fit }
import ./fits { multiplier, trend }
import ./plain
import ./plans { by_plan, subscribers }
import ./samples { censored, event }

fn agree(a: Model, b: Model) -> Bool {
  a.log_likelihood.is_near(b.log_likelihood, 1e-8) and [0, 1].all(factor => {
    multiplier(a, factor).coefficient.is_near(multiplier(b, factor).coefficient, 1e-8)
      and multiplier(a, factor).standard_error.is_near(multiplier(b, factor).standard_error, 1e-8)
  })
}

test "the leukemia trial has its published multiplier, interval and tests" {
  model = fit(["placebo"], samples.leukemia())
  placebo = multiplier(model, 0)
  expect placebo.value.is_near(4.817, 5e-4)
  expect placebo.standard_error.is_near(0.4124, 5e-5)
  expect placebo.interval.low.is_near(2.147, 5e-4)
  expect placebo.interval.high.is_near(10.81, 5e-3)
  expect placebo.p_value.is_near(0.000138, 5e-7)
  expect model.overall.statistic.is_near(16.35, 5e-3)

  breslow = fit(["placebo"], samples.leukemia(), Options { ties: :breslow })
  expect breslow.log_likelihood.is_near(-86.380, 5e-4)
}

test "the ovarian trial has its published coefficients" {
  model = fit(["age", "status"], samples.ovarian())
  expect multiplier(model, 0).coefficient.is_near(0.16150, 5e-6)
  expect multiplier(model, 0).standard_error.is_near(0.04992, 5e-6)
  expect multiplier(model, 1).coefficient.is_near(0.01866, 5e-6)
  expect multiplier(model, 1).standard_error.is_near(0.59908, 5e-6)
  expect model.overall.statistic.is_near(14.29, 5e-3) and model.overall.degrees_of_freedom == 2
}

test "the confidence sets the interval's width" {
  placebo = multiplier(fit(["placebo"], samples.leukemia(), Options { confidence: 0.9 }), 0)
  expect placebo.interval.low.ln().is_near(1.5721 - 1.6449 * 0.4124, 1e-3)
}

test "the textbook likelihood peaks at the fitted coefficients" (seed: Int) {
  ties = each(Ties.all)
  spans = samples.mixed(seed, 80)
  model = fit(["a", "b"], spans, Options { ties })
  draws = plain.draws(spans, [0, 1].map(factor => multiplier(model, factor).coefficient), ties)
  expect model.log_likelihood.is_near(plain.log_likelihood(draws), 1e-9)
  for factor in 0..2 { expect plain.score(spans, draws, factor).is_near(0.0, 1e-8) }
}

test "splitting and shuffling the spans changes no estimate" (seed: Int) {
  spans = samples.mixed(seed, 80)
  expect agree(fit(["a", "b"], spans), fit(["a", "b"], samples.in_pieces(spans, seed)))
}

test "spans that are never at risk at an event change no estimate" {
  spans = samples.mixed(1, 80)
  between_events = Span { ..censored(2.9, [50.0, 1.0]), start: 2.0, stratum: "north" }
  empty = Span { ..between_events, stop: 2.0 }
  elsewhere = Span { ..censored(99.0, [-50.0, 0.0]), stratum: "east" }
  expect agree(fit(["a", "b"], spans), fit(["a", "b"], spans + [between_events, empty, elsewhere]))
}

test "a factor's unit and origin only rescale its coefficient" {
  unit = each(1e-200, 1e-6, -1.0, 1e200)
  spans = samples.leukemia().map(span => Span { ..span, factors: [(span.factors[0] + 1e9) * unit] })
  placebo = multiplier(fit(["placebo"], spans), 0)
  expect (placebo.coefficient * unit).is_near(1.5721, 5e-5)
  expect placebo.p_value.is_near(0.000138, 5e-7)
}

test "a model can have no factors" {
  model = fit([], [event(1.0, []), censored(2.0, [])])
  expect model.log_likelihood == 0.5.ln() and model.overall.p_value == 1.0
}

test "bad input is refused, with its position" {
  good = event(1.0, [1.0])
  expect fit(["a"], [good, event(0.0, [1.0])]) fails :bad_span(1, :event_at_start)
  expect fit(["a", "b"], [good]) fails :bad_span(0, :wrong_factor_count)
  expect fit(["a", "a"], [good]) fails :repeated_name(1)
  expect fit(["a"], []) fails :no_events
  expect fit(["a"], [censored(1.0, [1.0])]) fails :no_events
  share = each(0.0, 1.0, 95.0, F64.nan())
  expect fit(["a"], [good], Options { confidence: share }) fails :bad_confidence
  expect fit(["a"], [good], Options { significance: share }) fails :bad_significance
}

test "running out of steps is a failure" {
  expect fit(["placebo"], samples.leukemia(), Options { max_steps: 1 }) fails :out_of_steps(1)
}

test "times may be negative, except for events on the log scale" {
  spans = subscribers([:plus, :pro])
    .map(span => Span { ..span, start: span.start - 100.0, stop: span.stop - 100.0 })
  model = by_plan([:plus, :pro], spans)
  expect multiplier(model, 0).value.is_near(1.570, 5e-4)
  expect multiplier(model, 1).value.is_near(9.185, 5e-4)
  expect model.survival([0.0, 1.0]).at(-99.0) is some(survival)
    and survival.probability.is_near(0.824, 5e-4)

  // The first listed event is refused. In reverse, a censored span comes before it.
  on_log_scale = Options { time_scale: :log_time }
  expect by_plan([:plus, :pro], spans, on_log_scale) fails :no_log_time(0)
  expect by_plan([:plus, :pro], spans.reversed(), on_log_scale) fails :no_log_time(1)
}

test "times only tie if they're exactly equal" {
  others = [event(0.3, [0.0]), censored(1.0, [0.0]), censored(1.0, [1.0])]
  tied = fit(["a"], others + [event(0.3, [1.0])])
  expect multiplier(tied, 0).value.is_near(1.000, 5e-4) and tied.summary().contains("untested")
  expect tied.warnings() == ["a: the data can't show whether its effect holds steady"]

  apart = fit(["a"], others + [event(0.1 + 0.2, [1.0])])
  expect multiplier(apart, 0).value.is_near(0.707, 5e-4)
  expect trend(apart, 0).drift == :steady and apart.warnings().is_empty()
}
