// Predictions and comparisons beside infinite and redundant effects, against a slow model of which
// ones are given and what they say. The model calls none of the package's code.

import random
import ../cox { Model, Options, Period, Span, Survival, Ties, fit }
import ./machines
import ./plain { Draw, Peak, total }
import ./samples
import ./tiny

data Study { spans: List<Span>, open: List<[F64; 3]>, peak: Peak, draws: List<Draw> }

fn Study.of(spans: [Span], ties: Ties) -> Study {
  peak = plain.pulled_peak(spans, ties)
  draws = plain.draws(spans, peak.coefficients, ties)
  Study { spans, open: tiny.open_ways(tiny.gaps(spans)), peak, draws }
}

// No way in which the coefficients can run changes the ratio of the two risks.
fn Study.are_comparable(self, a: [F64], b: [F64]) -> Bool {
  @open.all(way => tiny.along(a, way) == tiny.along(b, way))
}

fn is_within(ended: Span, period: Period) -> Bool {
  ended.stratum == period.stratum and period.start < ended.stop <= period.stop
}

type Bearing = step | nothing | refusal

// What each event along a path does to its curve, in order of time.
fn Study.bearings(self, path: [Period]) -> List<(F64, Bearing)> {
  var found = List<(F64, Bearing)>()
  for period in path {
    stratum = @spans.filter(span => span.stratum == period.stratum)
    events = stratum.filter(span => span.outcome == :event).sorted_by(span => span.stop)
    alike = stratum.filter(span => @are_comparable(span.factors, period.factors))
    is_ordinary = 2 * alike.count(span => span.outcome == :event) > events.size
    for ended in events.filter(span => is_within(span, period)) {
      bearing: Bearing = if @are_comparable(ended.factors, period.factors) {
        :step
      } else if is_ordinary and alike.any(span => plain.is_compared(span, ended)) {
        :nothing
      } else {
        :refusal
      }

      found.push_unique((ended.stop, bearing))
    }
  }

  found
}

// This counts every event, with the infinite effects far along their way. So it also shows that an
// event which the rule leaves out had nothing to add.
fn Study.expect_textbook(self, path: [Period], found: Survival) {
  var hazard = 0.0, variance = 0.0, slope = [0.0; 3]
  for period in path {
    for draw in @draws.filter(draw => is_within(@spans[draw.id], period)) {
      added = plain.risk(period.factors, @peak.coefficients) / draw.total_risk()
      hazard += added
      variance += added * added
      for a in 0..3 {
        slope[a] += added * (period.factors[a] - draw.mean(@spans, a))
      }
    }
  }

  expect found.probability.is_near((-hazard).exp(), 1e-5)
  interval = found.interval else return
  solved = plain.solve(@peak.information, slope)
  variance += total(3, a => slope[a] * solved[a])
  if @spans[0].case != "" { variance = max(variance, @variance_by_cases(path, solved)) }
  stretch = (1.959963984540 * variance.sqrt() / hazard).exp()
  expect interval.low.is_near((-hazard * stretch).exp(), 1e-5)
  expect interval.high.is_near((-hazard / stretch).exp(), 1e-5)
}

// Each case's pull on a figure, by the gradient of the figure through the inverse information.
fn Study.pulls(self, solved: [F64]) -> List<F64> {
  shares = [0, 1, 2].map(a => plain.shares(@spans, @draws, a, _ => solved[a]))
  List.filled_by(shares[0].size, case => total(3, a => shares[a][case]))
}

fn Study.variance_by_cases(self, path: [Period], solved: [F64]) -> F64 {
  var on_baseline = Map.of(@spans, span => (span.case, 0.0))
  for period in path {
    for draw in @draws.filter(draw => is_within(@spans[draw.id], period)) {
      added = plain.risk(period.factors, @peak.coefficients) / draw.total_risk()
      tied = @spans.count(span => plain.is_tied(span, @spans[draw.id]))
      for id, span in @spans {
        observed = F64(Int(plain.is_tied(span, @spans[draw.id]))) / F64(tied)
        on_baseline.get_or_insert(span.case, 0.0) += added
          * (observed - draw.risks[id] / draw.total_risk())
      }
    }
  }

  (direct, indirect) = (on_baseline.values(), @pulls(solved))
  total(direct.size, case => (direct[case] + indirect[case]).powi(2))
}

// Returns whether a curve was given that leaves out an event.
fn Study.expect_prediction(self, model: Model, path: [Period]) -> Bool {
  bearings = @bearings(path)
  refused_at = bearings.first_where(((_, bearing)) => bearing == :refusal).map(each => each.0)
  curve = model.survival_along(path) catch :not_estimable(time) {
    expect refused_at == time
    return false
  }

  expect refused_at is none
  expect curve.steps.map(step => (step.time, Bearing.step))
    == bearings.filter(((_, bearing)) => bearing != :nothing)
  @expect_textbook(path, curve.at(curve.stop) else panic("a curve covers its stop"))
  curve.steps.size < bearings.size
}

// One or two periods, each with any factors, and within the times of one of the spans.
fn drawn_path(edit rng: random.Rng, spans: [Span]) -> List<Period> {
  var path = List<Period>()
  for _ in 0..2 {
    span = spans[rng.below(spans.size)]
    start = path.last()?.stop else span.start
    factors = if rng.chance(0.7) {
      copy spans[rng.below(spans.size)].factors
    } else {
      List.filled_by(3, _ => F64(rng.below(3)))
    }

    if span.start <= start < span.stop {
      path.push(Period { start, stop: span.stop, factors, stratum: span.stratum })
    }
  }

  path
}

// Returns how many of the curves left out an event.
fn expect_as_modeled(seed: Int) -> Int {
  var rng = random.new(seed), passed_by = 0
  spans = tiny.sample(edit rng)
  ties = Ties.all[rng.below(2)]
  study = Study.of(spans, ties)
  for rows in [spans, samples.in_pieces(spans, seed)] {
    model = fit(["a", "b", "c"], rows, Options { ties })
    for _ in 0..20 {
      passed_by += Int(study.expect_prediction(model, drawn_path(edit rng, spans)))
    }
  }

  passed_by
}

test "a path is given or refused as the slow model says, however the spans are split" (seed: Int) {
  _ = expect_as_modeled(seed)
}

test "the slow model agrees on many curves that leave out an event" {
  set_time_limit(120s)

  expect List.filled_by(2000, expect_as_modeled).sum() >= 500
}

test "with names, the pulls and the intervals are the slow model's too" (seed: Int) {
  var rng = random.new(seed)
  unnamed = tiny.sample(edit rng)
  spans = machines.named_with_copies(unnamed, 1 + rng.below(6))
  ties = Ties.all[rng.below(2)]
  study = Study.of(spans, ties)
  model = fit(["a", "b", "c"], spans, Options { ties })
  for _ in 0..20 {
    _ = study.expect_prediction(model, drawn_path(edit rng, spans))
  }

  // The slow climb would share an effect with a redundant factor, where a fit leaves that out.
  kept = model.effects.map(effect => F64(Int(effect.estimate != :redundant)))
  reduced = Study.of(
    spans.map(span => Span { ..span, factors: List.filled_by(3, a => kept[a] * span.factors[a]) }),
    ties,
  )
  for factor, effect in model.effects {
    axis = List.filled_by(3, a => F64(Int(a == factor)))
    for case, expected in reduced.pulls(plain.solve(reduced.peak.information, axis)) {
      found = model.cases[case].pulls[factor]
      expect (found is none) == (effect.multiplier() is none)
      if found is some(pull) { expect pull.is_near(expected, 1e-5) }
    }
  }
}

fn Study.expect_comparison(self, model: Model, first: [F64], second: [F64]) {
  if not @are_comparable(first, second) {
    expect model.compare(first, second) fails :not_estimable
    return
  }

  gap = [0, 1, 2].map(a => first[a] - second[a])
  solved = plain.solve(@peak.information, gap)
  var variance = total(3, a => gap[a] * solved[a])
  if @spans[0].case != "" {
    variance = max(variance, @pulls(solved).sum(pull => pull * pull))
  }

  found = model.compare(first, second)
  expect found.coefficient.is_near(total(3, a => gap[a] * @peak.coefficients[a]), 1e-5)
  expect found.standard_error.is_near(variance.sqrt(), 1e-5)
}

test "two cases are compared or refused as the slow model says, with or without names" (seed: Int) {
  var rng = random.new(seed)
  unnamed = tiny.sample(edit rng)
  ties = Ties.all[rng.below(2)]
  for spans in [unnamed, machines.named_with_copies(unnamed, 1 + rng.below(6))] {
    study = Study.of(spans, ties)
    model = fit(["a", "b", "c"], spans, Options { ties })
    for cell in 0..27 {
      first: List<F64> = [F64(cell / 9), F64(cell / 3 % 3), F64(cell % 3)]
      study.expect_comparison(model, first, spans[rng.below(spans.size)].factors)
    }
  }
}
