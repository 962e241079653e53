import random
import ../cox { Estimate, Options, Span, Ties, fit }
import ./fits { fitted, multiplier }
import ./plain
import ./samples { censored, event, with_factor }
import ./tiny

fn verdict(estimate: Estimate) -> Text {
  match estimate {
    :finite(_) => "finite"
    :infinite(way) => way.name
    :redundant => "redundant"
  }
}

fn verdicts(spans: [Span]) -> List<Text> {
  fitted(spans).effects.map(effect => verdict(effect.estimate))
}

test "a group with no events is flagged, and the rest are fitted as if it weren't there" {
  spans = with_factor(samples.leukemia(), _ => 0.0) + [censored(30.0, [1.0, 1.0])]
  model = fit(["placebo", "rare"], spans)
  expect model.effects[1].estimate == :infinite(:later) and model.effects[1].multiplier() is none
  expect multiplier(model, 0).coefficient.is_near(1.5721, 5e-5)
  expect multiplier(model, 0).standard_error.is_near(0.4124, 5e-5)
}

test "a perfect order is flagged, and the slightest exception makes it finite" {
  var spans = List.filled_by(200, i => event(F64(i + 1), [-F64(i)]))
  expect verdicts(spans) == ["sooner"]
  expect verdicts(with_factor(spans, span => span.stop.sin())) == ["sooner", "either_way"]

  spans[151].factors[0] = -149.999
  expect multiplier(fit(["x"], spans), 0).coefficient > 10.0
}

test "an outlier doesn't make an effect look infinite" {
  spans = samples.leukemia() + [censored(40.0, [each(-1e4, -1e9, -1e14)])]
  expect multiplier(fit(["placebo"], spans), 0).coefficient.is_near(1.5721, 5e-5)
}

test "an effect is flagged when only a sum of factors orders the events" {
  spans = [event(1.0, [3.0, -2.0]), event(1.0, [-2.0, 3.0]), censored(2.0, [0.0, 0.0])]
  expect verdicts(spans) == ["sooner", "sooner"]
}

test "a group that all ends before any other case counts as a stratum of its own" {
  usual = samples.leukemia()
  quick = usual.map(span => Span { ..span, stop: span.stop / 100.0 })
  model = fit(["placebo", "quick"], with_factor(usual, _ => 0.0) + with_factor(quick, _ => 1.0))
  expect model.effects[1].estimate == :infinite(:sooner)
  expect multiplier(model, 0).coefficient.is_near(1.5721, 5e-5)
  expect multiplier(model, 0).standard_error.is_near(0.4124 / 2.0.sqrt(), 5e-5)
}

test "two groups that are infinitely worse than a third are still compared with each other" {
  spans = with_factor(samples.leukemia(), span => 1.0 - span.factors[0])
  model = fit(["placebo", "drug"], spans + [censored(30.0, [0.0, 0.0])])
  expect model.effects.all(effect => effect.estimate == :infinite(:sooner))

  found = model.survival([1.0, 0.0]).steps[5].survival
  expected = fit(["placebo"], samples.leukemia()).survival([1.0]).steps[5].survival
  expect found.probability.is_near(expected.probability, 1e-9)
}

fn verdicts_by_search(spans: [Span]) -> List<Text> {
  gaps = tiny.gaps(spans)
  var open = tiny.open_ways(gaps), is_redundant = [false; 3]
  for way in open {
    if gaps.all(gap => tiny.along(gap, way) == 0.0)
        and way.find_last_where(step => step != 0.0) is some(last) {
      is_redundant[last] = true
    }
  }

  open.retain(way => [0, 1, 2].all(i => way[i] == 0.0 or not is_redundant[i]))
  List<Text>.filled_by(
    3,
    i => match (open.any(way => way[i] > 0.0), open.any(way => way[i] < 0.0)) {
      (true, true) => "either_way"
      (true, false) => "sooner"
      (false, true) => "later"
      (false, false) => if is_redundant[i] { "redundant" } else { "finite" }
    },
  )
}

test "the flags match a search of every direction, in any units and however it's split" (
  seed: Int,
) {
  var rng = random.new(seed)
  for _ in 0..10 {
    spans = tiny.sample(edit rng)
    expected = verdicts_by_search(spans)
    expect verdicts(spans) == expected
    expect verdicts(samples.in_pieces(spans, seed)) == expected

    rescaled = spans.map(span => Span {
      ..span,
      factors: [span.factors[0] * 1e-7, span.factors[1] * 0.1 + 0.7, span.factors[2] * 3e9],
    })

    expect verdicts(rescaled) == expected
  }
}

test "the effects that stay finite are the best ones, however the others run" (seed: Int) {
  set_time_limit(120s)

  var rng = random.new(seed)
  for _ in 0..5 {
    spans = tiny.sample(edit rng)
    ties = Ties.all[rng.below(2)]
    model = fit(["a", "b", "c"], spans, Options { ties })
    kept = [0, 1, 2].filter(factor => model.effects[factor].estimate != :redundant)
    slow = plain.pulled_peak(
      spans.map(span => Span { ..span, factors: kept.map(factor => span.factors[factor]) }),
      ties,
    )

    expect model.log_likelihood.is_near(slow.log_likelihood, 1e-6)
    for i, factor in kept {
      found = model.effects[factor].multiplier() else continue
      expect found.coefficient.is_near(slow.coefficients[i], 1e-5)
      expect found.standard_error.is_near(slow.variances[i].sqrt(), 1e-5)
    }
  }
}
