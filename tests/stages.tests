// The stages and their refits, against the slow model in plain_trends.tests.

import random
import ../cox { Drift, Options, Span, fit }
import ./fits { multiplier, trend }
import ./lifetimes { Year }
import ./machines
import ./plain
import ./plain_trends { Findings }
import ./samples { drawn_options }

// The coefficients in each of four quarters, for factors whose spread is about 1.
type Quarters = List<List<F64>>

fn drawn_quarters(edit rng: random.Rng, factor_count: Size) -> Quarters {
  List.filled_by(4, _ => List.filled_by(factor_count, _ => 4.0 * rng.float() - 2.0))
}

// Two strata with late entries. The factors are related, and in different units. Half of the
// samples have tied times.
fn drifting(edit rng: random.Rng, count: Size, quarters: Quarters) -> List<Span> {
  year = Year { quarters, mean_life: 2.0, is_tied: rng.chance(0.5) }
  List.filled_by(count, _ => {
    wear = rng.normal()
    shapes = [wear, F64(Int(wear + rng.normal() > 0.0)), (0.3 * (wear + rng.normal())).exp() - 1.0]
    factors = shapes[..quarters[0].size]
    Span {
      ..year.drawn_span(edit rng, factors),
      factors: List.filled_by(factors.size, factor => [5.0, 1.0, 0.1][factor] * factors[factor]),
    }
  })
}

// A large stratum has stages of its own, and needs enough events for those.
fn in_one_stratum(spans: [Span]) -> List<Span> { spans.map(span => Span { ..span, stratum: "" }) }

fn is_close(found: F64, expected: F64) -> Bool {
  found.is_near(expected, 1e-6 * max(1.0, expected.abs()))
}

// The fit gets the cases in pieces, and the model gets them whole.
fn expect_as_modeled(spans: [Span], options: Options) -> Findings {
  count = spans[0].factors.size
  model =
    fit(["a", "b", "c"][..count].map(name => Text(name)), samples.in_pieces(spans, 0), options)
  peak = List.filled_by(count, factor => multiplier(model, factor).coefficient)
  slow = plain_trends.findings(spans, peak, options, critical: 3.841458820694124)

  expect model.overall_trend is some(overall) and is_close(overall.statistic, slow.overall)
  for factor, expected in slow.verdicts {
    found = trend(model, factor)
    expect is_close(found.chi_square, expected.chi_square)
    expect is_close(found.change, expected.change)
    expect found.drift == expected.drift
  }

  slow
}

test "each trend matches the slow model of the stages" (seed: Int) {
  set_time_limit(120s)

  var rng = random.new(seed)
  quarters = drawn_quarters(edit rng, 1 + rng.below(3))
  spans = drifting(edit rng, 150 + rng.below(250), quarters)
  _ = expect_as_modeled(spans, drawn_options(edit rng))
}

test "with names, each trend matches the slow model, and each kind of drift is met" {
  set_time_limit(120s)

  found = List.filled_by(16, seed => {
    var rng = random.new(seed)
    quarters = drawn_quarters(edit rng, 2 + seed % 2)
    spans = machines.named_with_copies(in_one_stratum(drifting(edit rng, 260, quarters)), 260)
    expect_as_modeled(spans, drawn_options(edit rng))
  })

  expect found.all(each => each.stage_count > 1)
  verdicts = found.flat_map(each => each.verdicts)
  expect Drift.all.all(drift => verdicts.any(verdict => verdict.drift == drift))
}

test "each kind of drift gets the model's name for it" {
  set_time_limit(120s)

  verdicts = List
    .filled_by(12, seed => {
      var rng = random.new(seed)
      quarters = drawn_quarters(edit rng, 2 + seed % 2)
      expect_as_modeled(drifting(edit rng, 400, quarters), drawn_options(edit rng)).verdicts
    })
    .flat_map(each => each)

  expect Drift.all.all(drift => verdicts.any(verdict => verdict.drift == drift))
}

test "a refit that overshoots is halved, and goes on" {
  set_time_limit(120s)

  var rng = random.new(each(0, 1))
  spans = drifting(edit rng, 600, [[2.5, 0.5], [2.5, 0.5], [-2.0, 0.5], [-2.0, 0.5]])

  // It has no weight at the peak, and would have it all at a late stage's own coefficients.
  outlier = Span { ..samples.censored(4.0, [each(-150.0, -1e5), 0.0]), stratum: "north" }
  slow = expect_as_modeled(spans + [outlier], Options {})
  expect slow.steps_halved > 0
}

test "a large sample has no more than 16 stages" {
  set_time_limit(120s)

  var rng = random.new(1)
  quarters = drawn_quarters(edit rng, 2)
  spans = in_one_stratum(drifting(edit rng, 1400, quarters))
  expect plain.event_ids(spans).size >= 17 * 60
  expect expect_as_modeled(spans, Options {}).stage_count == 16
}

test "with large, minor and pooled strata whose effects differ, each trend matches the slow model" {
  set_time_limit(120s)

  found = List.filled_by(8, seed => {
    var rng = random.new(seed), spans = List<Span>()
    for site, size in [250, 250, 250, 64, 64, 64, 64, 20, 20] {
      pace = 0.1 + 10.0 * rng.float()
      spans.append(drifting(edit rng, size, drawn_quarters(edit rng, 1 + seed % 2)).map(span => {
        Span { ..span, start: pace * span.start, stop: pace * span.stop, stratum: "site {site}" }
      }))
    }

    if seed >= 4 {
      for id, edit span in spans { span.case = "case {id % 250}" }
    }

    expect_as_modeled(spans, drawn_options(edit rng))
  })

  expect found.any(each => each.minor_pools > 2) and found.any(each => each.sided_trends > 0)
}
