// Only change within a stratum counts as a drift, however long each stratum's cases last.

import random
import ../cox { Drift, Model, Options, Span, TimeScale, fit }
import ./fits { expect_same_trends, fitted, multiplier, trend }
import ./lifetimes { Hazard, drawn_endurance, even_endurance }
import ./plain_trends
import ./samples { event }

// Each endurance gives a case with a value of 0 and a hazard of 1, and the next one with a value of
// 1 and this hazard. `pace` multiplies all of their times.
fn stratum_of(stratum: Str, hazard: Hazard, pace: F64, endurances: [F64]) -> List<Span> {
  List.filled_by(endurances.size, i => {
    lifetime = if i % 2 == 0 { endurances[i] } else { hazard.lifetime(endurances[i]) }
    Span { ..event(pace * lifetime, [F64(i % 2)]), stratum }
  })
}

fn drawn(edit rng: random.Rng, count: Size) -> List<F64> {
  List.filled_by(count, _ => drawn_endurance(edit rng))
}

// Two groups of 1,000 in each stratum, whose endurances are evenly spread.
fn monthly_and_yearly(a: Hazard, b: Hazard, options: Options) -> Model {
  even = List.filled_by(2000, i => even_endurance(i / 2, 1000))
  fit(["offer"], stratum_of("a", a, 1.0, even) + stratum_of("b", b, 12.0, even), options)
}

test "an effect that fades among both monthly and yearly plans is said to fade" {
  (early, late, value) = each((4.0, 1.5, 1.995), (5.0, 2.0, 2.245))
  options = Options { time_scale: each(TimeScale.all) }
  model = monthly_and_yearly(Hazard { early: 2.0, late: 1.0 }, Hazard { early, late }, options)
  expect multiplier(model, 0).value.is_near(value, 5e-4)
  expect trend(model, 0).drift == :fades and trend(model, 0).p_value < 0.001
  expect model.overall_trend is some(overall) and overall.p_value < 0.001
}

test "an effect that's steady on both plans, but stronger on one, gets no warning" {
  model = monthly_and_yearly(Hazard.steady(2.0), Hazard.steady(3.0), Options {
    time_scale: each(TimeScale.all),
  })

  expect multiplier(model, 0).value.is_near(2.421, 5e-4)
  expect trend(model, 0).drift == :steady and model.warnings().is_empty()
}

test "with drawn times, it seldom gets one" {
  set_time_limit(120s)

  var warned = 0
  for seed in 0..200 {
    var rng = random.new(seed)
    spans = stratum_of("a", Hazard.steady(2.0), 1.0, drawn(edit rng, 600))
      + stratum_of("b", Hazard.steady(3.0), 12.0, drawn(edit rng, 600))
    warned += Int(not fit(["offer"], spans).warnings().is_empty())
  }

  expect warned <= 20
}

test "an effect that fades among matched pairs is still said to" {
  set_time_limit(120s)

  var faded = 0
  for seed in 0..200 {
    var rng = random.new(seed), spans = List<Span>()
    for pair in 0..1000 {
      hazard = Hazard { early: 4.0, late: 1.5, until: 0.2 }
      spans.append(stratum_of("pair {pair}", hazard, 1.0, drawn(edit rng, 2)))
    }

    faded += Int(trend(fit(["offer"], spans), 0).drift == :fades)
  }

  expect faded >= 190
}

fn drawn_pace(edit rng: random.Rng) -> F64 { 10.0.pow(6.0 * rng.float() - 3.0) }

test "stretching a stratum's times changes no trend" (seed: Int) {
  var rng = random.new(seed)
  spans = samples.mixed(seed, 400)
  pace = drawn_pace(edit rng)
  stretched = spans.map(span => if span.stratum == "north" {
    span
  } else {
    Span { ..span, start: pace * span.start, stop: pace * span.stop }
  })

  // The pooled Kaplan-Meier curve may run out.
  options = samples.drawn_options(edit rng)
  if [spans, stretched].any(rows => plain_trends.runs_out(rows, options.time_scale)) { return }

  expect_same_trends(fit(["a", "b"], spans, options), fit(["a", "b"], stretched, options))
}

test "an effect that fades or grows in every stratum is named so, on either side of 1" (seed: Int) {
  set_time_limit(120s)

  var rng = random.new(seed), spans = List<Span>()
  drift = [Drift.fades, Drift.grows][rng.below(2)]
  harmful_share = [0.0, 0.5, 1.0][rng.below(3)]
  for site in 0..2 + rng.below(5) {
    weak = 1.2 + rng.float()
    strong = weak * (3.0 + rng.float())
    (early, late) = if drift == :fades { (strong, weak) } else { (weak, strong) }
    hazard = if rng.chance(harmful_share) {
      Hazard { early, late, until: 0.7 / early }
    } else {
      Hazard { early: 1.0 / early, late: 1.0 / late, until: 0.7 }
    }

    spans.append(stratum_of("site {site}", hazard, drawn_pace(edit rng), drawn(edit rng, 2000)))
  }

  found = trend(fit(["offer"], spans, samples.drawn_options(edit rng)), 0)
  expect found.drift == drift and found.p_value < 0.001
}

test "an effect that harms in one stratum and helps in another fades, with its p-value doubled" {
  even = List.filled_by(400, i => even_endurance(i / 2, 200))
  spans = stratum_of("a", Hazard { early: 3.0, late: 1.5 }, 1.0, even)
    + stratum_of("b", Hazard { early: 1.0 / 3.0, late: 2.0 / 3.0 }, 1.0, even)
  model = fit(["offer"], spans)
  expect multiplier(model, 0).value.is_near(1.114, 5e-4)

  found = trend(model, 0)
  expect found.drift == :fades and found.chi_square.is_near(6.315, 5e-4)
  expect found.p_value.is_near(0.0239, 5e-5)
  expect found.p_value.is_near(2.0 * (found.chi_square / 2.0).sqrt().erfc(), 1e-12)
}

// Stronger effects go with longer times, as they would have to for pooling to mislead.
test "an effect that's steady in each of few or many strata is seldom warned about" {
  set_time_limit(120s)

  (count, size, spread) = each((3, 400, 3.0), (12, 100, 1.0), (40, 40, 1.0), (40, 40, 0.0))
  var doubted = 0, doubted_by_all = 0
  for seed in 0..200 {
    var rng = random.new(seed), spans = List<Span>()
    for site in 0..count {
      strength = rng.float()
      hazard = Hazard.steady(2.0 * (spread * (strength - 0.5)).exp())
      spans.append(stratum_of("site {site}", hazard, 100.0.pow(strength), drawn(edit rng, size)))
    }

    model = fit(["offer"], spans, samples.drawn_options(edit rng))
    doubted += Int(trend(model, 0).drift != :steady)
    doubted_by_all += Int(model.overall_trend is some(overall) and overall.p_value < 0.05)
  }

  // That's 5%, and two and a half standard deviations.
  expect doubted <= 18 and doubted_by_all <= 18
}

// A few cases can't fix a stratum's own coefficient, and pretending that they do looks like a
// drift.
test "a steady effect that few have in each stratum is seldom warned about" {
  set_time_limit(120s)

  var warned = 0
  for seed in 0..200 {
    var rng = random.new(seed)
    spans = List.filled_by(1500, id => {
      has_it = id % 100 < 4
      stop = drawn_endurance(edit rng) / if has_it { 2.0 } else { 1.0 }
      Span { ..event(stop, [F64(Int(has_it))]), stratum: "site {id / 100}" }
    })

    warned += Int(not fit(["rare"], spans).warnings().is_empty())
  }

  expect warned <= 18
}

// The second factor doubles the hazard throughout, and usually agrees with the first.
fn related(edit rng: random.Rng, stratum: Str, size: Size, first: Hazard, pace: F64) -> List<Span> {
  drawn(edit rng, size).map(endurance => {
    a = rng.below(2)
    b = if rng.chance(0.85) { a } else { 1 - a }
    lifetime = (if a == 1 { first } else { Hazard.steady(1.0) }).lifetime(endurance / F64(1 + b))
    Span { ..event(pace * lifetime, [F64(a), F64(b)]), stratum }
  })
}

test "a steady effect is seldom blamed for a related one that fades in strata of any pace" {
  set_time_limit(120s)

  (count, size) = each((2, 600), (20, 60))
  var faded = 0, blamed = 0
  for seed in 0..200 {
    var rng = random.new(seed), spans = List<Span>()
    for site in 0..count {
      first = Hazard { early: 4.0 + 4.0 * rng.float(), late: 1.0, until: 0.1 }
      spans.append(related(edit rng, "site {site}", size, first, drawn_pace(edit rng)))
    }

    model = fit(["first", "second"], spans)
    faded += Int(trend(model, 0).drift == :fades)
    blamed += Int(trend(model, 1).drift != :steady)
  }

  expect faded >= 190 and blamed <= 18
}

test "a stratum whose own Kaplan-Meier scale runs out goes by rank" {
  var rng = random.new(1)
  fading = stratum_of("a", Hazard { early: 4.0, late: 1.5, until: 0.2 }, 1.0, drawn(edit rng, 1000))

  // The first case is alone at risk in a, so its curve falls to 0. Nothing varies in b.
  spans = [Span { ..event(-1.0, [0.0]), start: -2.0, stratum: "a" }]
    + fading
    + List.filled_by(100, i => Span { ..event(F64(i + 1), [0.0]), start: -2.0, stratum: "b" })

  model = fit(["offer"], spans, Options { time_scale: :kaplan_meier })
  expect trend(model, 0).drift == :fades
  expect_same_trends(model, fit(["offer"], spans))
}

test "a stratum is pooled below 30 events, 10 for each factor, or a third of the root of them all" {
  (factor_count, others, least) = each((1, 0, 30), (4, 0, 40), (1, 14_000, 40))
  size = each(least - 1, least)
  chi_squares = [1.0, 100.0].map(pace => {
    var rng = random.new(1)
    spans = List.filled_by(2 * size, id => {
      stop = (1.0 + rng.float()) * if id < size { 1.0 } else { pace }
      factors = List.filled_by(factor_count, _ => rng.normal())
      Span { ..event(stop, factors), stratum: "site {id / size}" }
    })

    trend(fitted(spans + List.filled(others, event(1.0, [0.0]))), 0).chi_square
  })

  expect chi_squares[0].is_near(chi_squares[1], 1e-9) == (size == least)
}

test "a far larger stratum in which no factor varies gets no steady effect blamed" {
  var rng = random.new(each(0..4))
  spans = related(edit rng, "a", 3000, Hazard { early: 7.0, late: 1.0, until: 0.1 }, 1.0)
  alike = List.filled_by(60_000, i => event(F64(200 + i % 1000), [0.0, 0.0]))
  (alone, beside) = (fit(["first", "second"], spans), fit(["first", "second"], spans + alike))
  expect_same_trends(alone, beside)
}
