// The Kaplan-Meier scale is refused if too many events come after it has run out.

import random
import ../cox { FitProblem, Options, Span, TimeScale, fit }
import ./fits { multiplier }
import ./plain_trends
import ./samples { censored, event }

const kaplan_meier = Options { time_scale: :kaplan_meier }

fn whole_or_split(spans: [Span]) -> List<Span> { each(copy spans, samples.in_pieces(spans, 1)) }

// Six machines. The worn ones break down three times as often, but only until time 100.
fn repeated_breakdowns() -> List<Span> {
  var spans = List<Span>()
  for machine in 0..6 {
    worn = F64(machine % 2)
    var start = 0.0, clock = F64(machine + 1) / 8.0
    loop {
      clock += if worn == 1.0 and clock < 100.0 { 1.0 } else { 3.0 }
      if clock >= 200.0 { break }
      spans.push(Span { ..event(clock, [worn]), start })
      start = clock
    }

    spans.push(Span { ..censored(200.0, [worn]), start })
  }

  spans
}

// These machines break down at 1, 2, 3 and so on. The factor is 1 at the odd times.
fn one_by_one(count: Size) -> List<Span> {
  List.filled_by(count, i => event(F64(i + 1), [F64((i + 1) % 2)]))
}

test "repeated breakdowns are refused on the Kaplan-Meier scale, and fade on the rank scale" {
  expect repeated_breakdowns().size == 603
  spans = whole_or_split(repeated_breakdowns())
  model = fit(["worn"], spans)
  expect multiplier(model, 0).value.is_near(2.015, 5e-4)
  expect model.effects[0].trend is some(trend)
    and trend.drift == :fades
    and trend.chi_square.is_near(24.94, 5e-3)

  expect fit(["worn"], spans, kaplan_meier) fails :scale_runs_out
  expect "{FitProblem.scale_runs_out}"
    == "the Kaplan-Meier scale runs out too early for this data: try the rank scale"
}

test "bad names, options and spans are reported before a spent scale" {
  spans = repeated_breakdowns()
  expect fit(
    ["worn", "worn"],
    samples.with_factor(spans, _ => 0.0),
    kaplan_meier,
  ) fails :repeated_name(1)
  expect fit(["worn"], spans, Options { ..kaplan_meier, confidence: 1.0 }) fails :bad_confidence
  expect fit(["worn"], spans + [event(0.0, [1.0])], kaplan_meier) fails :bad_span(603, _)
}

test "a scale that only runs out for the last few events is kept" {
  model = fit(["odd"], one_by_one(1000), kaplan_meier)
  expect multiplier(model, 0).value.is_near(1.008, 5e-4)
  expect model.effects[0].trend is some(trend)
    and trend.drift == :steady
    and trend.p_value.is_near(0.908, 5e-4)
}

test "a tenth of the events may come after the scale has run out, and no more" {
  ten = one_by_one(9) + [Span { ..event(10.0, [0.0]), start: 9.0 }]
  expect multiplier(fit(["odd"], whole_or_split(ten), kaplan_meier), 0).value.is_near(0.819, 5e-4)

  eleven = whole_or_split(ten + [Span { ..event(11.0, [1.0]), start: 9.0 }])
  expect multiplier(fit(["odd"], eleven), 0).value.is_near(0.668, 5e-4)
  expect fit(["odd"], eleven, kaplan_meier) fails :scale_runs_out
}

test "a survival of exactly 1% hasn't run out, however it's rounded" {
  left = each(1..=30)
  last = F64(99 * left)
  tied = List.filled_by(20 * left, i => Span { ..event(last + 1.0, [F64(i % 2)]), start: last })
  _ = fit(["odd"], one_by_one(100 * left) + tied, kaplan_meier)

  one_later = tied.map(span => Span { ..span, start: last + 1.0, stop: last + 2.0 })
  expect fit(["odd"], one_by_one(100 * left) + one_later, kaplan_meier) fails :scale_runs_out
}

// Machines at two sites, which may enter late and break down several times, often at tied times.
fn drawn_machines(edit rng: random.Rng) -> List<Span> {
  (entries, lives, longest) = (1 + rng.below(20), 1 + rng.below(8), 2 + rng.below(30))
  var spans = List<Span>()
  for machine in 0..2 + rng.below(30) {
    stratum = if rng.chance(0.7) { "north" } else { "south" }
    var start = F64(rng.below(entries))
    for _ in 0..1 + rng.below(lives) {
      stop = start + F64(1 + rng.below(longest))
      spans.push(Span {
        start,
        stop,
        outcome: if spans.is_empty() or rng.chance(0.9) { :event } else { :censored },
        factors: [F64(machine % 2)],
        stratum,
      })

      start = stop
    }
  }

  spans
}

test "a fit is refused just when exact fractions say that its scale runs out" {
  set_time_limit(120s)

  var refused = 0
  for seed in 0..1000 {
    var rng = random.new(seed)
    spans = drawn_machines(edit rng)
    rows = if rng.chance(0.5) { samples.in_pieces(spans, seed) } else { copy spans }
    for time_scale in TimeScale.all {
      if plain_trends.runs_out(spans, time_scale) {
        expect fit(["worn"], rows, Options { time_scale }) fails :scale_runs_out
        refused += 1
      } else {
        _ = fit(["worn"], rows, Options { time_scale })
      }
    }
  }

  expect 100 <= refused <= 900
}
