// Trends don't depend on the rows, and don't blame a steady effect. The machines here have a load
// that only matters at first, and most of those with a high load stand outdoors.

import random
import ../cox { Options, Span, Ties, TimeScale, fit }
import ./fits { expect_same_trends, multiplier }
import ./lifetimes { Hazard }
import ./samples { at_whole_times, censored, event }

const names: List<Text> = ["load", "outdoors"]

// Each month, 1.5% of those that are left break down, times the multipliers and rounded down.
fn group(size: Size, load: Size, outdoors: Size) -> List<Span> {
  factors: List<F64> = [F64(load), F64(outdoors)]
  var spans = List<Span>()
  for month in 1..=12 {
    rate = 15 * 2.pow(outdoors + if month <= 3 { load } else { 0 })
    spans.grow_by((size - spans.size) * rate / 1000, event(F64(month), factors))
  }

  spans.grow_to(size, censored(12.0, factors))
  spans
}

fn fleet(per_load: Size = 200) -> List<Span> {
  [0, 1, 2, 3, 4, 5].flat_map(load => {
    outdoors = per_load * (if load < 3 { 1 } else { 4 }) / 5
    group(per_load - outdoors, load, 0) + group(outdoors, load, 1)
  })
}

test "monthly rows give the same trends as whole spans" {
  (per_load, events, rows) = each((200, 577, 8726), (100, 273, 4460))
  whole = fleet(per_load)
  split = at_whole_times(whole)
  expect whole.count(span => span.outcome == :event) == events and split.size == rows

  options = Options { time_scale: each(TimeScale.all), ties: each(Ties.all) }
  expect_same_trends(fit(names, whole, options), fit(names, split, options))
}

test "the fleet's load fades, and shows in the test of all effects" {
  model = fit(names, each(fleet(), at_whole_times(fleet())))
  expect model.effects[0].trend?.drift == :fades
  expect model.overall_trend is some(overall) and overall.statistic.is_near(75.88, 5e-3)
}

test "the fleet has the average multipliers" {
  (per_load, load, outdoors) = each((200, 2.063, 2.095), (100, 2.112, 2.117))
  model = fit(names, each(fleet(per_load), at_whole_times(fleet(per_load))))
  expect multiplier(model, 0).value.is_near(load, 5e-4)
  expect multiplier(model, 1).value.is_near(outdoors, 5e-4)
}

test "monthly rows for only some machines give the same trends" {
  split = at_whole_times(fleet().filter(span => span.factors[0] == 0.0))
    + fleet().filter(span => span.factors[0] != 0.0)
  expect split.size == 3212

  options = Options { time_scale: each(TimeScale.all), ties: each(Ties.all) }
  expect_same_trends(fit(names, fleet(), options), fit(names, split, options))
}

test "a stratum with no breakdown changes no trend, except on the Kaplan-Meier scale" {
  spares = List.filled_by(2000, id => {
    Span { ..censored(12.0, [F64(5 * (id % 2)), 0.0]), stratum: "spares" }
  })

  options = Options { time_scale: each(TimeScale.rank, :time, :log_time), ties: each(Ties.all) }
  expect_same_trends(fit(names, fleet(), options), fit(names, fleet() + spares, options))
}

test "machines that leave before the first breakdown change no trend" {
  returned = List.filled(1000, censored(0.5, [0.0, 0.0]))
  options = Options { time_scale: each(TimeScale.all), ties: each(Ties.all) }
  expect_same_trends(fit(names, fleet(), options), fit(names, fleet() + returned, options))
}

fn drawn_fleet(seed: Int) -> List<Span> {
  var rng = random.new(seed)
  List.filled_by(2000, _ => {
    load = rng.normal()
    outdoors = F64(Int(load + 0.7 * rng.normal() > 0.5))
    late = 0.03 * 2.0.pow(outdoors)
    hazard = Hazard { early: late * 3.0.pow(load), late, until: 4.0 }
    hazard.drawn_span(edit rng, [load, outdoors], end: 12.0)
  })
}

test "monthly rows give the same trends in drawn fleets" {
  spans = drawn_fleet(each(0..20))
  expect_same_trends(fit(names, spans), fit(names, at_whole_times(spans)))
}

test "in drawn fleets, load is warned about and standing outdoors seldom is" {
  set_time_limit(120s)

  var warned = [0; 2]
  for seed in 0..200 {
    for factor, effect in fit(names, drawn_fleet(seed)).effects {
      warned[factor] += Int(effect.trend?.drift != :steady)
    }
  }

  expect warned[0] >= 190
  expect warned[1] <= 20
}
