// How often intervals and drift warnings are wrong, when some machines are prone to breakdowns.

import random
import ../cox { Span, fit }
import ./fits { multiplier }
import ./lifetimes { drawn_endurance }
import ./machines { machine, unnamed }

// Wear multiplies a machine's rate by `early` until time 18, and by `late` after it.
fn fleet(seed: Int, early: F64, late: F64) -> List<Span> {
  var rng = random.new(seed), spans = List<Span>()
  for id in 0..150 {
    worn = F64(id % 2)
    entry = 12.0 * F64(rng.below(3))
    exit = entry + 12.0
    rate = 0.25 * drawn_endurance(edit rng)

    var breakdowns = List<F64>()
    for (start, stop, by_wear) in [
      (entry, min(exit, 18.0), early),
      (max(entry, 18.0), exit, late),
    ] {
      var time = start
      loop {
        time += drawn_endurance(edit rng) / (rate * by_wear.pow(worn))
        if time >= stop { break }
        breakdowns.push(time)
      }
    }

    spans.append(machine("{id}", [worn], entry, breakdowns, exit))
  }

  spans
}

// How many of 400 fleets' intervals miss 2, and how many get a warning of a drift.
fn misses_and_warnings(draw: fn(Int) -> List<Span>) -> (Int, Int) {
  var misses = 0, warnings = 0
  for seed in 0..400 {
    model = fit(["worn"], draw(seed))
    interval = multiplier(model, 0).interval
    misses += Int(not (interval.low <= 2.0 <= interval.high))
    warnings += Int(model.warnings().any(line => line.contains("over time")))
  }

  (misses, warnings)
}

test "without names, intervals miss and steady effects are warned about far too often" {
  set_time_limit(120s)

  (misses, warnings) = misses_and_warnings(seed => unnamed(fleet(seed, 2.0, 2.0)))
  expect misses > 100 and warnings > 100
}

test "with names, they're wrong about as often as they should be" {
  set_time_limit(120s)

  (misses, warnings) = misses_and_warnings(seed => fleet(seed, 2.0, 2.0))
  expect 8 <= misses <= 48 and 8 <= warnings <= 48
}

test "with names, an effect that does drift is still warned about" {
  set_time_limit(120s)

  (_, warnings) = misses_and_warnings(seed => fleet(seed, 4.0, 1.0))
  expect warnings >= 280
}
