// Ways to give a made-up case its lifetime. Tests with fixed seeds were chosen for the samples that
// these make, so keep the order in which they draw numbers.

import random
import ../cox { Span }
import ./plain

// A case ends when its cumulative hazard reaches its endurance, which is exponential.
pub fn drawn_endurance(edit rng: random.Rng) -> F64 { -(1.0 - rng.float()).ln() }

// The endurance of one of `count` cases, if theirs are evenly spread.
pub fn even_endurance(case: Size, count: Size) -> F64 {
  -(1.0 - (F64(case) + 0.5) / F64(count)).ln()
}

// A hazard that's `early` until some time, and then `late`.
pub data Hazard { early: F64, late: F64, until: F64 = 0.5 }

pub fn Hazard.steady(rate: F64) -> Hazard { Hazard { early: rate, late: rate } }

pub fn Hazard.lifetime(self, endurance: F64) -> F64 {
  left = endurance - @early * @until
  if left < 0.0 { endurance / @early } else { @until + left / @late }
}

// Draws a case that has this hazard, and watches it until `end` at the latest.
pub fn Hazard.drawn_span(self, edit rng: random.Rng, take factors: List<F64>, end: F64) -> Span {
  time = @lifetime(drawn_endurance(edit rng))
  Span { stop: min(time, end), outcome: if time < end { :event } else { :censored }, factors }
}

// A year whose four quarters each have their own coefficients. A case whose factors are 0 lasts
// `mean_life` quarters on average. If times are tied, they're rounded up to a fourth of a quarter.
pub data Year { quarters: List<List<F64>>, mean_life: F64, is_tied: Bool }

// Draws a case in one of two strata, which may enter late.
pub fn Year.drawn_span(self, edit rng: random.Rng, factors: [F64]) -> Span {
  first = rng.below(2) * rng.below(3)
  var stop = 4.0
  for quarter in first..4 {
    lifetime = @mean_life * drawn_endurance(edit rng) / plain.risk(factors, @quarters[quarter])
    if lifetime < 1.0 { stop = min(stop, F64(quarter) + lifetime) }
  }

  Span {
    start: F64(first),
    stop: if @is_tied { (4.0 * stop).ceil() / 4.0 } else { stop },
    outcome: if stop < 4.0 { :event } else { :censored },
    factors,
    stratum: if rng.chance(0.7) { "north" } else { "south" },
  }
}
