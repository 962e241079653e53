// Samples so small that every direction for their three coefficients can be tried.

import random
import ../cox { Span }

// A few spans with small whole factors, so that infinite and redundant effects are common.
pub fn sample(edit rng: random.Rng) -> List<Span> {
  List.filled_by(2 + rng.below(11), id => {
    start = F64(rng.below(2) * rng.below(4))
    Span {
      start,
      stop: start + F64(1 + rng.below(5)),
      outcome: if id == 0 or rng.chance(0.5) { :event } else { :censored },
      factors: [F64(rng.below(2)), F64(rng.below(3)), F64(rng.below(2))],
      stratum: if rng.chance(0.8) { "north" } else { "south" },
    }
  })
}

// The factors of each case that ended, less those of each of its rivals.
pub fn gaps(spans: [Span]) -> List<List<F64>> {
  var found = List<List<F64>>()
  for ended in spans.filter(span => span.outcome == :event) {
    for rival in spans {
      if rival.stratum == ended.stratum and rival.start < ended.stop <= rival.stop {
        found.push_unique([0, 1, 2].map(i => ended.factors[i] - rival.factors[i]))
      }
    }
  }

  found
}

// The directions on a grid that never lower the likelihood. The edges of their cone are cross
// products of the gaps, so for a tiny sample, -4 to 4 holds them all.
pub fn open_ways(all_gaps: [List<F64>]) -> List<[F64; 3]> {
  List
    .filled_by(9 * 9 * 9, cell => [F64(cell / 81 - 4), F64(cell / 9 % 9 - 4), F64(cell % 9 - 4)])
    .filter(way => all_gaps.all(gap => along(gap, way) >= 0.0))
}

pub fn along(gap: [F64], way: [F64]) -> F64 { gap[0] * way[0] + gap[1] * way[1] + gap[2] * way[2] }
