// Data that several tests use.

import random
import ../cox { Span }

pub fn event(stop: F64, take factors: List<F64>) -> Span { Span { stop, outcome: :event, factors } }

pub fn censored(stop: F64, take factors: List<F64>) -> Span {
  Span { stop, outcome: :censored, factors }
}

// Spans with two factors, two strata, late entries and many ties.
pub fn mixed(seed: Int, count: Size) -> List<Span> {
  var rng = random.new(seed)
  List.filled_by(count, _ => {
    factors: List<F64> = [rng.normal(), F64(rng.below(2))]
    start = F64(rng.below(2) * rng.below(8))
    lifetime = -6.0 * (1.0 - rng.float()).ln() * (0.7 * factors[1] - 0.5 * factors[0]).exp()
    Span {
      start,
      stop: start + lifetime.floor() + 1.0,
      outcome: if rng.chance(0.7) { :event } else { :censored },
      factors,
      stratum: if rng.chance(0.5) { "north" } else { "south" },
    }
  })
}
