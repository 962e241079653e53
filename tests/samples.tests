// Data that several tests use.

import random
import ../cox { Span }

pub fn event(stop: F64, take factors: List<F64>) -> Span { Span { stop, outcome: :event, factors } }

pub fn censored(stop: F64, take factors: List<F64>) -> Span {
  Span { stop, outcome: :censored, factors }
}

// Spans with two factors, two strata, late entries and many ties.
pub fn mixed(seed: Int, count: Size) -> List<Span> {
  var rng = random.new(seed)
  List.filled_by(count, _ => {
    factors: List<F64> = [rng.normal(), F64(rng.below(2))]
    start = F64(rng.below(2) * rng.below(8))
    lifetime = -6.0 * (1.0 - rng.float()).ln() * (0.7 * factors[1] - 0.5 * factors[0]).exp()
    Span {
      start,
      stop: start + lifetime.floor() + 1.0,
      outcome: if rng.chance(0.7) { :event } else { :censored },
      factors,
      stratum: if rng.chance(0.5) { "north" } else { "south" },
    }
  })
}

// Weeks of remission in Freireich's 1963 leukemia trial. The factor is 1 for the placebo.
pub fn leukemia() -> List<Span> {
  placebo = [1, 1, 2, 2, 3, 4, 4, 5, 5, 8, 8, 8, 8, 11, 11, 12, 12, 15, 17, 22, 23]
  placebo.map(weeks => event(F64(weeks), [1.0]))
    + [6, 6, 6, 7, 10, 13, 16, 22, 23].map(weeks => event(F64(weeks), [0.0]))
    + [6, 9, 10, 11, 17, 19, 20, 25, 32, 32, 34, 35].map(weeks => censored(F64(weeks), [0.0]))
}
