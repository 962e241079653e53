// Data that several tests use.

import random
import ../cox { Options, Span, Ties, TimeScale }
import ./lifetimes { Hazard, drawn_endurance }

pub fn event(stop: F64, take factors: List<F64>) -> Span { Span { stop, outcome: :event, factors } }

pub fn censored(stop: F64, take factors: List<F64>) -> Span {
  Span { stop, outcome: :censored, factors }
}

// Spans with two factors, two strata, late entries and many ties.
pub fn mixed(seed: Int, count: Size) -> List<Span> {
  var rng = random.new(seed)
  List.filled_by(count, _ => {
    factors: List<F64> = [rng.normal(), F64(rng.below(2))]
    start = F64(rng.below(2) * rng.below(8))
    lifetime = 6.0 * drawn_endurance(edit rng) * (0.7 * factors[1] - 0.5 * factors[0]).exp()
    Span {
      start,
      stop: start + lifetime.floor() + 1.0,
      outcome: if rng.chance(0.7) { :event } else { :censored },
      factors,
      stratum: if rng.chance(0.5) { "north" } else { "south" },
    }
  })
}

// Weeks of remission in Freireich's 1963 leukemia trial. The factor is 1 for the placebo.
pub fn leukemia() -> List<Span> {
  placebo = [1, 1, 2, 2, 3, 4, 4, 5, 5, 8, 8, 8, 8, 11, 11, 12, 12, 15, 17, 22, 23]
  placebo.map(weeks => event(F64(weeks), [1.0]))
    + [6, 6, 6, 7, 10, 13, 16, 22, 23].map(weeks => event(F64(weeks), [0.0]))
    + [6, 9, 10, 11, 17, 19, 20, 25, 32, 32, 34, 35].map(weeks => censored(F64(weeks), [0.0]))
}

// Days of survival in Edmonson's 1979 ovarian cancer trial. The factors are age and ECOG status.
pub fn ovarian() -> List<Span> {
  [
    event(59.0, [72.3315, 1.0]),
    event(115.0, [74.4932, 1.0]),
    event(156.0, [66.4658, 2.0]),
    event(268.0, [74.5041, 2.0]),
    event(329.0, [43.137, 1.0]),
    event(353.0, [63.2192, 2.0]),
    event(365.0, [64.4247, 1.0]),
    event(431.0, [50.3397, 1.0]),
    event(464.0, [56.937, 2.0]),
    event(475.0, [59.8548, 2.0]),
    event(563.0, [55.1781, 2.0]),
    event(638.0, [56.7562, 2.0]),
    censored(377.0, [58.3096, 1.0]),
    censored(421.0, [53.3644, 1.0]),
    censored(448.0, [56.4301, 2.0]),
    censored(477.0, [64.1753, 1.0]),
    censored(744.0, [50.1096, 1.0]),
    censored(769.0, [59.6301, 2.0]),
    censored(770.0, [57.0521, 1.0]),
    censored(803.0, [39.2712, 1.0]),
    censored(855.0, [43.1233, 2.0]),
    censored(1040.0, [38.8932, 2.0]),
    censored(1106.0, [44.6, 1.0]),
    censored(1129.0, [53.9068, 1.0]),
    censored(1206.0, [44.2055, 1.0]),
    censored(1227.0, [59.589, 2.0]),
  ]
}

// Eight unnamed machines that break down at most once, whose factor is their load.
pub fn under_load() -> List<Span> {
  [(2.0, 3.0), (3.0, 1.0), (4.0, 2.0), (6.0, 2.0), (7.0, 0.0), (8.0, 1.0)].map(
    ((time, load)) => event(time, [load])
  ) + [censored(5.0, [1.0]), censored(10.0, [0.0])]
}

pub fn drawn_options(edit rng: random.Rng) -> Options {
  Options { time_scale: TimeScale.all[rng.below(4)], ties: Ties.all[rng.below(2)] }
}

// Cuts the spans at random times, half of which may be event times, and shuffles the pieces.
pub fn in_pieces(spans: [Span], seed: Int) -> List<Span> {
  var rng = random.stream(seed, 1), pieces = List<Span>()
  for span in spans {
    var rest = span
    while rest.split_at(rest.start + F64(rng.between(1, 8)) / 2.0) is some((early, late)) {
      pieces.push(early)
      rest = late
    }

    pieces.push(rest)
  }

  rng.shuffle(edit pieces)
  pieces
}

// Splits spans that start at whole times at every later one.
pub fn at_whole_times(spans: [Span]) -> List<Span> {
  var pieces = List<Span>()
  for span in spans {
    var rest = span
    while rest.split_at(rest.start + 1.0) is some((early, late)) {
      pieces.push(early)
      rest = late
    }

    pieces.push(rest)
  }

  pieces
}

pub fn with_factor(spans: [Span], value: fn(Span) -> F64) -> List<Span> {
  spans.map(span => Span { ..span, factors: span.factors + [value(span)] })
}

// Two groups, watched until time 2. The first has a hazard of 0.5, and the second's coefficient is
// `early` until time 0.5 and `late` after it.
pub fn two_groups(seed: Int, count: Size, early: F64, late: F64) -> List<Span> {
  var rng = random.new(seed)
  List.filled_by(count, id => {
    group = F64(id % 2)
    hazard = Hazard { early: 0.5 * (early * group).exp(), late: 0.5 * (late * group).exp() }
    hazard.drawn_span(edit rng, [group], end: 2.0)
  })
}
