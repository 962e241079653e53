// Cox's partial likelihood, which compares the cases that ended at each time with all those at
// risk.

import math
import ./cohorts { Cohort }
import ./draws { Burden, Draw, Draws, Ties }
import ./matrices { Symmetric }
import ./moments { Moments }
import ./risk_sets { Events, Window }
import ./vectors

// A log likelihood, with its gradient and its negated second derivatives.
pub data Likelihood { log_value: F64, score: List<F64>, information: Symmetric }

pub fn Likelihood.zero(factor_count: Size) -> Likelihood {
  Likelihood {
    log_value: 0.0,
    score: vectors.zeros(factor_count),
    information: Symmetric.zero(factor_count),
  }
}

pub fn Likelihood.add_scaled(edit self, other: Likelihood, scale: F64) {
  @log_value += scale * other.log_value
  vectors.add_scaled(edit @score, other.score, scale)
  @information.add_scaled(other.information, scale)
}

// What one event time of one cohort adds to the likelihood, and to the baseline hazard.
pub data Term { time: F64, likelihood: Likelihood, hazard: Hazard }

// The hazard at one time, for a case whose factors are all 0.
pub data Hazard {
  log_size: F64,
  variance: F64,  // Of `log_size`, if the coefficients were known.
  // Of the factors at risk, which is how fast `log_size` falls as coefficients rise.
  mean: List<F64>,
}

pub fn evaluate(cohorts: [Cohort], coefficients: [F64], ties: Ties) -> Likelihood {
  claim result.information.size == coefficients.size

  var total = Likelihood.zero(coefficients.size)
  for cohort in cohorts {
    each_term(cohort, coefficients, ties, term => total.add_scaled(term.likelihood, 1.0))
  }

  total
}

// Visits the cohort's event times in order.
pub fn each_term(cohort: Cohort, coefficients: [F64], ties: Ties, visit: fn(Term)) {
  each_term_within(risk_sets.all_times, cohort, coefficients, ties, visit)
}

pub fn each_term_within(
  window: Window,
  cohort: Cohort,
  coefficients: [F64],
  ties: Ties,
  visit: fn(Term),
) {
  rivals = cohort.spans.map(span => Rival {
    factors: span.factors,
    log_risk: math.dot(span.factors, coefficients),
  })

  _ = cohort.risk_sets.each_within(
    window,
    Moments.empty(coefficients.size),
    (edit survivors, id) => survivors.add(rivals[id].factors, rivals[id].log_risk),
    (events, survivors) => visit(term_at(rivals, events, survivors, ties)),
  )
}

// All that a pass needs of a span. A large pass mostly waits for memory, so it's kept small.
data Rival { factors: [F64], log_risk: F64 }

// Each tied event is compared with a mixture of the survivors and the tied cases. Only the shares
// in that mixture differ between events, so the loop over them needs no vectors.
fn term_at(rivals: [Rival], events: Events, survivors: Moments, ties: Ties) -> Term {
  factor_count = survivors.mean.size
  var ended = Moments.empty(factor_count)
  for id in events.ended { ended.add(rivals[id].factors, rivals[id].log_risk) }

  tied = Draws.of(survivors.risk, ended.risk, events.ended.size, ties)
  var likelihood = Likelihood.zero(factor_count)
  var on_survivor = Burden {}, per_ended = 0.0, between = 0.0
  tied.each(draw => {
    Draw { earlier, remaining, total } = draw
    remaining_unit = tied.ended_unit * remaining
    likelihood.log_value += rivals[events.ended[earlier]].log_risk - tied.log_unit - total.ln()
    on_survivor.add(1.0, draw)
    per_ended += remaining_unit / total
    between += tied.survivors_risk * remaining_unit * ended.risk.size / (total * total)
  })

  Burden { hazard, squares } = on_survivor
  per_survivor = tied.survivor_unit * hazard
  for i, mean in ended.mean {
    likelihood.score[i] = math.sum_of(events.ended, id => rivals[id].factors[i] - mean)
      + per_survivor * survivors.risk.size * (mean - survivors.mean[i])
  }

  likelihood.information.add_scaled(survivors.scatter, per_survivor)
  likelihood.information.add_scaled(ended.scatter, per_ended)
  likelihood.information.add_squared_gap(ended.mean, survivors.mean, between)

  Term {
    time: events.time,
    likelihood,
    hazard: Hazard {
      log_size: hazard.ln() - tied.log_unit,
      variance: squares / (hazard * hazard),
      mean: vectors.blend(ended.mean, survivors.mean, tied.survivors_risk * squares / hazard),
    },
  }
}
