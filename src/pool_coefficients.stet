// Estimates each pool's own coefficients, as random effects around those of the whole fit.
//
// A pool's own best coefficients won't do. With a few dozen events, or a rare factor, their errors
// look like a slight drift, which is the same in every pool and so adds up over many. So a pool
// only moves from the peak as far as the differences between all the pools bear out.

import math
import ./climbs { Climb }
import ./cohorts { Cohort }
import ./draws { Ties }
import ./likelihood { Likelihood }
import ./matrices { Cholesky, Symmetric }
import ./newton { Point }
import ./pools { Pool }
import ./vectors

// If the pools differ, their spread is found in a few rounds. If they don't, it's about 1/n of one
// pool's sampling variance after n rounds.
const rounds = 20

// A climb stops within this many standard errors of its best.
const slack = 0.1

pub fn of(pools: [Pool], cohorts: [Cohort], peak: Point, ties: Ties) -> List<List<F64>> {
  if pools.size == 1 { return [peak.coefficients] }

  at_peak = pools.map(pool => evaluate(pool, cohorts, peak.coefficients, ties))
  precision = precision_of(at_peak, peak)
  List.filled_by(pools.size, i => {
    best_for(
      at_peak[i],
      peak,
      precision,
      coefficients => evaluate(pools[i], cohorts, coefficients, ties),
    )
  })
}

fn evaluate(pool: Pool, cohorts: [Cohort], coefficients: [F64], ties: Ties) -> Likelihood {
  var total = Likelihood.zero(coefficients.size)
  for at in pool.cohorts {
    total.add_scaled(likelihood.evaluate(cohorts[at..][..1], coefficients, ties), 1.0)
  }

  total
}

// The inverse of the covariance of the pools' coefficients, by the EM algorithm. It starts from an
// average pool's information.
fn precision_of(at_peak: [Likelihood], peak: Point) -> Symmetric {
  free = peak.information.columns
  origin = vectors.zeros(peak.coefficients.size)
  share = 1.0 / F64(at_peak.size)
  var precision = copy peak.likelihood.information
  precision.scale(share)
  for _ in 0..rounds {
    var spread = Symmetric.zero(origin.size)
    for own in at_peak {
      known = Cholesky.of(penalized(own, origin, precision).information, free)
      spread.add_squared_gap(known.solve(own.score), origin, share)
      spread.add_scaled(known.inverse(origin.size), share)
    }

    precision = Cholesky.of(spread, free).inverse(origin.size)
  }

  precision
}

// Charges a pool's likelihood for how far its coefficients have moved from the peak's.
fn penalized(take own: Likelihood, moved: [F64], precision: Symmetric) -> Likelihood {
  own.log_value -= precision.quadratic_form(moved) / 2.0
  for factor, edit score in own.score { score -= math.dot(precision.row(factor), moved) }
  own.information.add_scaled(precision, 1.0)
  own
}

fn best_for(
  at_peak: Likelihood,
  peak: Point,
  precision: Symmetric,
  likelihood_at: fn([F64]) -> Likelihood,
) -> List<F64> {
  var coefficients = peak.coefficients
  start = penalized(at_peak, vectors.zeros(coefficients.size), precision)
  var climb = Climb.from(start, peak.information.columns, slack)
  while climb.next_step() is some(step) {
    next = vectors.sum(coefficients, step)
    moved = vectors.difference(next, peak.coefficients)
    if climb.accepts(penalized(likelihood_at(next), moved, precision)) { coefficients = next }
  }

  coefficients
}
