// Which strata are pooled in the test of steadiness, and each pool's own coefficients, worked out
// the slow way. It calls none of the package's code.

import ../cox { Span, Ties }
import ./plain { total }

type Matrix = List<List<F64>>

// The spans of each large stratum, and those of all the small ones, if they have an event.
pub fn pools_of(spans: [Span], factor_count: Size) -> List<List<Size>> {
  events = spans.filter(span => span.outcome == :event)
  by_pool = List<Size>.filled_by(spans.size, id => id).group_by(id => {
    own = events.count(event => event.stratum == spans[id].stratum)
    is_large = own >= 30 and own >= 10 * factor_count and 9 * own * own >= events.size
    if is_large { some(spans[id].stratum) } else { none }
  })

  pools = by_pool.values().filter(ids => ids.any(id => spans[id].outcome == :event))
  if pools.size > 1 { pools } else { [List<Size>.filled_by(spans.size, id => id)] }
}

// Twenty rounds of the EM algorithm find the spread of the pools' coefficients, and then each pool
// climbs from the peak under that prior.
pub fn own_coefficients(pools: [List<Span>], peak: [F64], ties: Ties) -> List<List<F64>> {
  if pools.size == 1 { return [peak] }

  (size, count) = (peak.size, F64(pools.size))
  nothing = matrix(size, (_, _) => 0.0)
  at_peak = pools.map(pool => posterior(pool, peak, peak, nothing, ties))
  var precision = matrix(size, (a, b) => at_peak.sum(own => own.information[a][b]) / count)
  for _ in 0..20 {
    squares = at_peak.map(own => {
      variance = inverse(matrix(size, (a, b) => own.information[a][b] + precision[a][b]))
      mean = variance.map(row => total(size, b => row[b] * own.score[b]))
      matrix(size, (a, b) => mean[a] * mean[b] + variance[a][b])
    })

    precision = inverse(matrix(size, (a, b) => squares.sum(each => each[a][b]) / count))
  }

  pools.map(pool => {
    var coefficients = copy peak, share = 1.0
    for _ in 0..20 {
      here = posterior(pool, coefficients, peak, precision, ties)
      step = plain.solve(here.information, here.score)
      if total(size, a => step[a] * here.score[a]) < 0.01 { break }

      next = List.filled_by(size, a => coefficients[a] + share * step[a])
      if posterior(pool, next, peak, precision, ties).log_value > here.log_value {
        (coefficients, share) = (next, 1.0)
      } else {
        share /= 2.0
      }
    }

    coefficients
  })
}

data Posterior { log_value: F64, score: List<F64>, information: Matrix }

fn posterior(pool: [Span], at: [F64], peak: [F64], precision: Matrix, ties: Ties) -> Posterior {
  draws = plain.draws(pool, at, ties)
  pull = precision.map(row => total(at.size, b => row[b] * (at[b] - peak[b])))
  Posterior {
    log_value: plain.log_likelihood(draws) - total(at.size, a => pull[a] * (at[a] - peak[a])) / 2.0,
    score: List.filled_by(at.size, a => plain.score(pool, draws, a) - pull[a]),
    information: matrix(at.size, (a, b) => plain.information(pool, draws, a, b) + precision[a][b]),
  }
}

fn matrix(size: Size, cell: fn(Size, Size) -> F64) -> Matrix {
  List.filled_by(size, a => List.filled_by(size, b => cell(a, b)))
}

fn inverse(of: Matrix) -> Matrix {
  matrix(of.size, (a, b) => F64(Int(a == b))).map(axis => plain.solve(of, axis))
}
