// The textbook formulas, worked out the slow way. They call none of the package's code.

import ../cox { Span, Ties }

// One event, and the risk that each span has in the set that it's compared with.
pub data Draw { id: Size, own_risk: F64, risks: List<F64> }

pub fn total(count: Size, term: fn(Size) -> F64) -> F64 {
  var sum = 0.0
  for i in 0..count { sum += term(i) }
  sum
}

pub fn risk(factors: [F64], coefficients: [F64]) -> F64 {
  total(factors.size, i => factors[i] * coefficients[i]).exp()
}

pub fn draws(spans: [Span], coefficients: [F64], ties: Ties) -> List<Draw> {
  event_ids(spans).map(id => draw_of(spans, id, coefficients, ties))
}

pub fn event_ids(spans: [Span]) -> List<Size> {
  List<Size>.filled_by(spans.size, id => id).filter(id => spans[id].outcome == :event)
}

pub fn draw_of(spans: [Span], id: Size, coefficients: [F64], ties: Ties) -> Draw {
  event = spans[id]
  earlier = spans[..id].count(span => is_tied(span, event))
  tied = spans.count(span => is_tied(span, event))
  risks = spans.map(span => {
    if not is_compared(span, event) { return 0.0 }

    gone = if ties == :efron and is_tied(span, event) { F64(earlier) / F64(tied) } else { 0.0 }
    (1.0 - gone) * risk(span.factors, coefficients)
  })

  Draw { id, own_risk: risk(event.factors, coefficients), risks }
}

pub fn is_compared(span: Span, event: Span) -> Bool {
  span.stratum == event.stratum and span.start < event.stop <= span.stop
}

pub fn is_tied(span: Span, event: Span) -> Bool {
  span.outcome == :event and span.stop == event.stop and span.stratum == event.stratum
}

pub fn Draw.total_risk(self) -> F64 { total(@risks.size, id => @risks[id]) }

pub fn Draw.mean(self, spans: [Span], a: Size) -> F64 {
  total(spans.size, id => @risks[id] * spans[id].factors[a]) / @total_risk()
}

pub fn Draw.residual(self, spans: [Span], a: Size) -> F64 {
  spans[@id].factors[a] - @mean(spans, a)
}

pub fn Draw.covariance(self, spans: [Span], a: Size, b: Size) -> F64 {
  products = total(spans.size, id => @risks[id] * spans[id].factors[a] * spans[id].factors[b])
  products / @total_risk() - @mean(spans, a) * @mean(spans, b)
}

pub fn log_likelihood(all: [Draw]) -> F64 {
  total(all.size, i => (all[i].own_risk / all[i].total_risk()).ln())
}

pub fn score(spans: [Span], all: [Draw], a: Size) -> F64 {
  total(all.size, i => all[i].residual(spans, a))
}

pub fn information(spans: [Span], all: [Draw], a: Size, b: Size) -> F64 {
  total(all.size, i => all[i].covariance(spans, a, b))
}

// Each case's share of one factor's score, in which `scale` multiplies the draw at each position.
// Tied events share each of their draws evenly.
pub fn shares(spans: [Span], all: [Draw], a: Size, scale: fn(Size) -> F64) -> List<F64> {
  var by_span = List.filled(spans.size, 0.0)
  for i, draw in all {
    (mean, total_risk, event) = (draw.mean(spans, a), draw.total_risk(), spans[draw.id])
    tied = spans.count(span => is_tied(span, event))
    for id, span in spans {
      observed = if is_tied(span, event) { 1.0 / F64(tied) } else { 0.0 }
      by_span[id] += scale(i) * (observed - draw.risks[id] / total_risk) * (span.factors[a] - mean)
    }
  }

  var by_case = Map<Text, F64>()
  for id, span in spans { by_case.get_or_insert(span.case, 0.0) += by_span[id] }
  by_case.values()
}

// Each column has the cases' shares of one part of a score.
pub fn robust_statistic(columns: [List<F64>]) -> F64 {
  scores = columns.map(column => column.sum())
  solved = solve(columns.map(a => columns.map(b => total(a.size, i => a[i] * b[i]))), scores)
  total(scores.size, a => scores[a] * solved[a])
}

// Solves matrix × x = vector by Gauss-Jordan elimination. The matrix must be positive definite.
pub fn solve(matrix: [List<F64>], vector: [F64]) -> List<F64> {
  size = vector.size
  var rows = List.filled_by(size, i => matrix[i] + [vector[i]])
  for i in 0..size {
    pivot = rows[i].map(cell => cell / rows[i][i])
    rows = rows.map(row => List.filled_by(size + 1, j => row[j] - row[i] * pivot[j]))
    rows[i] = pivot
  }

  rows.map(row => row[size])
}

pub data Slope { estimate: F64, variance: F64 }

// Each coefficient's change per unit of time, by one step of Newton's method in the model that
// gives every coefficient a slope.
pub fn slopes(spans: [Span], all: [Draw]) -> List<Slope> {
  count = spans[0].factors.size
  times = all.map(draw => spans[draw.id].stop)
  scores = List.filled_by(2 * count, a => {
    total(all.size, i => times[i].powi(a / count) * all[i].residual(spans, a % count))
  })

  matrix = List.filled_by(2 * count, a => List.filled_by(2 * count, b => total(all.size, i => {
    times[i].powi(a / count + b / count) * all[i].covariance(spans, a % count, b % count)
  })))

  List.filled_by(count, a => Slope {
    estimate: solve(matrix, scores)[count + a],
    variance: solve(matrix, List.filled_by(2 * count, b => F64(Int(b == count + a))))[count + a],
  })
}

pub data Peak {
  coefficients: List<F64>,
  variances: List<F64>,
  information: List<List<F64>>,
  log_likelihood: F64,
}

// Climbs with a faint pull toward 0, which stops an infinite effect once it has nothing left to
// gain. The other effects are then about where they'd be in the limit.
pub fn pulled_peak(spans: [Span], ties: Ties) -> Peak {
  pull = 1e-10
  count = spans[0].factors.size
  var coefficients = List.filled(count, 0.0)
  for _ in 0..5000 {
    all = draws(spans, coefficients, ties)
    slope = List.filled_by(count, a => score(spans, all, a) - pull * coefficients[a])
    matrix = List.filled_by(count, a => List.filled_by(count, b => {
      information(spans, all, a, b) + if a == b { pull } else { 0.0 }
    }))

    step = solve(matrix, slope)
    if total(count, a => step[a] * slope[a]) < 1e-14 {
      variances =
        List.filled_by(count, a => solve(matrix, List.filled_by(count, b => F64(Int(a == b))))[a])
      return Peak {
        coefficients,
        variances,
        information: matrix,
        log_likelihood: log_likelihood(all),
      }
    }

    share = 1.0 / max(1.0, 2.0 * total(count, a => step[a].abs()))
    coefficients = List.filled_by(count, a => coefficients[a] + share * step[a])
  }

  panic("the slow climb didn't settle")
}
