// Pulls, worked out from their definition: give a case a little more or less weight, and fit again.
// This calls none of the package's code.

import ../cox { Span, Ties }
import ./plain { Draw, total }

// The events' draws, once the spans have weights. Each has the mean weight of the tied events.
pub data Weighted { coefficients: List<F64>, draws: List<Draw>, draw_weights: List<F64> }

fn weighted(spans: [Span], weights: [F64], coefficients: [F64], ties: Ties) -> Weighted {
  var draws = plain.draws(spans, coefficients, ties)
  for edit draw in draws {
    for id, weight in weights { draw.risks[id] *= weight }
  }

  draw_weights = draws.map(draw => {
    tied = plain.event_ids(spans).filter(id => plain.is_tied(spans[id], spans[draw.id]))
    tied.sum(id => weights[id]) / F64(tied.size)
  })

  Weighted { coefficients, draws, draw_weights }
}

// Two of Newton's steps are plenty, from a peak that's so near.
fn refit(spans: [Span], weights: [F64], peak: [F64], ties: Ties) -> Weighted {
  var at = weighted(spans, weights, peak, ties)
  for _ in 0..2 {
    score = List.filled_by(peak.size, a => {
      at.draws.sum(draw => weights[draw.id] * spans[draw.id].factors[a])
        - total(at.draws.size, i => at.draw_weights[i] * at.draws[i].mean(spans, a))
    })

    information = List.filled_by(peak.size, a => List.filled_by(peak.size, b => {
      total(at.draws.size, i => at.draw_weights[i] * at.draws[i].covariance(spans, a, b))
    }))

    step = plain.solve(information, score)
    at = weighted(
      spans,
      weights,
      List.filled_by(peak.size, a => at.coefficients[a] + step[a]),
      ties,
    )
  }

  at
}

const nudge = 1e-5

pub data Nudged { lighter: Weighted, heavier: Weighted }

pub fn Nudged.of(spans: [Span], case: Str, peak: [F64], ties: Ties) -> Nudged {
  fits = [1.0 - nudge, 1.0 + nudge].map(weight => {
    refit(spans, spans.map(span => if span.case == case { weight } else { 1.0 }), peak, ties)
  })

  Nudged { lighter: fits[0], heavier: fits[1] }
}

// How fast a figure moves as the case's weight rises from 1.
pub fn Nudged.pull_on(self, figure: fn(Weighted) -> F64) -> F64 {
  (figure(@heavier) - figure(@lighter)) / (2.0 * nudge)
}
