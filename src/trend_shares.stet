// The named cases' shares of the scores that the test of steadiness goes by.

import math
import ./cases { Cases }
import ./histories { History }
import ./lines { Contrast }
import ./matrices { Rows }
import ./stages { Stage }
import ./vectors

// Returns the scores of some contrasts, whose weights are for these stages. With names, each is
// scaled down to a variance of 1 if the squares of the cases' shares of it add up to more.
pub fn cautious_scores(history: History, stages: [Stage], contrasts: [Contrast]) -> List<F64> {
  named = history.cases else return contrasts.map(contrast => contrast.score)
  if contrasts.is_empty() { return [] }

  var by_case = Rows.zero(named.at_peak.count, contrasts.size)
  var weighted = vectors.zeros(contrasts.size)
  for at, stage in stages {
    history.each_share(named, stage.pieces, (case, part) => {
      for i, contrast in contrasts { weighted[i] = math.dot(contrast.weights[at], part) }
      by_case.add(case, weighted)
    })
  }

  List.filled_by(
    contrasts.size,
    i => contrasts[i].score / max(1.0, by_case.sum_of_squares(i)).sqrt(),
  )
}

// Each case's share of the score with slopes, at each pool's own coefficients.
pub fn in_pools(history: History, named: Cases) -> Rows {
  var by_case = Rows.zero(named.at_peak.count, named.at_peak.width)
  whole_pools = List.filled_by(history.pools.size, pool => history.all_of(pool))
  history.each_share(named, whole_pools, (case, part) => by_case.add(case, part))
  by_case
}
