// Ranks spans along a direction in which the coefficients could move.
//
// An upset is an event whose case ranked below another that was at risk. Each upset eventually
// pulls the likelihood down, so the likelihood peaks in just those directions that have one.

import math
import ./cohorts { Cohort }
import ./vectors

// Two spans tie if their ranks differ by less than this share of the size of their factors. It
// leaves room for the rounding in a direction that was itself computed.
const tie_share = 1e-11

// How far a span lies along a direction, give or take a margin.
pub data Rank { low: F64, high: F64 }

// The direction has to have a length of 1.
pub fn Rank.of(factors: [F64], direction: [F64], margin_share: F64 = tie_share) -> Rank {
  position = math.dot(factors, direction)

  // A span near the origin still has the rounding of its factors from before they were centered.
  margin = margin_share * (1.0 + vectors.length(factors))
  Rank { low: position - margin, high: position + margin }
}

// Returns an upset as the factors of the case that ended less those of its rival.
pub fn find_upset(cohorts: [Cohort], direction: [F64]) -> List<F64>? {
  heading = vectors.normalized(direction)

  // Wide margins come first, since what's computed from a clear upset loses fewer digits.
  for margin_share in [1e-2, 1e-6, tie_share] {
    upsets = cohorts.filter_map(cohort => worst_upset(cohort, heading, margin_share))
    if upsets.min_by(upset => math.dot(upset, heading)) is some(worst) { return worst }
  }

  none
}

// The span that ranks highest among those seen so far.
data Leader { id: Size? = none, rank: F64 = -F64.infinity() }

fn Leader.meet(edit self, id: Size, rank: Rank) {
  if rank.low > @rank { self = Leader { id, rank: rank.low } }
}

fn worst_upset(cohort: Cohort, direction: [F64], margin_share: F64) -> List<F64>? {
  ranks = cohort.spans.map(span => Rank.of(span.factors, direction, margin_share))
  var worst: (Size, Size)? = none, widest_lead = 0.0
  _ = cohort.risk_sets.each(
    Leader {},
    (edit leader, id) => leader.meet(id, ranks[id]),
    (events, survivor) => {
      var leader = survivor
      for id in events.ended { leader.meet(id, ranks[id]) }
      for id in events.ended {
        lead = leader.rank - ranks[id].high
        if lead > widest_lead and leader.id is some(rival) {
          worst = (id, rival)
          widest_lead = lead
        }
      }
    },
  )

  (ended, rival) = try worst
  vectors.difference(cohort.spans[ended].factors, cohort.spans[rival].factors)
}
