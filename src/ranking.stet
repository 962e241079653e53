// Ranks spans along a direction in which the coefficients could move.
//
// An upset is an event whose case ranked below another that was at risk. Each upset eventually
// pulls the likelihood down, so the likelihood peaks in just those directions that have one.

import math
import ./cohorts { Cohort }
import ./vectors

// Two spans tie if their ranks differ by less than this share of the size of their factors. It
// leaves room for the rounding in a direction that was itself computed.
const tie_share = 1e-11

// How far a span lies along a direction, give or take a margin.
pub data Rank { low: F64, high: F64 }

// The direction has to have a length of 1.
pub fn Rank.of(factors: [F64], direction: [F64], margin_share: F64 = tie_share) -> Rank {
  position = math.dot(factors, direction)
  margin = margin_of(factors, margin_share)
  Rank { low: position - margin, high: position + margin }
}

// A span near the origin still has the rounding of its factors from before they were centered.
fn margin_of(factors: [F64], share: F64) -> F64 { share * (1.0 + vectors.length(factors)) }

// Returns an upset as the factors of the case that ended less those of its rival.
pub fn find_upset(cohorts: [Cohort], direction: [F64]) -> List<F64>? {
  var search = Search { cohorts }
  search.next(direction)
}

// Finds upsets along one direction after another. A pass over the spans turns up many, and those
// often serve for the next few directions too.
pub data Search { cohorts: [Cohort], known: List<Upset> = [] }

// `margin` is what the rival has to lead by.
data Upset { gap: List<F64>, margin: F64 }

fn Upset.lead(self, heading: [F64]) -> F64 { -math.dot(@gap, heading) - @margin }

pub fn Search.next(edit self, direction: [F64]) -> List<F64>? {
  heading = vectors.normalized(direction)
  if @known.max_by(upset => upset.lead(heading)) is some(worst) and worst.lead(heading) > 0.0 {
    return worst.gap
  }

  // Wide margins come first, since what's computed from a clear upset loses fewer digits.
  for margin_share in [1e-2, 1e-6, tie_share] {
    found = worst_upsets(@cohorts, heading, margin_share)
    if found.max_by(upset => upset.lead(heading)) is some(worst) {
      @known.extend(found)
      return worst.gap
    }
  }

  none
}

// The span that ranks highest among those seen so far.
data Leader { id: Size? = none, rank: F64 = -F64.infinity() }

fn Leader.meet(edit self, id: Size, rank: Rank) {
  if rank.low > @rank { self = Leader { id, rank: rank.low } }
}

// A pass keeps the worst upset in each batch of this many events.
const batch_size = 128

// The positions of a cohort, and of the two spans in it.
data Pair { cohort: Size = 0, ended: Size = 0, rival: Size = 0, lead: F64 = 0.0 }

fn worst_upsets(cohorts: [Cohort], direction: [F64], margin_share: F64) -> List<Upset> {
  var by_batch = List<Pair>(), event_count = 0
  for at, cohort in cohorts {
    ranks = cohort.spans.map(span => Rank.of(span.factors, direction, margin_share))
    _ = cohort.risk_sets.each(
      Leader {},
      (edit leader, id) => leader.meet(id, ranks[id]),
      (events, survivor) => {
        var leader = survivor
        for id in events.ended { leader.meet(id, ranks[id]) }
        for id in events.ended {
          if event_count % batch_size == 0 { by_batch.push(Pair {}) }
          edit worst = by_batch[event_count / batch_size]
          event_count += 1

          lead = leader.rank - ranks[id].high
          if lead > worst.lead and leader.id is some(rival) {
            worst = Pair { cohort: at, ended: id, rival, lead }
          }
        }
      },
    )
  }

  by_batch.filter(pair => pair.lead > 0.0).map(pair => {
    spans = cohorts[pair.cohort].spans
    (ended, rival) = (spans[pair.ended].factors, spans[pair.rival].factors)
    Upset {
      gap: vectors.difference(ended, rival),
      margin: margin_of(ended, margin_share) + margin_of(rival, margin_share),
    }
  })
}
