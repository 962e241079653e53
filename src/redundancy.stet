// Finds the factors that add nothing to the earlier ones in any risk set.

import math
import ./cohorts { Cohort }
import ./matrices { Cholesky, Symmetric }
import ./ranking { find_upset }
import ./vectors

pub data Variation {
  // The factors whose coefficients can be told apart.
  free: List<Size>,
  // As many upsets, of which every difference within a risk set is a combination.
  upsets: List<List<F64>>,
  // The free factors whose upsets only just tell them from the earlier ones.
  faint: List<Size>,
  // One for each of the other factors.
  blind_spots: List<BlindSpot>,
}

// A direction of length 1, in which the likelihood never changes. It moves one factor's
// coefficient, and makes up for that with those of earlier free factors.
pub data BlindSpot { factor: Size, direction: List<F64> }

// An upset is faint if the rival led by less than this many of the factors' typical spreads.
const faint_lead = 1e-7

pub fn Variation.factor_count(self) -> Size { @free.size + @blind_spots.size }

// Finds a factor that's nearly but not exactly redundant, as a rounded copy is. The information
// alone can't say, since one extreme span can swamp it and then be set aside by an infinite effect.
pub fn Variation.find_near_copy(self, information: Symmetric) -> Size? {
  if @faint.is_empty() { return none }

  distinct = Cholesky.of(information, @free).columns
  @faint.first_where(factor => not distinct.has(factor))
}

// This is Gaussian elimination on the differences within risk sets. There are too many of those to
// list, so each pivot is found by asking for an upset.
pub fn Variation.of(cohorts: [Cohort], factor_count: Size) -> Variation {
  var found = Variation { free: [], upsets: [], faint: [], blind_spots: [] }
  var directions = List.filled_by(factor_count, factor => vectors.axis(factor_count, factor))
  for factor in 0..factor_count {
    direction = vectors.normalized(directions[factor])
    either_way =
      find_upset(cohorts, direction) else find_upset(cohorts, vectors.scaled(direction, -1.0))
    gap = either_way else {
      found.blind_spots.push(BlindSpot { factor, direction })
      continue
    }

    upset = vectors.normalized(gap)
    pivot = math.dot(upset, direction)
    for edit later in directions[factor + 1..] {
      vectors.add_scaled(edit later, direction, -math.dot(upset, later) / pivot)
    }

    found.free.push(factor)
    found.upsets.push(upset)
    if math.dot(gap, direction).abs() < faint_lead { found.faint.push(factor) }
  }

  found
}
