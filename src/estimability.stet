// Decides whether the data fixes a comparison or a prediction, or leaves it hanging on an infinite
// or redundant effect. Nothing else does.
//
// The main test is whether two cases are comparable, which means that no blind spot separates them.
// That allows for rounding, as a share of the cases' size, so two exact tests come before it:
// - A factor that never varied has no size in the fit's units, so it goes by its own values.
// - A difference in just one flagged factor goes by the flag, however small it is.

part majorities

import math
import ./cohorts { Cohort }
import ./likelihood { Hazard }
import ./problems { ComparisonProblem, PredictionProblem }
import ./redundancy { BlindSpot }
import ./risk_sets
import ./runaways { Fate, Limit }
import ./spans { Span }
import ./units { Gap, Units, is_same_value }
import ./vectors

pub type Estimability {
  units: Units,
  pub readonly fates: List<Fate>,
  blind_spots: List<BlindSpot>,
  majorities: Map<Text, Majority>,  // Of the strata whose events an infinite effect has split.
}

// A gap along a blind spot that's less than this share of the factors' size is only rounding.
const comparable_share = 1e-9

pub fn Estimability.of(take units: Units, limit: Limit) -> Estimability {
  claim identical(result.fates, limit.fates)

  blind_spots = limit.variation.blind_spots
  var majorities = Map<Text, Majority>()
  for own in limit.cohorts.chunks_by(cohort => cohort.stratum()) {
    if own.size > 1 and Majority.of(own, blind_spots) is some(majority) {
      majorities[own[0].stratum()] = majority
    }
  }

  Estimability { units, fates: limit.fates, blind_spots, majorities }
}

// The gap between two cases in the fit's units, if the data fixes the ratio of their risks. It may
// do so across flagged factors, as for two groups that are both infinitely worse than a third.
pub fn Estimability.fixed_gap(self, first: [F64], second: [F64]) -> Gap {
  claim if succeeds {
    every factor, fate in @fates {
      if differ_only_in(first, second, factor) { fate == :finite }
    }
  }

  if @hangs_on_one_flag(first, second) or @differ_in_a_constant(first, second) {
    fail ComparisonProblem.not_estimable
  }

  gap = @units.convert_gap(first, second) else fail ComparisonProblem.too_extreme
  if not are_comparable(gap.shape, vectors.zeros(first.size), @blind_spots) {
    fail ComparisonProblem.not_estimable
  }

  gap
}

// A case that's to be predicted in one stratum. Its factors are in the fit's units.
pub type NewCase {
  pub readonly factors: List<F64>,
  departs: Bool,  // From its stratum's value of a factor that never varied.
  blind_spots: [BlindSpot],
  majority: read Majority?,
}

pub fn Estimability.new_case(self, given: [F64], stratum: Str) -> NewCase {
  factors = @units.convert(given, stratum)
  if not vectors.length(factors).is_finite() { fail PredictionProblem.too_extreme }

  departs = @units.origins.get(stratum) is some(origins) and @differ_in_a_constant(given, origins)
  NewCase { factors, departs, blind_spots: @blind_spots, majority: @majorities.get(stratum) }
}

// Whether an event time's hazard adds to the case's curve. It doesn't if the case is ordinary, and
// one of infinitely more risk ended. This fails if the data doesn't say.
pub fn NewCase.bears(self, hazard: Hazard, time: F64) -> Bool {
  if @departs { fail PredictionProblem.not_estimable(time) }
  if are_comparable(@factors, hazard.mean, @blind_spots) { return true }
  if @majority is some(majority) and majority.spares(@factors, time, @blind_spots) { return false }
  fail PredictionProblem.not_estimable(time)
}

// Whether the ratio of two cases' risks depends on no infinite or redundant effect.
fn are_comparable(a: [F64], b: [F64], blind_spots: [BlindSpot]) -> Bool {
  not blind_spots.any(spot => separates(spot, a, b))
}

fn separates(spot: BlindSpot, a: [F64], b: [F64]) -> Bool {
  margin = comparable_share * (1.0 + vectors.length(a) + vectors.length(b))
  not math.dot(a, spot.direction).is_near(math.dot(b, spot.direction), margin)
}

fn Estimability.differ_in_a_constant(self, a: [F64], b: [F64]) -> Bool {
  @units.constants.any(factor => not is_same_value(a[factor], b[factor]))
}

// Whether the cases differ in one flagged factor, and in nothing that could make up for it. Finite
// factors can only do that for a redundant one.
fn Estimability.hangs_on_one_flag(self, first: [F64], second: [F64]) -> Bool {
  claim every lone, fate in @fates {
    if differ_only_in(first, second, lone) { result == (fate != :finite) }
  }

  var finite = 0, infinite = 0, redundant = 0
  for factor, fate in @fates {
    invariant every lone, own in @fates {
      if differ_only_in(first, second, lone) {
        finite == Int(lone < factor and own is :finite)
          and infinite == Int(lone < factor and own is :infinite(_))
          and redundant == Int(lone < factor and own is :redundant)
      }
    }

    if first[factor] == second[factor] { continue }
    match fate {
      :finite => finite += 1
      :infinite(_) => infinite += 1
      :redundant => redundant += 1
    }
  }

  infinite + redundant == 1 and (infinite == 1 or finite == 0)
}

pub spec fn differ_only_in(first: [F64], second: [F64], factor: Int) -> Bool {
  first.size == second.size
    and every i in 0..first.size { (first[i] != second[i]) == (i == factor) }
}
