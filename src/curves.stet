// A predicted survival curve, and the periods that it's asked for.

import ./statistics { Interval }

// A stretch of a new case's future, over which its factors stay the same.
pub data Period { start: F64 = 0.0, stop: F64, factors: List<F64>, stratum: Text = "" }

// The chance that a case hasn't had its event yet. There's no interval until the first event time.
pub data Survival { probability: F64, interval: Interval? }

// The survival from this event time until the next.
pub data Step { time: F64, survival: Survival }

// The survival of a case that's still going at `start`. The steps are in order of time.
pub data Curve { start: F64, stop: F64, steps: List<Step> }

// Returns none outside the times that the curve covers.
pub fn Curve.at(self, time: F64) -> Survival? {
  claim (result is not none) == (@start <= time <= @stop)

  if not (@start <= time <= @stop) { return none }

  passed = @steps.partition_point(step => step.time <= time)
  @steps[..passed].last()?.survival else Survival { probability: 1.0, interval: none }
}

// The first time at which survival is a half or less, if it falls that far.
pub fn Curve.median(self) -> F64? {
  @steps.first_where(step => step.survival.probability <= 0.5)?.time
}
