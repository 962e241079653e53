// A short, rough climb by Newton's method, for the test of steadiness. Unlike the fit's own climb
// in newton.stet, it never fails, and may stop well short of the peak.

import math
import ./likelihood { Likelihood }
import ./matrices { Cholesky }
import ./vectors

// A climb usually takes a try or two. One that's cut short still fits no worse than it began.
const max_tries = 20

// Its caller keeps the coefficients, and tries each step that it's given.
pub type Climb { here: Likelihood, factors: [Size], slack: F64, share: F64, tries: Size }

// Moves these factors' coefficients until they're within `slack` standard errors of their best.
pub fn Climb.from(take start: Likelihood, factors: [Size], slack: F64) -> Climb {
  Climb { here: start, factors, slack, share: 1.0, tries: 0 }
}

// Returns what to add to the coefficients, or none once the climb is over. Nothing here may go by
// the size of a coefficient, since a factor's scale says little about how it varies in risk sets.
pub fn Climb.next_step(edit self) -> List<F64>? {
  if @tries == max_tries { return none }

  @tries += 1
  step = Cholesky.of(@here.information, @factors).solve(@here.score)
  if math.dot(step, @here.score) < @slack * @slack { return none }
  vectors.scaled(step, @share)
}

// Takes the step if the likelihood is higher at its end. Otherwise the next is half as long.
pub fn Climb.accepts(edit self, take there: Likelihood) -> Bool {
  is_higher = there.log_value > @here.log_value
  if is_higher {
    @here = there
    @share = 1.0
  } else {
    @share /= 2.0
  }

  is_higher
}
