// Intervals and p-values.

import math
import ./matrices { Cholesky, Rows }
import ./vectors

pub data Interval { low: F64, high: F64 }

pub data ChiSquareTest { statistic: F64, degrees_of_freedom: Size, p_value: F64 }

pub fn ChiSquareTest.of(statistic: F64, degrees_of_freedom: Size) -> ChiSquareTest {
  p_value = chi_square_tail(statistic, degrees_of_freedom)
  ChiSquareTest { statistic, degrees_of_freedom, p_value }
}

// The cases' shares may all be 0 in some direction, as when there's one case. Adding this much
// variance keeps their rounding from being divided by itself, which would look like evidence.
const least_variance = 1e-12

// Gives the test the robust score statistic, if that's smaller. Each row is a case's share of a
// score that has been whitened, so that its parts have a variance of 1 if events are independent.
pub fn more_cautious(by_events: ChiSquareTest, shares: Rows) -> ChiSquareTest {
  claim not (result.statistic > by_events.statistic)
    and result.degrees_of_freedom == by_events.degrees_of_freedom

  var score = vectors.zeros(shares.width)
  for case in 0..shares.count { vectors.add_scaled(edit score, shares.row(case), 1.0) }

  whitened = Cholesky.of_squares(shares, least_variance).whiten(score)
  ChiSquareTest.of(
    min(by_events.statistic, math.dot(whitened, whitened)),
    by_events.degrees_of_freedom,
  )
}

// How likely an estimate this far from 0 is, on either side, if the truth is 0.
pub fn wald_p_value(estimate: F64, standard_error: F64) -> F64 {
  if estimate == 0.0 { return 1.0 }  // Its standard error may be 0 too.
  chi_square_tail((estimate / standard_error).powi(2), 1)
}

// Each two degrees of freedom add one term to the tail, so there's no series to cut short.
fn chi_square_tail(statistic: F64, degrees: Size) -> F64 {
  if degrees == 0 or statistic <= 0.0 { return 1.0 }

  half = statistic / 2.0
  var tail = if degrees % 2 == 1 { half.sqrt().erfc() } else { 0.0 }
  for done in degrees % 2..degrees by 2 {
    power = F64(done) / 2.0
    tail += (power * half.ln() - half - (power + 1.0).ln_gamma()).exp()
  }

  min(tail, 1.0)  // The rounded terms can add up to a little more.
}

// How many standard errors an interval reaches to each side, to have this confidence.
pub fn normal_reach(confidence: F64) -> F64 {
  require 0.0 < confidence < 1.0

  // The tail beyond 9 is smaller than the gap between 1 and the float before it.
  var low = 0.0, high = 9.0
  for _ in 0..64 {
    middle = (low + high) / 2.0
    if (middle / 2.0.sqrt()).erfc() > 1.0 - confidence { low = middle } else { high = middle }
  }

  high
}

// The logarithm of exp(a) + exp(b), even if those would overflow.
pub fn log_sum(a: F64, b: F64) -> F64 {
  if a == -F64.infinity() { return b }
  max(a, b) + (-(a - b).abs()).exp().log1p()
}
