// Finds the coefficients at which the likelihood peaks, by Newton's method.

import math
import ./cohorts { Cohort }
import ./draws { Ties }
import ./likelihood { Likelihood }
import ./matrices { Cholesky }
import ./problems { FitProblem }
import ./vectors

// Some coefficients, the likelihood there, and the factored information of the free ones.
pub data Point { coefficients: List<F64>, likelihood: Likelihood, information: Cholesky }

pub fn Point.standard_error(self, factor: Size) -> F64 {
  vectors.length(@information.whiten(vectors.axis(@coefficients.size, factor)))
}

// The last step is shorter than this many standard errors, and leaves about its square to go.
const last_step_length = 1e-5

// About what a step of that length gains. Rounding can cut every step this short far from the peak.
const least_gain = last_step_length * last_step_length

// The most that the information may change over the last step, as a share of itself.
const settled_share = 1e-3

// A fall in the log likelihood of less than this share is put down to rounding.
const harmless_fall_share = 1e-13

// A step that has been halved once for each bit of a float no longer moves anything.
const max_halvings = 53

// Only the coefficients in `free` move from 0.
pub fn climb(
  cohorts: [Cohort],
  factor_count: Size,
  free: [Size],
  ties: Ties,
  max_steps: Size,
) -> Point {
  var point = point_at(cohorts, vectors.zeros(factor_count), free, ties)
  if free.first_where(column => not point.information.columns.has(column)) is some(column) {
    fail FitProblem.nearly_redundant(column)
  }

  var has_stalled = false
  for _ in 0..max_steps {
    next =
      step_from(point, cohorts, ties) else fail FitProblem.nearly_infinite(point.flattest_factor())
    if has_settled(point, next) { return next }

    gain = next.likelihood.log_value - point.likelihood.log_value
    has_stalled = next.has_short_step() or gain < least_gain
    point = next
  }

  if has_stalled { fail FitProblem.nearly_infinite(point.flattest_factor()) }
  fail FitProblem.out_of_steps(max_steps)
}

fn Point.flattest_factor(self) -> Size {
  flattest = @information.columns.max_by(factor => @standard_error(factor))
  flattest else panic("a climb with nothing free can't be stuck")
}

fn point_at(cohorts: [Cohort], take coefficients: List<F64>, free: [Size], ties: Ties) -> Point {
  found = likelihood.evaluate(cohorts, coefficients, ties)
  information = Cholesky.of(found.information, free)
  Point { coefficients, likelihood: found, information }
}

fn step_from(point: Point, cohorts: [Cohort], ties: Ties) -> Point? {
  free = point.information.columns
  step = point.information.solve(point.likelihood.score)

  // A rare, strong factor can ask for a huge step, which lands where the likelihood is too flat to
  // show the way back. So the coefficients may only about double.
  var share = min(1.0, (2.0 + vectors.length(point.coefficients)) / vectors.length(step))
  for _ in 0..max_halvings {
    var coefficients = point.coefficients
    vectors.add_scaled(edit coefficients, step, share)
    next = point_at(cohorts, coefficients, free, ties)
    if next.information.columns == free and is_uphill(point.likelihood, next.likelihood, step) {
      return next
    }

    share /= 2.0
  }

  none
}

// The log likelihood is concave, so if it's still rising at the end of a step, it rose all the way.
fn is_uphill(from: Likelihood, to: Likelihood, step: [F64]) -> Bool {
  to.log_value >= from.log_value - harmless_fall_share * from.log_value.abs()
    or math.dot(to.score, step) >= 0.0
}

fn Point.has_short_step(self) -> Bool {
  vectors.length(@information.whiten(@likelihood.score)) <= last_step_length
}

// A short step isn't enough. While an outlier dominates the information, steps are short although
// the peak is far off, and each one changes the information severalfold.
fn has_settled(point: Point, next: Point) -> Bool {
  point.has_short_step() and point.information.columns.all(column => {
    before = point.likelihood.information.at(column, column)
    next.likelihood.information.at(column, column).is_near(before, settled_share * before)
  })
}
