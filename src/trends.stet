// Tests whether each effect holds steady over time.
//
// This is Grambsch and Therneau's test, in its exact form: a score test for letting a coefficient
// follow a straight line over time. It needs no second fit.

import ./cohorts { Cohort }
import ./likelihood { Likelihood, Ties }
import ./matrices { Cholesky, Symmetric }
import ./newton { Point }
import ./statistics { ChiSquareTest }
import ./timelines { Timeline }

pub data Trend {
  drift: Drift,
  // A rough estimate of how much the coefficient changes from the first event to the last.
  change: F64,
  chi_square: F64,
  p_value: F64,
}

pub type Drift =
  // No change is significant.
  | steady
  // The multiplier moves toward 1, whether it's above or below.
  | fades
  // The multiplier moves away from 1.
  | grows
  // The multiplier crosses 1, so the factor helps at some times and harms at others.
  | reverses

// The fitted model, with a slope of 0 added for each factor. The slopes' columns follow the
// factors'.
pub type Slopes {
  peak: read Point,
  cohorts: [Cohort],
  timeline: read Timeline,
  ties: Ties,
  score: List<F64>,
  information: Symmetric,
}

pub fn Slopes.at(peak: Point, cohorts: [Cohort], timeline: Timeline, ties: Ties) -> Slopes {
  count = peak.coefficients.size
  var by_time = Likelihood.zero(count), by_time_squared = Symmetric.zero(count)
  for cohort in cohorts {
    likelihood.each_comparison(cohort, peak.coefficients, ties, comparison => {
      position = timeline.position(comparison.time)
      by_time.add_scaled(comparison.likelihood, position)
      by_time_squared.add_scaled(comparison.likelihood.information, position * position)
    })
  }

  score = peak.likelihood.score + by_time.score
  information = Symmetric.filled_by(2 * count, (row, column) => {
    if row < count { return peak.likelihood.information.at(row, column) }
    if column < count { return by_time.information.at(row - count, column) }
    by_time_squared.at(row - count, column - count)
  })

  Slopes { peak, cohorts, timeline, ties, score, information }
}

// Returns none if the data can't show a change, as when the factor varies at only one event time.
// `scale` is what the factor was divided by for the fit.
pub fn Slopes.trend(self, factor: Size, scale: F64, significance: F64) -> Trend? {
  claim if result is some(trend) { (trend.drift != :steady) == (trend.p_value < significance) }

  freed = @freeing([factor])
  found = try @score_test(freed)
  step = freed.solve(@score)
  line = Line {
    first: @peak.coefficients[factor] + step[factor],
    change: step[@slope_column(factor)],
  }

  drift = if found.p_value < significance {
    @direction(factor, line, significance)
  } else {
    :steady
  }

  Trend { drift, change: line.change / scale, chi_square: found.statistic, p_value: found.p_value }
}

// Tests whether any of these factors' effects changes.
pub fn Slopes.joint_test(self, factors: [Size]) -> ChiSquareTest? { @score_test(@freeing(factors)) }

fn Slopes.slope_column(self, factor: Size) -> Size { @peak.coefficients.size + factor }

fn Slopes.freeing(self, factors: [Size]) -> Cholesky {
  @peak.information.extended(@information, factors.map(factor => @slope_column(factor)))
}

fn Slopes.score_test(self, freed: Cholesky) -> ChiSquareTest? {
  whitened = freed.whiten(@score)
  of_slopes = whitened[@peak.information.columns.size..]
  if of_slopes.is_empty() { return none }
  ChiSquareTest.of(of_slopes.sum(part => part * part), of_slopes.size)
}

// A coefficient's course along the timeline.
data Line { first: F64, change: F64 }

fn Slopes.direction(self, factor: Size, line: Line, significance: F64) -> Drift {
  claim result != :steady

  crossing = -line.first / line.change
  if 0.0 < crossing < 1.0 and @is_reversed_at(factor, crossing, significance) { return :reverses }
  if line.change * @peak.coefficients[factor] < 0.0 { :fades } else { :grows }
}

// A fitted line also crosses 0 for an effect that just dies out. So each side of the crossing has
// to show an effect of its own, by a score test against none.
fn Slopes.is_reversed_at(self, factor: Size, crossing: F64, significance: F64) -> Bool {
  var coefficients = copy @peak.coefficients
  coefficients[factor] = 0.0

  var sides = List.filled(2, Likelihood.zero(coefficients.size))
  for cohort in @cohorts {
    likelihood.each_comparison(cohort, coefficients, @ties, comparison => {
      is_late = @timeline.position(comparison.time) > crossing
      sides[Int(is_late)].add_scaled(comparison.likelihood, 1.0)
    })
  }

  clear_effects = sides.filter_map(side => {
    information = Cholesky.of(side.information, @peak.information.columns)
    if not information.columns.has(factor) { return none }

    effect = information.solve(side.score)[factor]
    without_effect = Point { coefficients: copy coefficients, likelihood: side, information }
    error = without_effect.standard_error(factor)
    if statistics.wald_p_value(effect, error) < significance { some(effect) } else { none }
  })

  clear_effects is [early, late] and early * late < 0.0
}
