// Divides the events into stages. Each coefficient may follow a new line in each, so together they
// can follow a drift of any shape.

import math
import ./cohorts { Cohort }
import ./likelihood { Likelihood, Ties }
import ./lines { Tally }
import ./matrices { Cholesky, Symmetric }
import ./newton { Point }
import ./risk_sets { Window }
import ./statistics { ChiSquareTest }
import ./timelines { Timeline, are_in_order, divides }
import ./vectors

// `sloped` is the likelihood of the window's events at these coefficients, with slopes added.
pub data Stage { window: Window, coefficients: List<F64>, sloped: Likelihood }

// The data that a model was fitted to.
pub data History { cohorts: [Cohort], timeline: read Timeline, ties: Ties }

// The other factors' lines use up about two events each in every stage, if risk sets are small.
const least_events_per_factor = 30

// More stages follow a sudden change better, but refitting each takes about half a pass over the
// spans.
const max_stages = 16

// A stage is refitted until the gain that's left has at least this p-value. So steady effects cost
// nothing, and one that's infinite within a stage isn't chased. At 0.01, the noise of a factor with
// a long tail is often fitted too, which makes it seem to drift.
const noise_p_value = 1e-4

// Information that's added to each factor's for a step, so that one with few events hardly moves.
const damping = 10.0

// A refit usually takes one try. One that's cut short still fits its stage no worse than the peak.
const max_tries = 20

pub fn History.stages(self, peak: Point) -> List<Stage> {
  claim divides(result.map(stage => stage.window), @timeline.times)

  windows = @timeline.divide(stage_count(@timeline.event_count(), peak.information.columns.size))
  parts =
    @tally(risk_sets.all_times, peak.coefficients, windows.size, time => find_window(windows, time))

  List.filled_by(windows.size, i => Stage {
    window: windows[i],
    coefficients: peak.coefficients,
    sloped: parts[i],
  })
}

// A refit picks a stage's events by its window, so the first tally has to pick the same ones.
fn find_window(windows: [Window], time: F64) -> Size {
  claim if are_in_order(windows) {
    every i, window in windows {
      if window.holds(time) { result == i }
    }
  }

  windows.partition_point(window => window.last < time)
}

fn stage_count(event_count: Size, factor_count: Size) -> Size {
  if factor_count < 2 { return 1 }  // There's no other factor's drift to follow.
  (event_count / (least_events_per_factor * factor_count)).clamp(1, max_stages)
}

// Moves the coefficients toward those that suit this stage. Far from those, the wrong cases get the
// weight in each risk set, and that looks like a change in every related factor's effect.
pub fn History.refit(self, take start: Stage, free: [Size]) -> Stage {
  claim identical(result.window, (old start).window)

  var stage = start, share = 1.0
  for _ in 0..max_tries {
    count = stage.coefficients.size
    damped = Symmetric.filled_by(count, (row, column) => {
      stage.sloped.information.at(row, column) + if row == column { damping } else { 0.0 }
    })

    score = stage.sloped.score[..count]
    step = Cholesky.of(damped, free).solve(score)
    if ChiSquareTest.of(math.dot(step, score), free.size).p_value >= noise_p_value { break }

    var coefficients = stage.coefficients
    vectors.add_scaled(edit coefficients, step, share)
    sloped = @tally(stage.window, coefficients, 1, _ => 0)[0]
    if sloped.log_value > stage.sloped.log_value {
      stage = Stage { window: stage.window, coefficients, sloped }
      share = 1.0
    } else {
      share /= 2.0
    }
  }

  stage
}

// Follows the likelihood's curvature back to the peak, so that all stages measure from one point.
pub fn Stage.extended_to(self, peak: Point) -> Likelihood {
  var sloped = @sloped
  for factor, moved in vectors.difference(@coefficients, peak.coefficients) {
    vectors.add_scaled(edit sloped.score, @sloped.information.row(factor), moved)
  }

  sloped
}

// Sorts a window's event times into groups, and returns each group's likelihood with slopes.
pub fn History.tally(
  self,
  window: Window,
  coefficients: [F64],
  group_count: Size,
  group_of: fn(F64) -> Size,
) -> List<Likelihood> {
  var groups = List.filled(group_count, Tally.empty(coefficients.size))
  for cohort in @cohorts {
    likelihood.each_comparison_within(window, cohort, coefficients, @ties, comparison => {
      position = @timeline.position(comparison.time)
      groups[group_of(comparison.time)].add(comparison.likelihood, position)
    })
  }

  groups.map(group => group.with_slopes())
}
