// Divides the events into stages. Each coefficient may follow a new line in each, so together they
// can follow a drift of any shape.

import math
import ./cases { Cases }
import ./cohorts { Cohort }
import ./likelihood { Likelihood, Ties }
import ./lines { Contrast, Tally }
import ./matrices { Cholesky, Rows }
import ./newton { Point }
import ./risk_sets { Window }
import ./shares
import ./timelines { Timeline, are_in_order, divides }
import ./vectors

// `sloped` is the likelihood of the window's events at these coefficients, with slopes added.
pub data Stage { window: Window, coefficients: List<F64>, sloped: Likelihood }

// The data that a model was fitted to.
pub data History { cohorts: [Cohort], timeline: read Timeline, ties: Ties, cases: read Cases? }

// The other factors' lines use up about two events each in every stage, if risk sets are small.
const least_events_per_factor = 30

// More stages follow a sudden change better, but refitting each takes about half a pass over the
// spans.
const max_stages = 16

// A refit stops within this many standard errors of its best, so that an effect that's infinite
// within a stage isn't chased. It can't be much looser: while a long tail dominates the
// information, the best looks near although it's far off.
const refit_slack = 1.0

// The same for a coefficient that's held steady. At 1, a rare factor is doubted too often.
const hold_slack = 2.0

// A climb usually takes a try or two. One that's cut short still fits no worse than it began.
const max_tries = 20

pub fn History.stages(self, peak: Point) -> List<Stage> {
  claim divides(result.map(stage => stage.window), @timeline.times)

  windows = @timeline.divide(stage_count(@timeline.event_count(), peak.information.columns.size))
  parts =
    @tally(risk_sets.all_times, peak.coefficients, windows.size, time => find_window(windows, time))

  List.filled_by(windows.size, i => Stage {
    window: windows[i],
    coefficients: peak.coefficients,
    sloped: parts[i],
  })
}

// A refit picks a stage's events by its window, so the first tally has to pick the same ones.
fn find_window(windows: [Window], time: F64) -> Size {
  claim if are_in_order(windows) {
    every i, window in windows {
      if window.holds(time) { result == i }
    }
  }

  windows.partition_point(window => window.last < time)
}

fn stage_count(event_count: Size, factor_count: Size) -> Size {
  if factor_count < 2 { return 1 }  // There's no other factor's drift to follow.
  (event_count / (least_events_per_factor * factor_count)).clamp(1, max_stages)
}

// Moves these factors' coefficients to those that suit this stage. Far from those, the wrong cases
// get the weight in each risk set, and that looks like a change in every related factor's effect.
pub fn History.refit(self, take start: Stage, factors: [Size]) -> Stage {
  claim identical(result.window, (old start).window)

  @climb([start], factors, refit_slack)[0]
}

// Gives one factor the same coefficient in every stage, which starts from its value at the peak and
// moves to suit them all. The peak's may be far off, since it makes up for the others' drifts.
pub fn History.hold(self, stages: [Stage], factor: Size, peak: Point) -> List<Stage> {
  claim has_windows_of(result, stages)

  at_peak = stages.map(stage => {
    var coefficients = copy stage.coefficients
    coefficients[factor] = peak.coefficients[factor]
    @moved(stage, coefficients)
  })

  @climb(at_peak, [factor], hold_slack)
}

// Takes the same steps uphill in all of the stages. Nothing here may go by the size of a
// coefficient, since a factor's scale says little about how it varies within risk sets.
fn History.climb(self, take start: List<Stage>, factors: [Size], slack: F64) -> List<Stage> {
  claim has_windows_of(result, old start)

  var stages = start, share = 1.0
  for _ in 0..max_tries {
    here = total(stages)
    step = Cholesky.of(here.information, factors).solve(here.score)
    if math.dot(step, here.score) < slack * slack { break }

    next = stages.map(stage => {
      var coefficients = copy stage.coefficients
      vectors.add_scaled(edit coefficients, step[..stage.coefficients.size], share)
      @moved(stage, coefficients)
    })

    if total(next).log_value > here.log_value {
      stages = next
      share = 1.0
    } else {
      share /= 2.0
    }
  }

  stages
}

fn History.moved(self, stage: Stage, take coefficients: List<F64>) -> Stage {
  claim identical(result.window, stage.window)

  if coefficients == stage.coefficients { return stage }

  sloped = @tally(stage.window, coefficients, 1, _ => 0)[0]
  Stage { window: stage.window, coefficients, sloped }
}

pub fn total(stages: [Stage]) -> Likelihood {
  var sum = copy stages[0].sloped
  for stage in stages[1..] { sum.add_scaled(stage.sloped, 1.0) }
  sum
}

pub spec fn has_windows_of(after: [Stage], before: [Stage]) -> Bool {
  identical(after.map(stage => stage.window), before.map(stage => stage.window))
}

// Sorts a window's event times into groups, and returns each group's likelihood with slopes.
pub fn History.tally(
  self,
  window: Window,
  coefficients: [F64],
  group_count: Size,
  group_of: fn(F64) -> Size,
) -> List<Likelihood> {
  var groups = List.filled(group_count, Tally.empty(coefficients.size))
  for cohort in @cohorts {
    likelihood.each_comparison_within(window, cohort, coefficients, @ties, comparison => {
      position = @timeline.position(comparison.time)
      groups[group_of(comparison.time)].add(comparison.likelihood, position)
    })
  }

  groups.map(group => group.with_slopes())
}

// Returns the scores of some contrasts, whose weights are for these stages. With names, each is
// scaled down to a variance of 1 if the squares of the cases' shares of it add up to more.
pub fn History.cautious_scores(self, stages: [Stage], contrasts: [Contrast]) -> List<F64> {
  named = @cases else return contrasts.map(contrast => contrast.score)
  if contrasts.is_empty() { return [] }

  var by_case = Rows.zero(named.at_peak.count, contrasts.size)
  var weighted = vectors.zeros(contrasts.size)
  for at, stage in stages {
    shares.divide(
      named.rosters,
      stage.window,
      stage.coefficients,
      @timeline,
      @ties,
      (case, part) => {
        for i, contrast in contrasts { weighted[i] = math.dot(contrast.weights[at], part) }
        by_case.add(case, weighted)
      },
    )
  }

  List.filled_by(
    contrasts.size,
    i => contrasts[i].score / max(1.0, by_case.sum_of_squares(i)).sqrt(),
  )
}
