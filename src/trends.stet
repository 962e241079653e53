// Tests whether each effect holds steady over time.
//
// This is Grambsch and Therneau's test, in its exact form: a score test for letting a coefficient
// follow a straight line over time. But where theirs holds the other effects steady, here they may
// change too. Otherwise a factor would be blamed for the drift of any that it's related to.

import ./cases { Cases }
import ./likelihood { Likelihood }
import ./lines { Evidence }
import ./matrices { Cholesky }
import ./newton { Point }
import ./stages { History, Stage }
import ./statistics { ChiSquareTest }
import ./timelines

pub data Trend {
  drift: Drift,
  // A rough estimate of how much the coefficient changes from the first event to the last.
  change: F64,
  chi_square: F64,
  p_value: F64,
}

pub type Drift =
  // No change is significant.
  | steady
  // The multiplier moves toward 1, whether it's above or below.
  | fades
  // The multiplier moves away from 1.
  | grows
  // The multiplier crosses 1, so the factor helps at some times and harms at others.
  | reverses

// The fitted model, with a slope of 0 added for each factor.
pub type Slopes {
  peak: read Point,
  history: History,
  stages: List<Stage>,
  whole: Likelihood,  // Of all the stages, before they were refitted.
  // For each free factor whose change the data could show. Infinite ones count, since the gap
  // between two can drift.
  held: Map<Size, Held>,
}
  // The stages hold each event time exactly once.
  claim timelines.divides(@stages.map(stage => stage.window), @history.timeline.times)

// A factor's one steady coefficient, and the evidence there for giving it a slope. `score` is the
// slope's, at a variance of 1.
data Held { coefficient: F64, evidence: Evidence, score: F64 }

// A factor's coefficient is only refitted in each stage if some sign of a change has a p-value
// below this. Refitting a steady one does no harm, but takes time.
const suspicious_p_value = 0.01

pub fn Slopes.at(peak: Point, history: History) -> Slopes {
  free = peak.information.columns
  at_peak = history.stages(peak)
  whole = stages.total(at_peak)
  suspects = free.filter(factor => may_change(factor, peak, at_peak, whole))
  refitted = at_peak.map(stage => history.refit(stage, suspects))
  by_stage = refitted.map(stage => Evidence.of_each(stage.sloped, free))

  var held = Map<Size, Held>(), others = List<(Size, Evidence)>()
  for i, factor in free {
    if suspects.has(factor) {
      steady = history.hold(refitted, factor, peak)
      parts = steady.map(stage => Evidence.of(stage.sloped, factor, free))
      add_held(edit held, history, steady, [(factor, Evidence.total(parts))])
    } else {
      others.push((factor, Evidence.total(by_stage.map(each => each[i]))))
    }
  }

  add_held(edit held, history, refitted, others)
  Slopes { peak, history, stages: refitted, whole, held }
}

// These factors' evidence comes from the same stages, so they share one pass over any named cases.
fn add_held(
  edit held: Map<Size, Held>,
  history: History,
  steady: [Stage],
  found: [(Size, Evidence)],
) {
  shown = found.filter_map(
    ((factor, evidence)) => some((factor, evidence, try evidence.contrast([0, 1])))
  )
  scores = history.cautious_scores(steady, shown.map(((_, _, slope)) => slope))
  for i, (factor, evidence, _) in shown {
    held[factor] = Held { coefficient: steady[0].coefficients[factor], evidence, score: scores[i] }
  }
}

// Whether the factor seems to have a slope, or to differ between stages. The others are taken to be
// steady, so that related factors can't hide each other's changes. Names play no part, so that
// they change no trend's score.
fn may_change(factor: Size, peak: Point, at_peak: [Stage], whole: Likelihood) -> Bool {
  misfits = at_peak.flat_map(stage => {
    Cholesky.of(stage.sloped.information, [factor]).whiten(stage.sloped.score)
  })

  between_stages = ChiSquareTest.of(misfits.sum(misfit => misfit * misfit), at_peak.size - 1)
  between_stages.p_value < suspicious_p_value
    or (test_slopes(peak, whole, [factor], none) is some(slope)
      and slope.p_value < suspicious_p_value)
}

// Returns none if the data can't show a change, as when the factor varies at only one event time,
// or another's change would look the same. `scale` is what the factor was divided by for the fit.
pub fn Slopes.trend(self, factor: Size, scale: F64, significance: F64) -> Trend? {
  claim if result is some(trend) { (trend.drift != :steady) == (trend.p_value < significance) }

  Held { coefficient, evidence: own, score } = try @held.get(factor)
  found = ChiSquareTest.of(score * score, 1)
  step = Cholesky.of(own.information, [0, 1]).solve(own.score)
  line = Line { first: coefficient + step[0], change: step[1], average: coefficient }

  drift = if found.p_value < significance {
    @direction(factor, line, significance)
  } else {
    :steady
  }

  Trend { drift, change: line.change / scale, chi_square: found.statistic, p_value: found.p_value }
}

// Tests whether any gap that the data fixes changes. A free factor that's flagged as infinite
// stands for such a gap, as between two groups that are both infinitely worse than a third.
pub fn Slopes.joint_test(self) -> ChiSquareTest? {
  test_slopes(@peak, @whole, @peak.information.columns, @history.cases)
}

fn test_slopes(
  peak: Point,
  whole: Likelihood,
  factors: [Size],
  cases: read Cases?,
) -> ChiSquareTest? {
  columns = factors.map(factor => lines.slope_column(whole, factor))
  information = peak.information.extended(whole.information, columns)
  first_slope = peak.information.columns.size
  whitened = information.whiten(whole.score)
  of_slopes = whitened[first_slope..]
  if of_slopes.is_empty() { return none }

  by_events = ChiSquareTest.of(of_slopes.sum(part => part * part), of_slopes.size)
  named = cases else return by_events
  shares = named.at_peak.map(of_slopes.size, share => information.whiten(share)[first_slope..])
  statistics.more_cautious(by_events, shares)
}

// A coefficient's course along the timeline.
data Line { first: F64, change: F64, average: F64 }

fn Slopes.direction(self, factor: Size, line: Line, significance: F64) -> Drift {
  claim result != :steady

  crossing = -line.first / line.change
  if 0.0 < crossing < 1.0 and @is_reversed_at(factor, crossing, significance) { return :reverses }
  if line.change * line.average < 0.0 { :fades } else { :grows }
}

// A fitted line also crosses 0 for an effect that just dies out. So each side of the crossing has
// to show an effect of its own, by a score test against none.
fn Slopes.is_reversed_at(self, factor: Size, crossing: F64, significance: F64) -> Bool {
  var sides = List.filled(2, List<Stage>())
  for stage in @stages {
    var coefficients = copy stage.coefficients
    coefficients[factor] = 0.0
    windows = @history.timeline.sides(stage.window, crossing)
    parts = @history.tally(stage.window, coefficients, 2, time => Int(time > windows[0].last))
    for i, part in parts {
      sides[i].push(Stage { window: windows[i], coefficients, sloped: part })
    }
  }

  clear_effects = sides.filter_map(side => {
    parts = side.map(stage => Evidence.of(stage.sloped, factor, @peak.information.columns))
    effect = @history.cautious_scores(side, [try Evidence.total(parts).contrast([0])])[0]
    if statistics.wald_p_value(effect, 1.0) < significance { some(effect) } else { none }
  })

  clear_effects is [early, late] and early * late < 0.0
}
