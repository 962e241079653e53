// Tests whether each effect holds steady over time.
//
// This is Grambsch and Therneau's test, in its exact form: a score test for letting a coefficient
// follow a straight line over time. But where theirs holds the other effects steady, here they may
// change too. Otherwise a factor would be blamed for the drift of any that it's related to.

import ./histories { History, Piece }
import ./likelihood { Likelihood }
import ./lines { Evidence }
import ./matrices { Cholesky, Rows }
import ./newton { Point }
import ./pools { Track }
import ./refits
import ./sides { Side }
import ./stages { Stage }
import ./statistics { ChiSquareTest }
import ./trend_shares

pub data Trend {
  drift: Drift,
  // A rough estimate of how much the coefficient changes from a stratum's first event to its last.
  change: F64,
  chi_square: F64,
  // It's twice the chi-square's if the effect harms in some strata and helps in others, since the
  // trend is then that of the clearer side.
  p_value: F64,
}

pub type Drift =
  // No change is significant.
  | steady
  // The multiplier moves toward 1, whether it's above or below.
  | fades
  // The multiplier moves away from 1.
  | grows
  // The multiplier crosses 1, so the factor helps at some times and harms at others.
  | reverses

// The fitted model, with a slope of 0 added for each factor.
pub type Slopes {
  peak: read Point,
  history: History,
  stages: List<Stage>,
  whole: Likelihood,  // Of all the stages, before they were refitted.
  // For each free factor whose change the data could show. Infinite ones count, since the gap
  // between two can drift.
  held: Map<Size, Held>,
}
  // The stages hold each event time of each pool exactly once.
  claim stages.divide_pools(@stages, @history.pools)

// `score` is the slope's, at a variance of 1.
data Held { side: Side, score: F64 }

// A factor's coefficient is only refitted in each stage if some sign of a change has a p-value
// below this. Refitting a steady one does no harm, but takes time.
const suspicious_p_value = 0.01

pub fn Slopes.at(peak: Point, take history: History) -> Slopes {
  free = peak.information.columns
  at_peak = stages.divide(history, free.size)
  whole = stages.total(at_peak)
  suspects = free.filter(factor => may_change(factor, peak, at_peak, whole))
  refitted = at_peak.map(stage => refits.refit(history, stage, suspects))
  by_stage = refitted.map(stage => Evidence.of_each(stage.sloped, free))

  var held = Map<Size, Held>(), others = List<(Size, List<Evidence>)>()
  for i, factor in free {
    if suspects.has(factor) {
      steady = refits.hold(history, refitted, factor)
      parts = steady.map(stage => Evidence.of(stage.sloped, factor, free))
      add_held(edit held, history, steady, [(factor, parts)])
    } else {
      others.push((factor, by_stage.map(each => each[i])))
    }
  }

  add_held(edit held, history, refitted, others)
  Slopes { peak, history, stages: refitted, whole, held }
}

// These factors' evidence comes from the same stages, so they share one pass over any named cases.
fn add_held(
  edit held: Map<Size, Held>,
  history: History,
  steady: [Stage],
  found: [(Size, List<Evidence>)],
) {
  shown =
    found.filter_map(((factor, parts)) => some((factor, try sides.clearest(steady, factor, parts))))
  scores = trend_shares.cautious_scores(history, steady, shown.map(((_, side)) => side.slope))
  for i, (factor, side) in shown { held[factor] = Held { side, score: scores[i] } }
}

// Whether the factor seems to have a slope, or to differ between stages. The others are taken to be
// steady, so that related factors can't hide each other's changes. Names play no part, so that
// they change no trend's score.
fn may_change(factor: Size, peak: Point, at_peak: [Stage], whole: Likelihood) -> Bool {
  misfits = at_peak.flat_map(stage => {
    Cholesky.of(stage.sloped.information, [factor]).whiten(stage.sloped.score)
  })

  between_stages = ChiSquareTest.of(misfits.sum(misfit => misfit * misfit), at_peak.size - 1)
  between_stages.p_value < suspicious_p_value
    or (test_slopes(peak, whole, [factor], none) is some(slope)
      and slope.p_value < suspicious_p_value)
}

// Returns none if the data can't show a change, as when the factor varies at only one event time,
// or another's change would look the same. `scale` is what the factor was divided by for the fit.
pub fn Slopes.trend(self, factor: Size, scale: F64, significance: F64) -> Trend? {
  claim if result is some(trend) { (trend.drift != :steady) == (trend.p_value < significance) }

  Held { side, score } = try @held.get(factor)
  Side { coefficient, evidence: own, .. } = side
  found = ChiSquareTest.of(score * score, 1)
  p_value = min(1.0, F64(side.tried) * found.p_value)
  step = Cholesky.of(own.information, [0, 1]).solve(own.score)
  line = Line { first: coefficient + step[0], change: step[1], average: coefficient }

  drift = if p_value < significance {
    @direction(factor, side.tracks, line, significance)
  } else {
    :steady
  }

  Trend { drift, change: line.change / scale, chi_square: found.statistic, p_value }
}

// Tests whether any gap that the data fixes changes. A free factor that's flagged as infinite
// stands for such a gap, as between two groups that are both infinitely worse than a third.
pub fn Slopes.joint_test(self) -> ChiSquareTest? {
  free = @peak.information.columns
  named = @history.cases else return test_slopes(@peak, @whole, free, none)

  // A lone pool has the peak's coefficients and timeline, so its shares are known already.
  if @history.pools.size == 1 { return test_slopes(@peak, @whole, free, named.at_peak) }
  test_slopes(@peak, @whole, free, trend_shares.in_pools(@history, named))
}

fn test_slopes(
  peak: Point,
  whole: Likelihood,
  factors: [Size],
  by_case: read Rows?,
) -> ChiSquareTest? {
  columns = factors.map(factor => lines.slope_column(whole, factor))
  steady = Cholesky.of(whole.information, peak.information.columns)
  first_slope = steady.columns.size
  information = steady.extended(whole.information, columns)
  whitened = information.whiten(whole.score)
  of_slopes = whitened[first_slope..]
  if of_slopes.is_empty() { return none }

  by_events = ChiSquareTest.of(of_slopes.sum(part => part * part), of_slopes.size)
  named = by_case else return by_events
  shares = named.map(of_slopes.size, share => information.whiten(share)[first_slope..])
  statistics.more_cautious(by_events, shares)
}

// A coefficient's course along the timeline.
data Line { first: F64, change: F64, average: F64 }

fn Slopes.direction(self, factor: Size, tracks: [Track], line: Line, significance: F64) -> Drift {
  claim result != :steady

  crossing = -line.first / line.change
  if 0.0 < crossing < 1.0 and @is_reversed_at(factor, tracks, crossing, significance) {
    return :reverses
  }

  if line.change * line.average < 0.0 { :fades } else { :grows }
}

// A fitted line also crosses 0 for an effect that just dies out. So the events before the crossing
// and those after it each have to show an effect of their own, by a score test against none.
fn Slopes.is_reversed_at(
  self,
  factor: Size,
  tracks: [Track],
  crossing: F64,
  significance: F64,
) -> Bool {
  counted = @stages.filter(stage => tracks.has(stage.track))
  clear_effects = [0, 1].filter_map(half => {
    halved = counted.map(stage => Stage.of(@history, stage.track, stage.pieces.map(piece => {
      var coefficients = copy piece.coefficients
      coefficients[factor] = 0.0
      window = @history.pools[piece.pool].timeline.before_and_after(piece.window, crossing)[half]
      Piece { pool: piece.pool, window, coefficients }
    })))

    parts = halved.map(stage => Evidence.of(stage.sloped, factor, @peak.information.columns))
    effect =
      trend_shares.cautious_scores(@history, halved, [try Evidence.total(parts).contrast([0])])[0]
    if statistics.wald_p_value(effect, 1.0) < significance { some(effect) } else { none }
  })

  clear_effects is [early, late] and early * late < 0.0
}
