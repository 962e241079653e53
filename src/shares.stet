// Divides the likelihood's score among the cases.
//
// A span that ends is credited with how far its factors are from those expected. And at each event
// time, every span at risk is charged the same, times its chance of being the one that ended.

import math
import ./averages { Average }
import ./draws { Burden, Draws, Ties }
import ./risk_sets { Events, RiskSets, Window }
import ./rosters { Roster }
import ./timelines { Timeline }
import ./vectors

// Calls `credit` with a case's number and a part of its share, until it has given out the whole
// score of the window's events. As in lines.stet, the factors' columns are followed by their
// slopes'.
pub fn divide(
  rosters: [Roster],
  window: Window,
  coefficients: [F64],
  timeline: Timeline,
  ties: Ties,
  credit: fn(Size, [F64]),
) {
  for roster in rosters {
    pass = Pass { roster, window, coefficients, timeline, ties }
    _ = pass.walk(roster.risk_sets, Average.empty(coefficients.size), credit)
  }
}

data Pass {
  roster: read Roster,
  window: Window,
  coefficients: [F64],
  timeline: read Timeline,
  ties: Ties,
}

// The factors that were expected at some event times. In `plain` they're weighted by those times'
// hazards, and in `by_time` by their positions too.
data Exposure { plain: Average, by_time: Average }

// Risks are summed on the way down the tree, and hazards on the way back up, so nothing has to be
// subtracted. Returns none if the window has none of the node's times.
fn Pass.walk(self, node: RiskSets, above: Average, credit: fn(Size, [F64])) -> Exposure? {
  if node.is_outside(@window) { return none }

  var survivors = copy above
  log_risks = @add_to(edit survivors, node.survivors)
  exposure = match node.below {
    :leaf(events) => @settle(events, survivors, credit)
    :halves(early, late) =>
      try merged(@walk(early, survivors, credit), @walk(late, survivors, credit))
  }

  @charge(node.survivors, log_risks, exposure, credit)
  exposure
}

fn merged(take early: Exposure?, take late: Exposure?) -> Exposure? {
  var both = early else return late
  if late is some(added) {
    both.plain.merge(added.plain)
    both.by_time.merge(added.by_time)
  }

  both
}

// Returns the spans' log risks.
fn Pass.add_to(self, edit average: Average, ids: [Size]) -> List<F64> {
  ids.map(id => {
    log_risk = math.dot(@roster.factors.row(id), @coefficients)
    average.add(@roster.factors.row(id), log_risk)
    log_risk
  })
}

// Settles with the spans that end at one time, and returns the exposure of those that survive it.
fn Pass.settle(self, events: Events, survivors: Average, credit: fn(Size, [F64])) -> Exposure {
  var ended = Average.empty(@coefficients.size)
  log_risks = @add_to(edit ended, events.ended)
  tied = Draws.of_logs(survivors.log_weight(), ended.log_weight(), events.ended.size, @ties)
  (on_survivor, on_ended) = tied.burdens()
  position = @timeline.position(events.time)

  survivors_share = tied.survivors_risk * on_survivor.hazard / F64(events.ended.size)
  expected = vectors.blend(ended.mean, survivors.mean, survivors_share)
  for id in events.ended {
    gap = vectors.difference(@roster.factors.row(id), expected)
    credit(@roster.cases[id], gap + vectors.scaled(gap, position))
  }

  of_ended = Exposure.of(tied, on_ended, ended, survivors, position)
  @charge(events.ended, log_risks, of_ended, credit)
  Exposure.of(tied, on_survivor, ended, survivors, position)
}

fn Exposure.of(
  tied: Draws,
  burden: Burden,
  ended: Average,
  survivors: Average,
  position: F64,
) -> Exposure {
  survivors_share = tied.survivors_risk * burden.squares / burden.hazard
  expected = vectors.blend(ended.mean, survivors.mean, survivors_share)
  log_hazard = burden.hazard.ln() - tied.log_unit
  Exposure {
    plain: Average.of(expected, log_hazard),
    by_time: Average.of(expected, log_hazard + position.ln()),
  }
}

fn Pass.charge(self, ids: [Size], log_risks: [F64], exposure: Exposure, credit: fn(Size, [F64])) {
  if ids.is_empty() { return }

  log_hazard = exposure.plain.log_weight()
  mean_position = (exposure.by_time.log_weight() - log_hazard).exp()
  count = @coefficients.size
  var part = vectors.zeros(2 * count)
  for at, id in ids {
    expected_events = (log_risks[at] + log_hazard).exp()
    for i, value in @roster.factors.row(id) {
      part[i] = expected_events * (exposure.plain.mean[i] - value)
      part[count + i] = expected_events * mean_position * (exposure.by_time.mean[i] - value)
    }

    credit(@roster.cases[id], part)
  }
}
