// Divides the likelihood's score among the cases.
//
// A span that ends is credited with how far its factors are from those expected. And at each event
// time, every span at risk is charged the same, times its chance of being the one that ended.

import math
import ./averages { Average }
import ./draws { Burden, Draws }
import ./likelihood { Ties }
import ./risk_sets { Events, RiskSets }
import ./rosters { Roster }
import ./vectors

// Calls `credit` with a case's number and a part of its share, until the whole score is given out.
pub fn divide(rosters: [Roster], coefficients: [F64], ties: Ties, credit: fn(Size, [F64])) {
  for roster in rosters {
    pass = Pass { roster, coefficients, ties }
    _ = pass.walk(roster.risk_sets, Average.empty(coefficients.size), credit)
  }
}

data Pass { roster: read Roster, coefficients: [F64], ties: Ties }

// Risks are summed on the way down the tree, and hazards on the way back up, so nothing has to be
// subtracted. Returns the factors that were expected at the node's times, weighted by their
// hazards.
fn Pass.walk(self, node: RiskSets, take survivors: Average, credit: fn(Size, [F64])) -> Average {
  log_risks = @add_to(edit survivors, node.survivors)
  exposure = match node.below {
    :leaf(events) => @compare(events, survivors, credit)
    :halves(early, late) => {
      var both = @walk(early, copy survivors, credit)
      both.merge(@walk(late, survivors, credit))
      both
    }
  }

  @charge(node.survivors, log_risks, exposure, credit)
  exposure
}

// Returns the spans' log risks.
fn Pass.add_to(self, edit average: Average, ids: [Size]) -> List<F64> {
  ids.map(id => {
    log_risk = math.dot(@roster.factors.row(id), @coefficients)
    average.add(@roster.factors.row(id), log_risk)
    log_risk
  })
}

// Settles with the spans that end at one time, and returns the exposure of those that survive it.
fn Pass.compare(self, events: Events, survivors: Average, credit: fn(Size, [F64])) -> Average {
  var ended = Average.empty(@coefficients.size)
  log_risks = @add_to(edit ended, events.ended)
  tied = Draws.of(survivors.log_weight(), ended.log_weight(), events.ended.size, @ties)

  survivors_share = tied.survivors_risk * tied.on_survivor.hazard / F64(events.ended.size)
  expected = vectors.blend(ended.mean, survivors.mean, survivors_share)
  for id in events.ended {
    credit(@roster.cases[id], vectors.difference(@roster.factors.row(id), expected))
  }

  @charge(events.ended, log_risks, exposure_of(tied, tied.on_ended, ended, survivors), credit)
  exposure_of(tied, tied.on_survivor, ended, survivors)
}

fn exposure_of(tied: Draws, burden: Burden, ended: Average, survivors: Average) -> Average {
  survivors_share = tied.survivors_risk * burden.squares / burden.hazard
  expected = vectors.blend(ended.mean, survivors.mean, survivors_share)
  Average.of(expected, burden.hazard.ln() - tied.log_unit)
}

fn Pass.charge(self, ids: [Size], log_risks: [F64], exposure: Average, credit: fn(Size, [F64])) {
  if ids.is_empty() { return }

  log_hazard = exposure.log_weight()
  var part = vectors.zeros(@coefficients.size)
  for at, id in ids {
    expected_events = (log_risks[at] + log_hazard).exp()
    for i, value in @roster.factors.row(id) {
      part[i] = expected_events * (exposure.mean[i] - value)
    }

    credit(@roster.cases[id], part)
  }
}
