// The variance by cases of a curve's log cumulative hazard, at each of its steps.

import math
import ./baselines { EventTime }
import ./cases { Cases, WhitenedShares }
import ./draws { Ties }
import ./ledgers { Ledger, PullSums, Stretch }
import ./risk_sets { Window }
import ./rosters { Roster }

// One step of a curve's cumulative hazard.
pub data Rise {
  at: EventTime,
  log_added: F64,
  log_total: F64,
  variance: F64,        // Of `log_total`, if events are independent.
  gradient: List<F64>,  // How that moves with the coefficients, whitened by their information.
}

pub type CurvePulls {
  rosters: List<Roster>,
  coefficients: List<F64>,
  ties: Ties,
  whitened: Frozen<WhitenedShares>,
  // The sums at each event time of each cohort, for a curve that has taken all of its steps so far
  // with the same factors. Those multiply each step alike, so they don't change the sums.
  whole_curves: List<List<PullSums>> = [],
}

// `log_hazards` has the baseline's at each event time of each cohort.
pub fn CurvePulls.of(
  named: Cases,
  coefficients: [F64],
  ties: Ties,
  log_hazards: [List<F64>],
) -> CurvePulls {
  var pulls = CurvePulls { rosters: named.rosters, coefficients, ties, whitened: named.whitened }
  var ledger = pulls.new_ledger()
  for cohort, own in log_hazards {
    sums = ledger.follow(pulls.stretch(cohort, risk_sets.all_times, own))
    pulls.whole_curves.push(sums)
    ledger.clear(pulls.rosters[cohort])
  }

  pulls
}

// The sum of the cases' squared pulls at each step, through both baseline and coefficients.
pub fn CurvePulls.variances(self, rises: [Rise], is_one_period: Bool) -> List<F64> {
  first = rises.first() else return []
  is_whole = is_one_period
    and every i, rise in rises { rise.at.cohort == first.at.cohort and rise.at.earlier == i }
  if is_whole { return @combine(rises, @whole_curves[first.at.cohort]) }
  @combine(rises, @follow(rises))
}

fn CurvePulls.combine(self, rises: [Rise], sums: [PullSums]) -> List<F64> {
  List.filled_by(rises.size, i => {
    gradient = rises[i].gradient
    sums[i].squares
      + 2.0 * math.dot(sums[i].products, gradient)
      + @whitened.variance_along(gradient)
  })
}

// Steps that follow each other in one cohort share a walk, whichever periods they're in.
fn CurvePulls.follow(self, rises: [Rise]) -> List<PullSums> {
  var sums = List<PullSums>(), ledger = @new_ledger()
  steps = List<Size>.filled_by(rises.size, i => i)
  for run in steps.chunks_by(i => (rises[i].at.cohort, rises[i].at.earlier - i)) {
    (first, last) = (rises[run[0]].at, rises[run[run.size - 1]].at)
    window = Window { first: first.time, last: last.time }
    log_hazards = run.map(i => rises[i].log_added)
    sums.append(ledger.follow(@stretch(first.cohort, window, log_hazards)))
  }

  sums
}

fn CurvePulls.new_ledger(self) -> Ledger { Ledger.new(@whitened.rows.count, @whitened.rows.width) }

fn CurvePulls.stretch(self, cohort: Size, window: Window, log_hazards: [F64]) -> Stretch {
  Stretch {
    roster: @rosters[cohort],
    window,
    log_hazards,
    coefficients: @coefficients,
    on_coefficients: @whitened.rows,
    ties: @ties,
  }
}
