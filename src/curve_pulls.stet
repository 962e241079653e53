// The variance by cases of a curve's log cumulative hazard, at each of its steps.

import math
import ./cases { Cases }
import ./ledgers { Ledger, PullSums, Stretch }
import ./likelihood { Ties }
import ./matrices { Rows, Symmetric }
import ./newton { Point }
import ./risk_sets { Window }
import ./rosters { Roster }

// An event time of one of the limit's cohorts, which has `earlier` times before it.
pub data EventTime { time: F64, cohort: Size, earlier: Size }

// One step of a curve's cumulative hazard.
pub data Rise {
  at: EventTime,
  log_added: F64,
  log_total: F64,
  variance: F64,        // Of `log_total`, if events are independent.
  gradient: List<F64>,  // How that moves with the coefficients, whitened by their information.
}

pub type CurvePulls {
  rosters: List<Roster>,
  coefficients: List<F64>,
  ties: Ties,
  // Each case's share of the score, whitened too. Its dot product with a gradient is the case's
  // pull through the coefficients.
  on_coefficients: Rows,
  squares: Symmetric,  // Of those rows.
}

pub fn CurvePulls.of(named: Cases, peak: Point, ties: Ties) -> CurvePulls {
  on_coefficients =
    named.at_peak.map(peak.information.columns.size, share => peak.information.whiten(share))
  squares = on_coefficients.squares()
  CurvePulls {
    rosters: named.rosters,
    coefficients: peak.coefficients,
    ties,
    on_coefficients,
    squares,
  }
}

// The sum of the cases' squared pulls at each step, through both baseline and coefficients.
pub fn CurvePulls.variances(self, rises: [Rise]) -> List<F64> {
  var ledger = Ledger.new(@on_coefficients.count, @on_coefficients.width)
  sums = @follow(rises, edit ledger)
  List.filled_by(rises.size, i => {
    gradient = rises[i].gradient
    sums[i].squares + 2.0 * math.dot(sums[i].products, gradient) + @squares.quadratic_form(gradient)
  })
}

// Steps that follow each other in one cohort share a walk, whichever periods they're in.
fn CurvePulls.follow(self, rises: [Rise], edit ledger: Ledger) -> List<PullSums> {
  var sums = List<PullSums>()
  steps = List<Size>.filled_by(rises.size, i => i)
  for run in steps.chunks_by(i => (rises[i].at.cohort, rises[i].at.earlier - i)) {
    (first, last) = (rises[run[0]].at, rises[run[run.size - 1]].at)
    stretch = Stretch {
      roster: @rosters[first.cohort],
      window: Window { first: first.time, last: last.time },
      log_hazards: run.map(i => rises[i].log_added),
      coefficients: @coefficients,
      on_coefficients: @on_coefficients,
      ties: @ties,
    }

    sums.append(ledger.follow(stretch))
  }

  sums
}
