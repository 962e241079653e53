// The named cases of a fit, and how each one sways it.

import ./likelihood { Ties }
import ./matrices { Rows }
import ./newton { Point }
import ./rosters { Register }
import ./runaways { Fate, Limit }
import ./shares
import ./spans { Span }
import ./units { Units }

pub data Case {
  name: Text,
  // For each factor, how fast its coefficient moves as this case's weight rises from 1, which is
  // also called its dfbeta. It's none if the effect is infinite or redundant.
  pulls: List<F64?>,
}

// `pulls` has a row for each name, in the fit's units.
pub type Cases { names: List<Text>, pulls: Rows }

// Returns none if the spans aren't named.
pub fn Cases.of(spans: [Span], units: Units, limit: Limit, peak: Point, ties: Ties) -> Cases? {
  if not spans[0].is_named() { return none }

  register = Register.of(spans)
  rosters = if limit.fates.any(fate => fate is :infinite(_)) {
    register.by_tier(limit.cohorts, units)
  } else {
    register.by_stratum(limit.cohorts, units)
  }

  var at_peak = Rows.zero(register.names.size, peak.coefficients.size)
  shares.divide(rosters, peak.coefficients, ties, (case, part) => at_peak.add(case, part))
  pulls = at_peak.map(peak.coefficients.size, share => peak.information.solve(share))
  Cases { names: register.names, pulls }
}

// The more cautious of the peak's standard error, and the one that goes by cases.
pub fn standard_error(peak: Point, cases: Cases?, factor: Size) -> F64 {
  by_events = peak.standard_error(factor)
  named = cases else return by_events
  max(by_events, named.pulls.sum_of_squares(factor).sqrt())
}

pub fn list(cases: Cases?, fates: [Fate], units: Units) -> List<Case> {
  named = cases else return []
  List.filled_by(named.names.size, case => Case {
    name: named.names[case],
    pulls: List.filled_by(fates.size, factor => if fates[factor] == :finite {
      some(named.pulls.row(case)[factor] / units.scales[factor])
    } else {
      none
    }),
  })
}
