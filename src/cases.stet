// The named cases of a fit, and how each one sways it.

import ./draws { Ties }
import ./likelihood { Likelihood }
import ./matrices { Cholesky, Rows, Symmetric }
import ./newton { Point }
import ./risk_sets { all_times }
import ./rosters { Register, Roster, are_names_of }
import ./runaways { Fate, Limit }
import ./shares
import ./spans { Span }
import ./statistics { ChiSquareTest }
import ./timelines { Timeline }
import ./units { Units }
import ./vectors

pub data Case {
  name: Text,
  // For each factor, how fast its coefficient moves as this case's weight rises from 1, which is
  // also called its dfbeta. It's none if the effect is infinite or redundant.
  pulls: List<F64?>,
}

// Each case has the row of its number, in the fit's units.
pub type Cases {
  pub readonly numbers: Map<Text, Size>,
  pub readonly rosters: List<Roster>,  // One for each of the limit's cohorts.
  at_zero: Rows,                       // The shares of the score without factors.
  pub readonly at_peak: Rows,          // The shares of the fitted model's score, with slopes added.
  pulls: Rows,
  pub readonly whitened: Frozen<WhitenedShares>,  // The model keeps these.
}

// Each case's share of the fitted model's score, whitened by the information. Its dot product with
// a figure's gradient, whitened too, is the case's pull on that figure through the coefficients.
pub type WhitenedShares { pub readonly rows: Rows, squares: Symmetric }

fn WhitenedShares.of(at_peak: Rows, information: Cholesky) -> WhitenedShares {
  rows = at_peak.map(information.columns.size, share => information.whiten(share))
  squares = rows.squares()
  WhitenedShares { rows, squares }
}

// The sum of the cases' squared pulls on a figure with this whitened gradient.
pub fn WhitenedShares.variance_along(self, gradient: [F64]) -> F64 {
  @squares.quadratic_form(gradient)
}

// Returns none if the spans aren't named.
pub fn Cases.of(
  spans: [Span],
  units: Units,
  limit: Limit,
  peak: Point,
  timeline: Timeline,
  ties: Ties,
) -> Cases? {
  claim (result is none) == (spans[0].case == "")
  claim if result is some(named) { are_names_of(named.numbers, spans) }

  if not spans[0].is_named() { return none }

  register = Register.of(spans)
  factor_count = peak.coefficients.size

  // No effect has run yet at 0, so the risk sets are whole there.
  var rosters = register.by_stratum(limit.cohorts, units)
  var at_zero = Rows.zero(register.numbers.size, factor_count)
  shares.divide(rosters, all_times, vectors.zeros(factor_count), timeline, ties, (case, part) => {
    at_zero.add(case, part[..factor_count])
  })

  if limit.fates.any(fate => fate is :infinite(_)) {
    rosters = register.by_cohort(limit.cohorts, units)
  }

  var at_peak = Rows.zero(register.numbers.size, 2 * factor_count)
  shares.divide(rosters, all_times, peak.coefficients, timeline, ties, (case, part) => {
    at_peak.add(case, part)
  })

  pulls = at_peak.map(factor_count, share => peak.information.solve(share[..factor_count]))
  whitened = Frozen.of(WhitenedShares.of(at_peak, peak.information))
  Cases { numbers: register.numbers, rosters, at_zero, at_peak, pulls, whitened }
}

// The more cautious of the peak's standard error, and the one that goes by cases.
pub fn standard_error(peak: Point, cases: Cases?, factor: Size) -> F64 {
  claim not (result < peak.standard_error(factor))

  by_events = peak.standard_error(factor)
  named = cases else return by_events
  max(by_events, named.pulls.sum_of_squares(factor).sqrt())
}

// The more cautious of the likelihood ratio test of all the factors, and the score test by cases.
pub fn overall_test(
  peak: Point,
  cases: Cases?,
  at_zero: Likelihood,
  fates: [Fate],
) -> ChiSquareTest {
  tested = List<Size>.filled_by(fates.size, i => i).filter(factor => fates[factor] != :redundant)
  by_events = ChiSquareTest.of(2.0 * (peak.likelihood.log_value - at_zero.log_value), tested.size)
  named = cases else return by_events

  information = Cholesky.of(at_zero.information, tested)
  whitened = named.at_zero.map(information.columns.size, share => information.whiten(share))
  statistics.more_cautious(by_events, whitened)
}

pub fn list(cases: Cases?, fates: [Fate], units: Units) -> List<Case> {
  claim lists_no_case_twice(result)
  claim if cases is some(named) { have_names(result, named.numbers) } else { result.size == 0 }
  claim every case in result {
    case.pulls.size == fates.size
      and every factor, fate in fates { (case.pulls[factor] is not none) == (fate == :finite) }
  }

  named = cases else return []
  named.numbers.map((name, case) => Case {
    name,
    pulls: List.filled_by(fates.size, factor => if fates[factor] == :finite {
      some(named.pulls.row(case)[factor] / units.scales[factor])
    } else {
      none
    }),
  })
}

pub spec fn are_cases_of(listed: [Case], spans: [Span]) -> Bool {
  lists_no_case_twice(listed)
    and (every span in spans {
      span.case == "" or any case in listed { case.name == span.case }
    })
    and every case in listed {
      case.name != "" and any span in spans { span.case == case.name }
    }
}

spec fn lists_no_case_twice(listed: [Case]) -> Bool {
  every i in 0..listed.size {
    every j in 0..i { listed[j].name != listed[i].name }
  }
}

spec fn have_names(listed: [Case], numbers: Map<Text, Size>) -> Bool {
  (every case in listed { numbers.has(case.name) }) and every name, _ in numbers {
    any case in listed { case.name == name }
  }
}
