// A fit's risk sets again, with the case that each span belongs to.
//
// The fit's own cohorts can't say that, since they join spans of different cases. They stay as they
// are without names, so that naming cases can't move a multiplier or a flag.

import ./cohorts { Cohort }
import ./matrices { Rows }
import ./risk_sets { RiskSets }
import ./spans { Span }
import ./strata
import ./units { Units }

// One cohort's risk sets, and each of its spans' case number and factors, in the fit's units.
pub type Roster {
  pub readonly risk_sets: RiskSets,
  pub readonly cases: List<Size>,
  pub readonly factors: Rows,
}

// Named spans, with a number for each case.
pub type Register {
  spans: [Span],
  pub readonly numbers: Map<Text, Size>,  // The names are in order of first appearance.
  cases: List<Size>,                      // Each span's.
}

pub fn Register.of(spans: [Span]) -> Register {
  claim are_names_of(result.numbers, spans)

  var numbers = Map<Text, Size>(), as_listed = List<Size>(), stops = List<(F64, Size)>()
  for done, span in spans {
    invariant are_names_of(numbers, spans[..done])

    case = numbers.get_or_insert(span.case, stops.size)
    if case == stops.size { stops.push((span.stop, case)) }
    as_listed.push(case)
  }

  // Numbers that follow time keep a pass over a million cases from jumping about in memory.
  var by_time = List<Size>.filled(stops.size, 0)
  for number, (_, case) in stops.sorted() { by_time[case] = number }
  for _, edit number in numbers { number = by_time[number] }
  Register { spans, numbers, cases: as_listed.map(case => by_time[case]) }
}

// A roster for each stratum that the cohorts come from, in their order, with its whole risk sets.
pub fn Register.by_stratum(self, cohorts: [Cohort], units: Units) -> List<Roster> {
  members = strata.members(@spans)
  cohorts.chunks_by(cohort => cohort.stratum()).map(own => {
    @roster(members.get(own[0].stratum()) else panic("a cohort has spans"), units)
  })
}

// A roster for each of the cohorts that infinite effects have split the strata into. Spans with the
// same stratum and factors share a cohort, and those that have none are in no risk set.
pub fn Register.by_cohort(self, cohorts: [Cohort], units: Units) -> List<Roster> {
  var cohort_of = Map<(Text, List<u64>), Size>()
  for i, cohort in cohorts {
    for span in cohort.spans { cohort_of[kind_of(span.stratum, span.factors)] = i }
  }

  var members = List.filled(cohorts.size, List<Size>())
  for id, span in @spans {
    kind = kind_of(span.stratum, units.convert(span.factors, span.stratum))
    if cohort_of.get(kind) is some(cohort) { members[cohort].push(id) }
  }

  members.map(ids => @roster(ids, units))
}

fn kind_of(stratum: Str, factors: [F64]) -> (Text, List<u64>) {
  (stratum, factors.map(value => value.bits()))
}

fn Register.roster(self, ids: [Size], units: Units) -> Roster {
  // In order of time, a pass over a large roster is much faster.
  stays = @stays(ids).sorted_by(stay => stay.stop)
  var times = List<Span>(), cases = List<Size>(), factors = Rows.zero(stays.size, units.scales.size)
  for row, stay in stays {
    span = @spans[stay.last]
    times.push(Span { start: stay.start, stop: stay.stop, outcome: span.outcome, factors: [] })
    cases.push(@cases[stay.last])
    factors.add(row, units.convert(span.factors, span.stratum))
  }

  Roster { risk_sets: RiskSets.of(times) else panic("a cohort has an event"), cases, factors }
}

// Adjoining spans of one case, with the same factors and no event between them. `last` is the
// position of the one that ends it.
data Stay { start: F64, stop: F64, last: Size }

// Joins some spans of one stratum, so that a row for each month costs as little as it does unnamed.
fn Register.stays(self, ids: [Size]) -> List<Stay> {
  var stays = List<Stay>()
  for id in ids.sorted_by(id => (@cases[id], @spans[id].start)) {
    span = @spans[id]
    if span.start == span.stop { continue }  // It was never at risk.

    if edit stays.last() is some(stay) and continues(@spans[stay.last], span) {
      stay = Stay { start: stay.start, stop: span.stop, last: id }
    } else {
      stays.push(Stay { start: span.start, stop: span.stop, last: id })
    }
  }

  stays
}

fn continues(early: Span, late: Span) -> Bool {
  early.stop == late.start
    and early.outcome == :censored
    and early.case == late.case
    and early.factors == late.factors
}

pub spec fn are_names_of(numbers: Map<Text, Size>, spans: [Span]) -> Bool {
  (every span in spans { numbers.has(span.case) }) and every name, _ in numbers {
    any span in spans { span.case == name }
  }
}
