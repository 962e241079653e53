// A cohort is a set of spans that are only compared with each other, with its table of risk sets.
// Each stratum that has an event starts as one cohort, and an infinite effect may split it further.

import ./risk_sets { RiskSets, times_of }
import ./spans { Span }

// Spans of one stratum, at least one of which has an event.
pub type Cohort { pub readonly spans: List<Span>, pub readonly risk_sets: RiskSets }
  claim @spans.size > 0 and is_one_stratum(@spans)
  claim risk_sets.are_event_times(times_of(@risk_sets), @spans)
  claim every id in 0..@spans.size { risk_sets.is_listed_correctly(@risk_sets, id, @spans[id], 0) }

// Returns none if there's no event, since such spans say nothing about any effect.
pub fn Cohort.of(take spans: List<Span>) -> Cohort? {
  proved require is_one_stratum(spans)

  claim (result is none) == (old spans).all(span => span.outcome == :censored)
  claim if result is some(cohort) { identical(cohort.spans, old spans) }

  tree = try RiskSets.of(spans)
  Cohort { spans, risk_sets: tree }
}

pub fn Cohort.stratum(self) -> Str { @spans[0].stratum }

pub fn Cohort.event_count(self) -> Int { @spans.count(span => span.outcome == :event) }

// This doesn't use `strata.members`, since it moves the spans. Copying them by their positions
// would take time, and double their memory.
pub fn by_stratum(take spans: List<Span>) -> List<Cohort> {
  claim are_strata_of(result, old spans)

  var strata = Map<Text, List<Span>>()
  for at, span in take spans {
    invariant is_grouping(strata, (old spans)[..at])

    strata.get_or_insert(span.stratum, []).push(span)
  }

  spec groups = strata.entry_list()
  spec var done = 0
  var cohorts = List<Cohort>()
  for _, members in take strata {
    invariant every cohort in cohorts {
      any group in groups[..done] {
        group.key == cohort.stratum() and identical(group.value, cohort.spans)
      }
    }

    invariant share_no_stratum(cohorts)
    invariant every group in groups[..done] {
      group.value.all(span => span.outcome == :censored)
        or any cohort in cohorts { cohort.stratum() == group.key }
    }

    prove identical(members, groups[done].value)
    spec done += 1
    if take Cohort.of(members) is some(cohort) { cohorts.push(cohort) }
  }

  cohorts
}

pub spec fn is_one_stratum(spans: [Span]) -> Bool {
  every span in spans { span.stratum == spans[0].stratum }
}

// Whether each stratum that has an event has one cohort, which holds all its spans and no others.
pub spec fn are_strata_of(cohorts: [Cohort], spans: [Span]) -> Bool {
  share_no_stratum(cohorts)
    and (every cohort in cohorts { identical(cohort.spans, members_of(spans, cohort.stratum())) })
    and every span in spans {
      span.outcome == :censored or any cohort in cohorts { cohort.stratum() == span.stratum }
    }
}

// Whether each of the cohorts' events is at a time at which the spans have one in its stratum.
pub spec fn have_events_from(cohorts: [Cohort], spans: [Span]) -> Bool {
  every cohort in cohorts {
    every ended in cohort.spans { ended.outcome == :censored or has_event_like(spans, ended) }
  }
}

pub spec fn has_event_like(spans: [Span], ended: Span) -> Bool {
  any span in spans {
    span.outcome == :event and span.stratum == ended.stratum and span.stop == ended.stop
  }
}

pub spec fn share_no_stratum(cohorts: [Cohort]) -> Bool {
  every i in 0..cohorts.size {
    every j in 0..i { cohorts[i].stratum() != cohorts[j].stratum() }
  }
}

pub spec fn members_of(spans: [Span], stratum: Str) -> [Span] {
  spans.filter(span => span.stratum == stratum)
}

spec fn is_grouping(strata: Map<Text, List<Span>>, spans: [Span]) -> Bool {
  (every span in spans { strata.has(span.stratum) })
    and every stratum, members in strata { identical(members, members_of(spans, stratum)) }
}
