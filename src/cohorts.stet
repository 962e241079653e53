// Groups of spans that are only compared with each other.

import ./risk_sets { RiskSets }
import ./spans { Span }

// Spans of one stratum, at least one of which has an event.
pub type Cohort { pub readonly spans: List<Span>, pub readonly risk_sets: RiskSets }
  claim every id in 0..@spans.size { risk_sets.is_listed_correctly(@risk_sets, id, @spans[id], 0) }

// Returns none if there's no event, since such spans say nothing about any effect.
pub fn Cohort.of(take spans: List<Span>) -> Cohort? {
  tree = try RiskSets.of(spans)
  Cohort { spans, risk_sets: tree }
}

pub fn by_stratum(take spans: List<Span>) -> List<Cohort> {
  var strata = Map<Text, List<Span>>()
  for span in take spans { strata.get_or_insert(span.stratum, []).push(span) }

  var cohorts = List<Cohort>()
  for _, members in take strata {
    if take Cohort.of(members) is some(cohort) { cohorts.push(cohort) }
  }

  cohorts
}
