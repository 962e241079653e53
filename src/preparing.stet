// Turns the spans that a fit is given into the tables of risk sets that it works from.

part proofs/preparing

import ./cohorts { Cohort }
import ./head_counts { Question, has_risk_sets_of }
import ./joining
import ./spans { Span, has_finite_factors, is_well_formed }
import ./units { Units }

pub fn prepare(spans: [Span], factor_count: Size) -> (Units, List<Cohort>) {
  proved require every span in spans { is_well_formed(span) }

  claim if succeeds { are_tables_of(result.1, result.0.converted_spans(spans)) }
  claim if succeeds { cohorts.have_events_from(result.1, spans) }

  joined = joining.join(spans)
  units = Units.of(joined, factor_count)
  proof converting_keeps_risk_sets(units, joined, spans)
  converted = units.convert_spans(joined)
  spec in_units = converted
  whole = cohorts.by_stratum(converted)

  proof grouping_keeps_risk_sets(whole, in_units, units.converted_spans(spans))
  proof no_event_is_invented(whole, units.converted_spans(spans))
  (units, whole)
}

// Whether each stratum in which the spans have an event has one cohort, and each cohort has just
// the events and risk sets that the spans give its stratum.
pub spec fn are_tables_of(whole: [Cohort], spans: [Span]) -> Bool {
  cohorts.share_no_stratum(whole)
    and (every span in spans {
      span.outcome == :censored or any cohort in whole { cohort.stratum() == span.stratum }
    })
    and every cohort in whole {
      every question: Question {
        if question.stratum == cohort.stratum() and question.matters_to(spans) {
          question.answer(cohort.spans) == question.answer(spans)
        }
      }
    }
}
