// Laws that span several calls. The package's users can't import this file.

import ./src/cohorts { Cohort }
import ./src/head_counts { Question, has_risk_sets_of }
import ./src/joining
import ./src/preparing { are_tables_of, prepare }
import ./src/risk_sets { in_window, is_met_correctly, sets_of }
import ./src/spans { Span, is_well_formed }

// The next three laws say which changes to the rows keep the risk sets, and the one after them that
// any number of those changes do.
pub proof fn splitting_keeps_the_risk_sets(before: [Span], whole: Span, after: [Span], cut: F64) {
  claim if whole.split_at(cut) is some((early, late)) {
    has_risk_sets_of(before + [early, late] + after, before + [whole] + after)
  }

  // It even keeps the head counts between events, and every bit of the factors.
  claim if whole.split_at(cut) is some((early, late)) {
    identical(early.factors, whole.factors)
      and identical(late.factors, whole.factors)
      and every question: Question {
        question.answer(before + [early, late] + after) == question.answer(before + [whole] + after)
      }
  }
}

pub proof fn reordering_keeps_the_risk_sets(rows: [Span], spans: [Span]) {
  require is_permutation(rows, spans)

  claim has_risk_sets_of(rows, spans)
}

pub proof fn an_idle_span_keeps_the_risk_sets(spans: [Span], idle: Span) {
  require idle.outcome == :censored
  require every span in spans {
    span.outcome == :censored
      or span.stratum != idle.stratum
      or not (idle.start < span.stop <= idle.stop)
  }

  claim has_risk_sets_of(spans + [idle], spans)
}

pub proof fn changes_add_up(last: [Span], middle: [Span], first: [Span]) {
  require every span in first { is_well_formed(span) }
  require has_risk_sets_of(last, middle), has_risk_sets_of(middle, first)

  claim has_risk_sets_of(last, first)

  head_counts.events_are_kept(middle, first)
}

// Whatever rows a fit is given for some spans, its joined spans and its tables have the risk sets
// of those spans.
pub proof fn a_fit_sees_through_its_rows(rows: [Span], spans: [Span], factor_count: Size) {
  require every span in rows + spans { is_well_formed(span) }
  require has_risk_sets_of(rows, spans)

  claim if joining.join(rows) returns joined { has_risk_sets_of(joined, spans) }
  claim if prepare(rows, factor_count) returns prepared {
    are_tables_of(prepared.1, prepared.0.converted_spans(spans))
  }

  if joining.join(rows) returns joined { changes_add_up(joined, rows, spans) }
  if prepare(rows, factor_count) returns prepared {
    (units, _) = prepared
    preparing.converting_keeps_risk_sets(units, rows, spans)
    head_counts.events_are_kept(units.converted_spans(rows), units.converted_spans(spans))
  }
}

// `each` and `each_within` are proved to visit these sets. They have each of the cohort's event
// times once and in order, with each span that's at risk then once, and no other.
pub proof fn a_walk_meets_just_the_risk_sets(cohort: Cohort) {
  spec sets = sets_of(cohort.risk_sets, [])

  claim risk_sets.are_event_times(sets.map(set => set.0.time), cohort.spans)
  claim identical(in_window(risk_sets.all_times, sets), sets)
  claim every id, span in cohort.spans {
    every set in sets { is_met_correctly(set.0, set.1, id, span) }
  } by {
    risk_sets.paths_are_risk_sets(cohort.risk_sets, [], id, span)
  }
}
