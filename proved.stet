// Laws that span several calls. The package's users can't import this file.

import ./src/spans { Span }

// How many cases of one kind come through a time, and how many have their event at it.
spec fn head_count(spans: [Span], stratum: Text, factors: List<F64>, time: F64) -> (Int, Int) {
  (
    spans.count(span => is_of_kind(span, stratum, factors) and span.survives(time)),
    spans.count(span => is_of_kind(span, stratum, factors) and span.has_event_at(time)),
  )
}

spec fn is_of_kind(span: Span, stratum: Text, factors: List<F64>) -> Bool {
  span.stratum == stratum and identical(span.factors, factors)
}

pub proof fn splitting_changes_no_risk_set(
  before: [Span],
  whole: Span,
  after: [Span],
  cut: F64,
  stratum: Text,
  factors: List<F64>,
  time: F64,
) {
  claim if whole.split_at(cut) is some((early, late)) {
    head_count(before + [early, late] + after, stratum, factors, time)
      == head_count(before + [whole] + after, stratum, factors, time)
  }
}
