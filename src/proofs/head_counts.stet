// The lemma that spans with the same risk sets have the same events.

part of head_counts

pub proof fn events_are_kept(spans: [Span], given: [Span]) {
  require has_risk_sets_of(spans, given)
  require every span in given { span.stop.is_finite() and span.factors == span.factors }

  claim every ended in given {
    if ended.outcome == :event {
      any span in spans {
        span.stratum == ended.stratum and has_role(span, :ending, ended.stop)
      }
    }
  } by {
    question = Question {
      stratum: ended.stratum,
      factors: ended.factors,
      time: ended.stop,
      role: :ending,
    }

    prove question.answer(given) > 0
    prove question.answer(spans) > 0
  }
}
