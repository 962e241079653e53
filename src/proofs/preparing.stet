// Lemmas that carry the risk sets from the joined spans to the cohorts.

part of preparing

pub proof fn converting_keeps_risk_sets(units: Units, joined: [Span], spans: [Span]) {
  require has_risk_sets_of(joined, spans)
  require every span in joined + spans { has_finite_factors(span) }
  claim has_risk_sets_of(units.converted_spans(joined), units.converted_spans(spans))

  prove every question: Question {
    if question.matters_to(units.converted_spans(spans)) {
      question.answer(units.converted_spans(joined))
        == question.answer(units.converted_spans(spans))
    }
  } by {
    kinds_add_up(units, question, joined, spans)
  }
}

// Several kinds of case may have the same factors once they're converted. So this takes out one
// kind at a time.
proof fn kinds_add_up(units: Units, question: Question, a: [Span], b: [Span]) {
  require every span in a + b { has_finite_factors(span) }
  require every span in a + b {
    Question { ..question, factors: span.factors }.answer(a)
      == Question { ..question, factors: span.factors }.answer(b)
  }

  decreases a.size + b.size
  claim a.count(span => question.counts(units.converted_span(span)))
    == b.count(span => question.counts(units.converted_span(span)))

  like = (a + b).first() else return
  other_a = a.filter(span => span.factors != like.factors)
  other_b = b.filter(span => span.factors != like.factors)
  prove every span in other_a + other_b {
    Question { ..question, factors: span.factors }.answer(other_a)
      == Question { ..question, factors: span.factors }.answer(other_b)
  } by {
    // Taking one kind out of both lists leaves the other kinds' counts as they were.
    others_are_left(Question { ..question, factors: span.factors }, a, like)

    // The same goes for the second list.
    others_are_left(Question { ..question, factors: span.factors }, b, like)
  }

  kinds_add_up(units, question, other_a, other_b)
  one_kind_apart(units, question, a, like)
  one_kind_apart(units, question, b, like)
}

proof fn others_are_left(question: Question, spans: [Span], like: Span) {
  require question.factors != like.factors
  claim question.answer(spans.filter(span => span.factors != like.factors))
    == question.answer(spans)
}

proof fn one_kind_apart(units: Units, question: Question, spans: [Span], like: Span) {
  claim spans.count(span => question.counts(units.converted_span(span)))
    == spans
        .filter(span => span.factors != like.factors)
        .count(span => question.counts(units.converted_span(span)))
      + if units.converted(like.factors, question.stratum) == question.factors {
        Question { ..question, factors: like.factors }.answer(spans)
      } else {
        0
      }

  prove every span in spans {
    if span.factors == like.factors {
      (units.converted(span.factors, question.stratum) == question.factors)
        == (units.converted(like.factors, question.stratum) == question.factors)
    }
  }
}

proof fn grouping_keeps_risk_sets(whole: [Cohort], converted: [Span], spans: [Span]) {
  require cohorts.are_strata_of(whole, converted), has_risk_sets_of(converted, spans)
  require every span in spans { span.stop.is_finite() and span.factors == span.factors }
  claim are_tables_of(whole, spans)

  head_counts.events_are_kept(converted, spans)
}

proof fn no_event_is_invented(whole: [Cohort], spans: [Span]) {
  require are_tables_of(whole, spans)
  require every cohort in whole {
    every span in cohort.spans { span.factors == span.factors }
  }

  claim every cohort in whole {
    every ended in cohort.spans {
      ended.outcome == :censored or cohorts.has_event_like(spans, ended)
    }
  } by {
    question = Question {
      stratum: ended.stratum,
      factors: ended.factors,
      time: ended.stop,
      role: :ending,
    }

    prove ended.outcome == :censored or question.answer(cohort.spans) > 0
    prove ended.outcome == :censored or question.answer(spans) > 0
  }
}
