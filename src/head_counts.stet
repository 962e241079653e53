// What it means for two lists of spans to have the same risk sets. Only claims use this, and it
// calls none of the package's code.

part proofs/head_counts

import ./spans { Span }

pub type Role = at_risk | ending

// Asks how many cases with one stratum and factors are at risk at a time, or have their event at
// it.
pub data Question { stratum: Text, factors: List<F64>, time: F64, role: Role }

pub spec fn Question.is_about(self, span: Span) -> Bool {
  span.stratum == @stratum and span.factors == @factors
}

pub spec fn Question.counts(self, span: Span) -> Bool {
  @is_about(span) and has_role(span, @role, @time)
}

pub spec fn has_role(span: Span, role: Role, time: F64) -> Bool {
  match role {
    :at_risk => span.start < time <= span.stop
    :ending => span.outcome == :event and span.stop == time
  }
}

pub spec fn Question.answer(self, spans: [Span]) -> Int { spans.count(span => @counts(span)) }

// The same, of the spans at these positions.
pub spec fn answer_among(question: Question, spans: [Span], ids: [Size]) -> Int {
  ids.count(id => id < spans.size and question.counts(spans[id]))
}

// A stratum only has a risk set at the times of its own events. Events count at any time.
pub spec fn Question.matters_to(self, spans: [Span]) -> Bool {
  @role == :ending
    or any span in spans { span.stratum == @stratum and has_role(span, :ending, @time) }
}

pub spec fn has_risk_sets_of(spans: [Span], given: [Span]) -> Bool {
  every question: Question {
    if question.matters_to(given) { question.answer(spans) == question.answer(given) }
  }
}
