// Rebuilds the spans from their risk sets, so that a fit can't tell what rows those came in.
//
// The rows would otherwise show in the factors' scales, which decide what counts as a tie in rank,
// and in the order of each sum, whose rounding can decide whether an effect has a trend.

part proofs/joining

import ./head_counts { Question, answer_among, has_risk_sets_of, has_role }
import ./spans { Outcome, Span, has_finite_factors, is_well_formed }
import ./strata

// Returns the fewest spans that have the same risk sets, and always the same list for the same risk
// sets. So adjoining pieces become one span, and a span that's in no risk set is left out. Each
// start and stop is one of its stratum's event times, or minus infinity if it's before them all.
// Pieces of different cases are joined too, so the spans that come back are unnamed.
pub fn join(spans: [Span]) -> List<Span> {
  proved require every span in spans { is_well_formed(span) }

  claim has_risk_sets_of(result, spans)
  claim every span in result { has_finite_factors(span) }

  var joined = List<Span>()
  in_order = strata.members(spans).entry_list().sorted_by(entry => entry.key[..])
  for done, stratum in in_order {
    invariant every question: Question {
      if question.matters_to(spans) {
        question.answer(joined)
          == in_order[..done].sum(entry => answer_among(question, spans, entry.value))
      }
    }

    joined.append(join_stratum(spans, stratum.value))
  }

  joined
}

fn join_stratum(spans: [Span], ids: [Size]) -> List<Span> {
  proved require every id in ids { id < spans.size and is_well_formed(spans[id]) }
  proved require every id in ids { spans[id].stratum == spans[ids[0]].stratum }

  claim every span in result { has_finite_factors(span) }
  claim every question: Question {
    if question.role == :ending
        or ids.all(id => spans[id].stratum != question.stratum)
        or ids.any(id => has_role(spans[id], :ending, question.time)) {
      question.answer(result) == answer_among(question, spans, ids)
    }
  }

  event_times = ids.filter_map(id => spans[id].event_time()).sorted()

  // Any order will do that only depends on the factors. Their sum is just quicker to compare.
  in_order = ids.sorted_by(id => (spans[id].factors.sum(), spans[id].factors[..]))
  kinds = in_order.chunks_by(id => spans[id].factors[..])

  var joined = List<Span>()
  for done, alike in kinds {
    invariant every question: Question {
      if question.role == :ending
          or ids.all(id => spans[id].stratum != question.stratum)
          or event_times.has(question.time) {
        question.answer(joined) == kinds[..done].sum(kind => answer_among(question, spans, kind))
      }
    }

    joined.append(join_alike(spans, alike, event_times))
  }

  prove every question: Question {
    kinds.sum(kind => answer_among(question, spans, kind)) == answer_among(question, spans, ids)
  } by {
    answers_add_up(question, spans, kinds, in_order)
  }

  joined
}

// The ends of spans, in the order that they're taken at one time. Each stop is paired with the
// latest start, so a censored one cancels a start at the same time, and an event never does.
type End = event | start | censored

// The spans that `ids` names have the same stratum and factors.
fn join_alike(spans: [Span], ids: [Size], event_times: [F64]) -> List<Span> {
  proved require every id in ids { id < spans.size and is_well_formed(spans[id]) }
  proved require ids.size > 0, are_sorted(event_times)
  proved require every id in ids {
    spans[id].stratum == spans[ids[0]].stratum and spans[id].factors == spans[ids[0]].factors
  }

  claim every span in result { has_finite_factors(span) }
  claim every question: Question {
    if question.role == :ending
        or question.stratum != spans[ids[0]].stratum
        or event_times.has(question.time) {
      question.answer(result) == answer_among(question, spans, ids)
    }
  }

  pair_up(sorted_ends(spans, ids, event_times), spans[ids[0]])
}

fn sorted_ends(spans: [Span], ids: [Size], event_times: [F64]) -> List<(F64, End)> {
  proved require every id in ids { id < spans.size and is_well_formed(spans[id]) }
  proved require are_sorted(event_times)

  claim are_sorted_ends(result) and still_open(result) == 0
  claim every question: Question {
    if question.role == :ending or event_times.has(question.time) {
      answer_by_ends(question, result) == with_role(question, spans, ids)
    }
  }

  var ends = List<(F64, End)>()
  for done, id in ids {
    invariant every each in ends { not each.0.is_nan() }
    invariant still_open(ends) == 0
    invariant every question: Question {
      if question.role == :ending or event_times.has(question.time) {
        answer_by_ends(question, ends) == with_role(question, spans, ids[..done])
      }
    }

    span = spans[id]
    ends.push((round_down(span.start, event_times), :start))
    ends.push(match span.outcome {
      :event => (span.stop, :event)
      :censored => (round_down(span.stop, event_times), :censored)
    })
  }

  ends.sort_by(((time, end)) => (time, Int(end)))
  ends
}

// Makes spans that are like this one, between these ends.
fn pair_up(ends: [(F64, End)], like: Span) -> List<Span> {
  proved require are_sorted_ends(ends), still_open(ends) == 0

  claim every span in result { identical(span.factors, like.factors) }
  claim every question: Question {
    question.answer(result)
      == if question.is_about(like) { answer_by_ends(question, ends) } else { 0 }
  }

  var joined = List<Span>(), starts = List<F64>()
  for done, (time, end) in ends {
    invariant starts.size == still_open(ends[..done])
    invariant every start in starts {
      every later in ends[done..] { comes_first((start, :start), later) }
    }

    invariant every question: Question {
      question.answer(joined)
        == if question.is_about(like) {
          answer_by_ends(question, ends[..done])
            - starts.count(start => question.role == :at_risk and start < question.time)
        } else {
          0
        }
    }

    if end == :start {
      starts.push(time)
      continue
    }

    start = starts.pop() else panic("a span starts before it stops")
    outcome: Outcome = if end == :event { :event } else { :censored }
    if start < time {
      joined.push(Span { ..like, start, stop: time, outcome, case: "" })
    }
  }

  joined
}

// Moving a start or a stop back to the last event time changes no risk set.
fn round_down(time: F64, event_times: [F64]) -> F64 {
  proved require time.is_finite(), are_sorted(event_times)

  claim result <= time
  claim every each in event_times { (result < each) == (time < each) }

  event_times[..event_times.partition_point(each => each <= time)].last() else -F64.infinity()
}
