// The terms and lemmas of the proof that joining keeps every risk set.

part of joining

spec fn are_sorted(times: [F64]) -> Bool {
  every i in 0..times.size {
    every j in i..times.size { times[i] <= times[j] }
  }
}

spec fn comes_first(a: (F64, End), b: (F64, End)) -> Bool {
  a.0 < b.0 or (a.0 == b.0 and Int(a.1) <= Int(b.1))
}

spec fn are_sorted_ends(ends: [(F64, End)]) -> Bool {
  every i in 0..ends.size {
    every j in i..ends.size { comes_first(ends[i], ends[j]) }
  }
}

spec fn step(end: End) -> Int {
  if end == :start { 1 } else { -1 }
}

spec fn still_open(ends: [(F64, End)]) -> Int { ends.sum(each => step(each.1)) }

// The spans at risk at a time are those that start before it, less those that stop before it.
spec fn answer_by_ends(question: Question, ends: [(F64, End)]) -> Int {
  ends.sum(each => match question.role {
    :at_risk => if each.0 < question.time { step(each.1) } else { 0 }
    :ending => Int(each.1 == :event and each.0 == question.time)
  })
}

spec fn with_role(question: Question, spans: [Span], ids: [Size]) -> Int {
  ids.count(id => id < spans.size and has_role(spans[id], question.role, question.time))
}

proof fn answers_add_up(question: Question, spans: [Span], parts: [[Size]], ids: [Size]) {
  require identical(parts.flat_map(part => part), ids)
  decreases parts.size
  claim parts.sum(part => answer_among(question, spans, part)) == answer_among(question, spans, ids)

  if parts.size > 0 {
    earlier = parts[..parts.size - 1]
    answers_add_up(question, spans, earlier, earlier.flat_map(part => part))
  }
}
