// Groups spans by their stratum.

import ./head_counts { Question, answer_among }
import ./spans { Span }

// The positions of each stratum's spans. Both they and the strata are in the order of the list.
pub fn members(spans: [Span]) -> Map<Text, List<Size>> {
  claim every stratum, ids in result {
    every member in ids { member < spans.size and spans[member].stratum == stratum }
  }

  claim every id, span in spans { result.get(span.stratum) is some(ids) and ids.has(id) }
  claim every question: Question {
    result.entry_list().sum(entry => answer_among(question, spans, entry.value))
      == question.answer(spans)
  }

  var strata = Map<Text, List<Size>>()
  for id, span in spans {
    invariant every stratum, ids in strata {
      every member in ids { member < id and spans[member].stratum == stratum }
    }

    invariant every earlier in 0..id {
      strata.get(spans[earlier].stratum) is some(ids) and ids.has(earlier)
    }

    invariant every question: Question {
      strata.entry_list().sum(entry => answer_among(question, spans, entry.value))
        == question.answer(spans[..id])
    }

    strata.get_or_insert(span.stratum, []).push(id)
  }

  strata
}
