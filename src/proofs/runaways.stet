// The term and lemma by which a cohort's spans are counted in order of rank.

part of runaways

spec fn answer_among(question: Question, cohort: Cohort, ranked: [(Rank, Int)]) -> Int {
  ranked.count(each => cohort.spans.get(each.1) is some(span) and question.counts(span))
}

proof fn count_is_by_ids(question: Question, cohort: Cohort, ranked: [(Rank, Int)]) {
  require ranked.size <= cohort.spans.size, every id, each in ranked { each.1 == id }
  decreases ranked.size
  claim answer_among(question, cohort, ranked) == question.answer(cohort.spans[..ranked.size])

  if ranked.size > 0 { count_is_by_ids(question, cohort, ranked[..ranked.size - 1]) }
}
