// A caller's summary of some spans, with a record for proofs of which spans those are.

import ./risk_sets { Events }

pub type Summed<Summary: Owned + Copy> { summary: Summary, pub readonly ids: ProofOnly<List<Size>> }

pub fn Summed.of_none(take summary: Summary) -> Summed<Summary> {
  claim result.ids.size == 0

  Summed { summary, ids: proof_only([]) }
}

pub fn Summed.add_all(edit self, ids: [Size], add: fn(edit Summary, Size)) {
  claim @ids == old @ids + ids

  for id in ids {
    add(edit @summary, id)
    @ids = proof_only(@ids + [id])
  }
}

// What a walk has shown its caller: each event time, and the spans that were in the summary then.
pub type Visits = ProofOnly<List<(Events, List<Size>)>>

pub fn Summed.show(self, events: Events, visit: fn(Events, Summary)) -> Visits {
  claim identical(result, [(events, @ids)])

  visit(events, @summary)
  proof_only([(events, @ids)])
}
