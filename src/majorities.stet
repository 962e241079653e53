// Finds a stratum's ordinary cases, and the events at which an infinite effect leaves them no risk.

part of estimability

// Cases that are comparable with each other, and have more than half of their stratum's events.
type Majority {
  factors: List<F64>,  // Of one of them.
  // The times, in order, at which one of them was at risk and a case of infinitely more risk ended.
  spared_at: List<F64>,
}

// The cohorts are those that the infinite effects have split one stratum into.
fn Majority.of(cohorts: [Cohort], blind_spots: [BlindSpot]) -> Majority? {
  claim if result is some(majority) { majority.is_true_of(cohorts, blind_spots) }

  // Comparable cases share a cohort. But a redundant effect can divide those in one cohort further.
  largest = try cohorts.find_max_by(cohort => event_count(cohort.spans))
  factors = front_runner(cohorts[largest].spans, blind_spots)
  members =
    cohorts[largest].spans.filter(span => are_comparable(span.factors, factors, blind_spots))
  if 2 * event_count(members) <= cohorts.sum(cohort => event_count(cohort.spans)) { return none }

  prove event_count(members) == events_like(cohorts[largest].spans, factors, blind_spots)
  prove event_count(members)
    <= cohorts.sum(cohort => events_like(cohort.spans, factors, blind_spots))

  var others = List<F64>()
  for i, cohort in cohorts {
    if i != largest { others.append(risk_sets.event_times(cohort.spans)) }
  }

  Majority { factors, spared_at: times_at_risk(members, others.sorted()) }
}

// Whether a case with these factors is ordinary, and has no hazard at this event time.
fn Majority.spares(self, factors: [F64], time: F64, blind_spots: [BlindSpot]) -> Bool {
  claim if result {
    are_comparable(factors, @factors, blind_spots) and @spared_at.has(time)
  }

  are_comparable(factors, @factors, blind_spots)
    and @spared_at.get(@spared_at.partition_point(each => each < time)) == time
}

fn event_count(spans: [Span]) -> Int { spans.count(span => span.outcome == :event) }

// Boyer and Moore's vote. If comparable cases have most of the events, it returns one's factors.
fn front_runner(spans: [Span], blind_spots: [BlindSpot]) -> List<F64> {
  var leader = 0, lead = 0
  for id, span in spans {
    if span.outcome == :censored { continue }
    if lead == 0 { leader = id }
    lead += if are_comparable(span.factors, spans[leader].factors, blind_spots) { 1 } else { -1 }
  }

  spans[leader].factors
}

// Keeps the times, which are in order, at which any of the spans is at risk.
fn times_at_risk(take spans: List<Span>, times: [F64]) -> List<F64> {
  claim every time in result { (old spans).any(span => span.is_at_risk(time)) }

  spans.sort_by(span => span.start)
  var kept = List<F64>(), next = 0
  for span in spans {
    while times.get(next) is some(time) and time <= span.stop {
      if span.is_at_risk(time) { kept.push(time) }
      next += 1
    }
  }

  kept
}

// Whether comparable cases have most of the events, and one was at risk at each time that's spared.
spec fn Majority.is_true_of(self, cohorts: [Cohort], blind_spots: [BlindSpot]) -> Bool {
  own_events = cohorts.sum(cohort => events_like(cohort.spans, @factors, blind_spots))
  2 * own_events > cohorts.sum(cohort => cohort.spans.count(span => span.outcome == :event))
    and every time in @spared_at {
      cohorts.any(cohort => cohort.spans.any(span => {
        span.is_at_risk(time) and are_comparable(span.factors, @factors, blind_spots)
      }))
    }
}

spec fn events_like(spans: [Span], factors: [F64], blind_spots: [BlindSpot]) -> Int {
  spans.count(span => span.outcome == :event and are_comparable(span.factors, factors, blind_spots))
}
