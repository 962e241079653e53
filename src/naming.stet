// The checks on the names that spans give their cases.

import ./problems { FitProblem }
import ./spans { Span, is_well_formed }

// Every span is named or none is, and no named case is at risk twice at once in one stratum.
pub fn check(spans: [Span]) {
  proved require every span in spans { is_well_formed(span) }

  claim succeeds == (are_named_alike(spans) and have_no_overlap(spans))
  claim if not are_named_alike(spans) {
    fails FitProblem.mixed_naming(id) and is_first_unlike(spans, id)
  }

  claim if are_named_alike(spans) and not have_no_overlap(spans) {
    fails FitProblem.overlap(name, id, earlier) and is_first_overlap(spans, name, id, earlier)
  }

  first = spans.first() else return
  if spans.find_where(span => span.is_named() != first.is_named()) is some(id) {
    fail FitProblem.mixed_naming(id)
  }

  if first.is_named() and find_overlap(spans) is some(id) {
    earlier = spans.find_where(span => overlap(span, spans[id])) else panic("it overlaps one")
    fail FitProblem.overlap(spans[id].case, id, earlier)
  }
}

// The position of the first span that overlaps one that's listed before it.
fn find_overlap(spans: [Span]) -> Size? {
  proved require every span in spans { is_well_formed(span) and span.case != "" }

  claim if result is none { have_no_overlap(spans) }
  claim if result is some(id) {
    id < spans.size
      and have_no_overlap(spans[..id])
      and any j in 0..id { clash(spans[j], spans[id]) }
  }

  by_start = List<Size>.filled_by(spans.size, id => id).sorted_by(id => spans[id].start)

  // Only the spans that are listed before `found` still matter. Those of them that have started
  // don't overlap, so the next can only overlap the latest of its own case and stratum.
  var found: Size = spans.size, latest = Map<(Text, Text), Size>()
  for done, id in by_start {
    invariant found == spans.size
      or (found < spans.size and any j in 0..found { clash(spans[j], spans[found]) })
    invariant every a in by_start[..done] {
      every b in by_start[..done] {
        if a < b < found { not clash(spans[a], spans[b]) }
      }
    }

    invariant every a in by_start[..done] {
      if a < found and spans[a].start < spans[a].stop and done < by_start.size {
        latest.get((spans[a].case, spans[a].stratum)) == a
          or spans[a].stop <= spans[by_start[done]].start
      }
    }

    span = spans[id]
    if span.start == span.stop { continue }

    edit other = latest.get_or_insert((span.case, span.stratum), id)
    if other != id and overlap(spans[other], span) { found = min(found, max(other, id)) }
    if id < found { other = id }
  }

  if found < spans.size { found } else { none }
}

fn overlap(a: Span, b: Span) -> Bool {
  a.case == b.case and a.stratum == b.stratum and max(a.start, b.start) < min(a.stop, b.stop)
}

pub spec fn are_named_alike(spans: [Span]) -> Bool {
  every span in spans { (span.case == "") == (spans[0].case == "") }
}

pub spec fn is_first_unlike(spans: [Span], id: Int) -> Bool {
  0 <= id < spans.size
    and (spans[id].case == "") != (spans[0].case == "")
    and are_named_alike(spans[..id])
}

// Whether the spans are of one named case in one stratum, and share a stretch of time.
spec fn clash(a: Span, b: Span) -> Bool {
  a.case != ""
    and a.case == b.case
    and a.stratum == b.stratum
    and a.start < a.stop
    and a.start < b.stop
    and b.start < a.stop
    and b.start < b.stop
}

pub spec fn have_no_overlap(spans: [Span]) -> Bool {
  every i in 0..spans.size {
    every j in 0..i { not clash(spans[j], spans[i]) }
  }
}

pub spec fn is_first_overlap(spans: [Span], name: Text, id: Int, earlier: Int) -> Bool {
  0 <= earlier < id < spans.size
    and name == spans[id].case
    and clash(spans[earlier], spans[id])
    and have_no_overlap(spans[..id])
    and every j in 0..earlier { not clash(spans[j], spans[id]) }
}
