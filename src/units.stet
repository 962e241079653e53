// Puts the factors on comparable scales, so that no result depends on their units or origins.

part proofs/units

import sorted
import ./problems { FitProblem }
import ./spans { Span }
import ./strata

// Spans are only compared within a stratum, so each stratum can have its own origin.
pub type Units {
  pub readonly origins: Map<Text, List<Origin>>,
  pub readonly scales: List<Scale>,
  // The factors that never varied within a stratum. They have no spread to measure a difference by,
  // so they're converted to 0, in a case and in a gap alike.
  pub readonly constants: Set<Size>,
}

// One case's factors less another's, in the fit's units, as `shape` times 2 to the `power`. The
// shape's largest part is about 1, so that it can be squared however near or far the cases are.
pub data Gap { shape: List<F64>, power: Int }

// With these, converting a finite factor never gives NaN.
pub type Origin = F64 where it.is_finite()
pub type Scale = F64 where it.is_finite() and it > 0.0

// A value this near to its origin, as a share of it, is the same number rounded another way.
const same_value_share = 1e-15

// A factor's scale is its median distance from the origin, which one outlier can't move. But a
// factor that decays toward 0 can have a tiny median, so it's at least this share of the largest
// distance.
const least_scale_share = 1e-4

pub fn Units.of(spans: [Span], factor_count: Size) -> Units {
  members = strata.members(spans)
  var units = Units { origins: Map(), scales: [], constants: Set() }
  for stratum, _ in members { units.origins[stratum] = [] }
  for factor in 0..factor_count {
    var distances = List<F64>()
    for stratum, ids in members {
      var values = ids.map(id => spans[id].factors[factor])
      origin = median(edit values)
      units.origins.get_or_insert(stratum, []).push(origin)
      distances.append(values.map(value => offset(value, origin).abs()))
    }

    distances.retain(distance => distance > 0.0)
    if distances.is_empty() { units.constants.add(factor) }
    units.scales.push(scale_of(distances))
  }

  units
}

pub fn Units.convert(self, factors: [F64], stratum: Str) -> List<F64> {
  claim identical(result, @converted(factors, stratum))

  // A stratum with no events has no spans in the fit, so any origin will do.
  origins = @origins.get(stratum) else List<Origin>.filled(factors.size, 0.0)
  List.filled_by(factors.size, i => {
    if @constants.has(i) { 0.0 } else { offset(factors[i], origins[i]) / @scales[i] }
  })
}

// Returns none if the difference overflows. This doesn't go by the strata's origins, since they
// cancel and would only add rounding.
pub fn Units.convert_gap(self, first: [F64], second: [F64]) -> Gap? {
  var parts = List.filled(first.size, (0.0, 0))
  for factor, edit part in parts {
    if @constants.has(factor) { continue }

    (difference, above) = (first[factor] - second[factor]).frexp()
    if not difference.is_finite() { return none }

    (scale, below) = @scales[factor].frexp()
    part = (difference / scale, above - below)
  }

  power = parts.filter(((fraction, _)) => fraction != 0.0).map(((_, own)) => own).max() else 0
  Gap { shape: parts.map(((fraction, own)) => fraction.ldexp(own - power)), power }
}

// The spans come back in order of time, and so do their factors in memory, which makes each pass
// over the risk sets of a large fit much faster.
pub fn Units.convert_spans(self, take spans: List<Span>) -> List<Span> {
  claim is_permutation(result, @converted_spans(old spans))

  by_id = List.filled_by(spans.size, id => (spans[id].stop, id))
  spec unsorted = by_id
  order = by_id.sorted()
  converted = order.map(((_, id)) => {
    span = spans[id]
    Span { ..span, factors: @convert(span.factors, span.stratum) }
  })

  proof reordered_by_ids(converted, @converted_spans(spans), order, unsorted)
  converted
}

fn scale_of(take distances: List<F64>) -> Scale {
  largest = distances.max() else return 1.0  // The factor is constant, so any scale will do.
  if not largest.is_finite() { fail FitProblem.ill_conditioned }
  max(median(edit distances), least_scale_share * largest)
}

// Reorders the values.
fn median(edit values: [F64]) -> F64 {
  require values.size > 0

  middle = (values.size - 1) / 2
  sorted.select_nth(edit values, middle, (a, b) => a < b)
  values[middle]
}

// Whether two values are the same number, apart from rounding.
pub fn is_same_value(a: F64, b: F64) -> Bool { offset(a, b) == 0.0 or offset(b, a) == 0.0 }

fn offset(value: F64, origin: F64) -> F64 {
  if value.is_near(origin, same_value_share * origin.abs()) { 0.0 } else { value - origin }
}

pub spec fn Units.converted_spans(self, spans: [Span]) -> [Span] {
  spans.map(span => @converted_span(span))
}

pub spec fn Units.converted_span(self, span: Span) -> Span {
  Span { ..span, factors: @converted(span.factors, span.stratum) }
}

// Each factor is measured from its stratum's origin, in units of its scale.
pub spec fn Units.converted(self, factors: [F64], stratum: Str) -> List<F64> {
  claim result.size == factors.size
  claim if factors.all(value => value.is_finite()) { result.all(value => not value.is_nan()) }

  range_list(0, factors.size).map(i => {
    origin = @origins.get(stratum)?.get(i) else 0.0
    if @constants.has(i) { 0.0 } else { offset(factors[i], origin) / (@scales.get(i) else 1.0) }
  })
}
