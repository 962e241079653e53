// Puts the factors on comparable scales, so that no result depends on their units or origins.

import sorted
import ./problems { FitProblem }
import ./spans { Span }
import ./vectors

// Spans are only compared within a stratum, so each stratum can have its own origin.
pub type Units { origins: Map<Text, List<F64>>, pub readonly scales: List<F64> }

// A value this near to its origin, as a share of it, is the same number rounded another way.
const rounding_share = 1e-15

// A factor's scale is its median distance from the origin, which one outlier can't move. But a
// factor that decays toward 0 can have a tiny median, so it's at least this share of the largest
// distance.
const least_scale_share = 1e-4

pub fn Units.of(spans: [Span], factor_count: Size) -> Units {
  var members = Map<Text, List<Size>>()
  for id, span in spans { members.get_or_insert(span.stratum, []).push(id) }

  var units = Units { origins: Map(), scales: [] }
  for stratum, _ in members { units.origins[stratum] = [] }
  for factor in 0..factor_count {
    var distances = List<F64>()
    for stratum, ids in members {
      values = ids.map(id => spans[id].factors[factor])
      origin = median(values)
      units.origins.get_or_insert(stratum, []).push(origin)
      distances.append(values.map(value => offset(value, origin).abs()))
    }

    units.scales.push(scale_of(distances.filter(distance => distance > 0.0)))
  }

  units
}

pub fn Units.convert(self, factors: [F64], stratum: Str) -> List<F64> {
  // A stratum with no events has no spans in the fit, so any origin will do.
  origins = @origins.get(stratum) else vectors.zeros(factors.size)
  List.filled_by(factors.size, i => offset(factors[i], origins[i]) / @scales[i])
}

// The spans come back in order of time, and so do their factors in memory, which makes each pass
// over the risk sets of a large fit much faster.
pub fn Units.convert_spans(self, take spans: List<Span>) -> List<Span> {
  order = List.filled_by(spans.size, id => (spans[id].stop, id)).sorted()
  order.map(((_, id)) => {
    span = spans[id]
    Span { ..span, factors: @convert(span.factors, span.stratum) }
  })
}

fn scale_of(take distances: List<F64>) -> F64 {
  largest = distances.max() else return 1.0  // The factor is constant, so any scale will do.
  if not largest.is_finite() { fail FitProblem.ill_conditioned }
  max(median(distances), least_scale_share * largest)
}

fn median(take values: List<F64>) -> F64 {
  require values.size > 0

  middle = (values.size - 1) / 2
  sorted.select_nth(edit values, middle, (a, b) => a < b)
  values[middle]
}

fn offset(value: F64, origin: F64) -> F64 {
  if value.is_near(origin, rounding_share * origin.abs()) { 0.0 } else { value - origin }
}
