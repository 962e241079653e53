// The model in which each coefficient follows a straight line along the timeline.

import math
import ./likelihood { Likelihood }
import ./matrices { Cholesky, Symmetric }
import ./vectors

// The likelihood of some event times, summed with each power of their positions.
pub type Tally { plain: Likelihood, by_time: Likelihood, by_time_squared: Symmetric }

pub fn Tally.empty(factor_count: Size) -> Tally {
  Tally {
    plain: Likelihood.zero(factor_count),
    by_time: Likelihood.zero(factor_count),
    by_time_squared: Symmetric.zero(factor_count),
  }
}

pub fn Tally.add(edit self, likelihood: Likelihood, position: F64) {
  @plain.add_scaled(likelihood, 1.0)
  @by_time.add_scaled(likelihood, position)
  @by_time_squared.add_scaled(likelihood.information, position * position)
}

// The likelihood with a slope of 0 added for each factor. The slopes' columns follow the factors'.
pub fn Tally.with_slopes(self) -> Likelihood {
  count = @plain.score.size
  Likelihood {
    log_value: @plain.log_value,
    score: @plain.score + @by_time.score,
    information: Symmetric.filled_by(2 * count, (row, column) => {
      if row < count { return @plain.information.at(row, column) }
      if column < count { return @by_time.information.at(row - count, column) }
      @by_time_squared.at(row - count, column - count)
    }),
  }
}

pub fn slope_column(sloped: Likelihood, factor: Size) -> Size { sloped.score.size / 2 + factor }

fn line_columns(sloped: Likelihood, factors: [Size]) -> List<Size> {
  factors + factors.map(factor => slope_column(sloped, factor))
}

// The score and information of one coefficient and then its slope, less all that the other factors'
// lines could explain.
pub data Evidence {
  score: List<F64>,
  information: Symmetric,
  sources: List<Source>,  // One for each likelihood that it was taken from, in order.
}

// What a likelihood's score is multiplied by, to give each of the two scores its part of them.
pub data Source { for_coefficient: List<F64>, for_slope: List<F64> }

pub fn Evidence.empty() -> Evidence {
  Evidence { score: [0.0, 0.0], information: Symmetric.zero(2), sources: [] }
}

// Takes nothing from this likelihood.
pub fn Evidence.blank(sloped: Likelihood) -> Evidence {
  nothing = vectors.zeros(sloped.score.size)
  Evidence {
    ..Evidence.empty(),
    sources: [Source { for_coefficient: nothing, for_slope: nothing }],
  }
}

pub fn Evidence.add(edit self, other: Evidence) {
  vectors.add_scaled(edit @score, other.score, 1.0)
  @information.add_scaled(other.information, 1.0)
  @sources.extend(other.sources)
}

pub fn Evidence.total(parts: [Evidence]) -> Evidence {
  var sum = Evidence.empty()
  for part in parts { sum.add(part) }
  sum
}

// The score for the last of these columns, less what the others explain, at a variance of 1.
// Returns none if the data can't tell one of them from those before it.
pub fn Evidence.contrast(self, columns: [Size]) -> Contrast? {
  freed = Cholesky.of(@information, columns)
  if freed.columns.size < columns.size { return none }

  last = columns.size - 1
  mix = freed.back_substitute(vectors.axis(columns.size, last), 2)
  weights = @sources.map(source => {
    var both = vectors.scaled(source.for_coefficient, mix[0])
    vectors.add_scaled(edit both, source.for_slope, mix[1])
    both
  })

  Contrast { score: freed.whiten(@score)[last], weights }
}

// `score` is the sum of some likelihoods' scores, each multiplied by its weights.
pub data Contrast { score: F64, weights: List<List<F64>> }

pub fn Evidence.of(sloped: Likelihood, factor: Size, free: [Size]) -> Evidence {
  others = line_columns(sloped, free.filter(other => other != factor))
  evidence_beyond(sloped, factor, Cholesky.of(sloped.information, others))
}

// The same for each free factor in turn, in far less time if there are many.
pub fn Evidence.of_each(sloped: Likelihood, free: [Size]) -> List<Evidence> {
  if free.is_empty() { return [] }
  each_beyond(sloped, free, Cholesky.of(sloped.information, []))
}

// Each half of the factors shares the work of allowing for the other half.
fn each_beyond(sloped: Likelihood, factors: [Size], take others: Cholesky) -> List<Evidence> {
  require factors.size > 0

  decreases factors.size
  claim terminates

  if factors is [factor] { return [evidence_beyond(sloped, factor, others)] }

  left = factors[..factors.size / 2]
  right = factors[factors.size / 2..]
  with_right = (copy others).extended(sloped.information, line_columns(sloped, right))
  with_left = others.extended(sloped.information, line_columns(sloped, left))

  // allow(deep-input): each level halves the factors.
  each_beyond(sloped, left, with_right) + each_beyond(sloped, right, with_left)
}

// The factor's columns come last, so whatever it shares with the others is put down to them.
fn evidence_beyond(sloped: Likelihood, factor: Size, take others: Cholesky) -> Evidence {
  shared = others.columns.size
  own = line_columns(sloped, [factor])
  all = others.extended(sloped.information, own)
  if not all.columns.has(factor) { return Evidence.blank(sloped) }

  score = all.whiten(sloped.score)
  rows = own.map(column => all.whiten(sloped.information.row(column)))
  weights =
    rows.map(row => all.back_substitute(vectors.zeros(shared) + row[shared..], sloped.score.size))
  Evidence {
    score: rows.map(row => math.dot(row[shared..], score[shared..])),
    information: Symmetric.filled_by(2, (a, b) => math.dot(rows[a][shared..], rows[b][shared..])),
    sources: [Source { for_coefficient: weights[0], for_slope: weights[1] }],
  }
}
