// Arithmetic on lists of floats.

import math

pub fn zeros(size: Size) -> List<F64> { List.filled(size, 0.0) }

pub fn axis(size: Size, index: Size) -> List<F64> {
  List.filled_by(size, i => if i == index { 1.0 } else { 0.0 })
}

pub fn length(vector: [F64]) -> F64 { math.dot(vector, vector).sqrt() }

pub fn scaled(vector: [F64], scale: F64) -> List<F64> { vector.map(value => value * scale) }

pub fn normalized(vector: [F64]) -> List<F64> { scaled(vector, 1.0 / length(vector)) }

pub fn sum(a: [F64], b: [F64]) -> List<F64> {
  require a.size == b.size

  List.filled_by(a.size, i => a[i] + b[i])
}

pub fn difference(a: [F64], b: [F64]) -> List<F64> {
  require a.size == b.size

  List.filled_by(a.size, i => a[i] - b[i])
}

// The point that's this share of the way from a to b.
pub fn blend(a: [F64], b: [F64], share: F64) -> List<F64> {
  require a.size == b.size

  List.filled_by(a.size, i => a[i] + share * (b[i] - a[i]))
}

pub fn add_scaled(edit total: [F64], vector: [F64], scale: F64) {
  require total.size == vector.size

  for i in 0..total.size { total[i] += scale * vector[i] }
}

// Brings new values into a weighted mean. The two shares add up to 1.
pub inline fn mix_in(edit mean: [F64], values: [F64], old_share: F64, new_share: F64) {
  require mean.size == values.size

  // Moving from the heavier side keeps an outlier of no weight from leaving its rounding behind.
  if old_share >= new_share {
    for i, value in values { mean[i] += new_share * (value - mean[i]) }
  } else {
    for i, value in values { mean[i] = value + old_share * (mean[i] - value) }
  }
}
