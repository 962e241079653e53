// A weighted mean of vectors, whose weights are given as logarithms.

import ./scaled_sums { ScaledSum }
import ./vectors

pub type Average { weight: ScaledSum, pub readonly mean: List<F64> }

pub fn Average.empty(size: Size) -> Average {
  Average { weight: ScaledSum {}, mean: vectors.zeros(size) }
}

pub fn Average.of(take values: List<F64>, log_weight: F64) -> Average {
  Average { weight: ScaledSum.of(log_weight), mean: values }
}

pub fn Average.log_weight(self) -> F64 { @weight.log() }

pub fn Average.add(edit self, values: [F64], log_weight: F64) {
  if log_weight == -F64.infinity() { return }

  added = @weight.add(log_weight, _ => {})
  vectors.mix_in(edit @mean, values, added.old_share, added.new_share)
}

pub fn Average.merge(edit self, other: Average) { @add(other.mean, other.log_weight()) }
