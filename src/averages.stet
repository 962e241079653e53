// A weighted mean of vectors, whose weights are given as logarithms.

import ./vectors

// The weights can be too large for a float, so `weight` is in units of exp(log_unit).
pub type Average { log_unit: F64, weight: F64, pub readonly mean: List<F64> }

pub fn Average.empty(size: Size) -> Average {
  Average { log_unit: -F64.infinity(), weight: 0.0, mean: vectors.zeros(size) }
}

pub fn Average.of(take values: List<F64>, log_weight: F64) -> Average {
  Average { log_unit: log_weight, weight: 1.0, mean: values }
}

pub fn Average.log_weight(self) -> F64 { @log_unit + @weight.ln() }

pub fn Average.add(edit self, values: [F64], log_weight: F64) {
  if log_weight == -F64.infinity() { return }

  if log_weight > @log_unit {
    @weight *= (@log_unit - log_weight).exp()
    @log_unit = log_weight
  }

  added = (log_weight - @log_unit).exp()
  total = @weight + added
  vectors.mix_in(edit @mean, values, @weight / total, added / total)
  @weight = total
}

pub fn Average.merge(edit self, other: Average) { @add(other.mean, other.log_weight()) }
