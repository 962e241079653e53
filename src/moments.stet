// The total risk of a set of spans, and the mean and scatter of their factors, weighted by risk.

import ./matrices { Symmetric }
import ./scaled_sums { ScaledSum }
import ./vectors

// The scatter is in the same unit as the risk. It's measured from the mean, so it keeps its digits
// when the mean is far from zero.
pub type Moments {
  pub readonly risk: ScaledSum,
  pub readonly mean: List<F64>,
  pub readonly scatter: Symmetric,
}

pub fn Moments.empty(factor_count: Size) -> Moments {
  Moments {
    risk: ScaledSum {},
    mean: vectors.zeros(factor_count),
    scatter: Symmetric.zero(factor_count),
  }
}

pub fn Moments.add(edit self, factors: [F64], log_risk: F64) {
  require factors.size == @mean.size

  added = @risk.add(log_risk, shrink => @scatter.scale(shrink))
  @scatter.add_squared_gap(factors, @mean, added.size * added.old_share)
  vectors.mix_in(edit @mean, factors, added.old_share, added.new_share)
}
