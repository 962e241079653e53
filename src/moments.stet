// The total risk of a set of spans, and the mean and scatter of their factors, weighted by risk.

import ./matrices { Symmetric }
import ./vectors

// Risks can be too large for a float, so `weight` and `scatter` are in units of exp(log_unit).
// Scatter is measured from the mean, so it keeps its digits when the mean is far from zero.
pub type Moments {
  pub readonly log_unit: F64,
  pub readonly weight: F64,
  pub readonly mean: List<F64>,
  pub readonly scatter: Symmetric,
}

pub fn Moments.empty(factor_count: Size) -> Moments {
  Moments {
    log_unit: -F64.infinity(),
    weight: 0.0,
    mean: vectors.zeros(factor_count),
    scatter: Symmetric.zero(factor_count),
  }
}

pub fn Moments.add(edit self, factors: [F64], log_risk: F64) {
  require factors.size == @mean.size

  if log_risk > @log_unit {
    shrink = (@log_unit - log_risk).exp()
    @weight *= shrink
    @scatter.scale(shrink)
    @log_unit = log_risk
  }

  added = (log_risk - @log_unit).exp()
  total = @weight + added
  old_share = @weight / total
  new_share = added / total
  @scatter.add_squared_gap(factors, @mean, added * old_share)
  @weight = total
  vectors.mix_in(edit @mean, factors, old_share, new_share)
}
