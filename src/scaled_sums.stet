// A sum of weights that are given as logarithms, and may be too large or small for a float.

// The sum is `size` times exp(log_unit), and the unit is the largest weight so far.
pub data ScaledSum { log_unit: F64 = -F64.infinity(), size: F64 = 0.0 }

// A weight in the sum's units, and the shares of the new sum that the old sum and it make up.
pub data Addition { size: F64, old_share: F64, new_share: F64 }

pub fn ScaledSum.of(log_weight: F64) -> ScaledSum { ScaledSum { log_unit: log_weight, size: 1.0 } }

pub fn ScaledSum.log(self) -> F64 { @log_unit + @size.ln() }

// If the unit has to grow, `rescale` is first called with what anything else that's kept in the
// same unit has to be multiplied by. It's inline since it runs for each span in each pass.
pub inline fn ScaledSum.add(edit self, log_weight: F64, rescale: fn(F64)) -> Addition {
  if log_weight > @log_unit {
    shrink = (@log_unit - log_weight).exp()
    @size *= shrink
    @log_unit = log_weight
    rescale(shrink)
  }

  (before, added) = (@size, (log_weight - @log_unit).exp())
  @size += added
  Addition { size: added, old_share: before / @size, new_share: added / @size }
}
