// How much of the hazard at one event time falls on a span, by the chosen handling of ties.

import ./likelihood { Ties, share_remaining }

// Each of the tied events is a draw from all the risk that's left. Risks are in units of
// exp(log_unit), and `survivors_risk` is that of all the spans that come through.
pub data Draws { log_unit: F64, survivors_risk: F64, on_survivor: Burden, on_ended: Burden }

// What a unit of a span's risk still counts for at each draw, over the total risk and over its
// square, summed over the draws.
pub data Burden { hazard: F64 = 0.0, squares: F64 = 0.0 }

// The first two arguments are the logarithms of each group's total risk.
pub fn Draws.of(log_survivors: F64, log_ended: F64, tied: Size, ties: Ties) -> Draws {
  log_unit = max(log_survivors, log_ended)
  survivors_risk = (log_survivors - log_unit).exp()
  ended_risk = (log_ended - log_unit).exp()

  var on_survivor = Burden {}, on_ended = Burden {}
  for earlier in 0..tied {
    remaining = share_remaining(ties, earlier, tied)
    total = survivors_risk + remaining * ended_risk
    on_survivor.add(1.0, total)
    on_ended.add(remaining, total)
  }

  Draws { log_unit, survivors_risk, on_survivor, on_ended }
}

fn Burden.add(edit self, counted: F64, total: F64) {
  @hazard += counted / total
  @squares += counted / (total * total)
}
