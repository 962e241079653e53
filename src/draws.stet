// Events that are tied at one time. Each is a draw from the risk that's left, which is that of the
// survivors and some share of that of the spans that end.

import ./scaled_sums { ScaledSum }

// How events at the same time are handled. Efron's way takes the tied cases out of the risk set a
// share at a time. Breslow's keeps them all in, which understates effects when ties are common.
pub type Ties = efron | breslow

// Risks are in units of exp(log_unit). `survivor_unit` and `ended_unit` are the units of the two
// sums that it was made from, and `survivors_risk` is that of all the spans that come through.
pub type Draws {
  pub readonly log_unit: F64,
  pub readonly survivor_unit: F64,
  pub readonly ended_unit: F64,
  pub readonly survivors_risk: F64,
  ended_size: F64,
  count: Size,
  ties: Ties,
}

// The draw after `earlier` others. `remaining` is the share of the ended spans' risk that still
// counts, and `total` is all the risk that it's drawn from.
pub data Draw { earlier: Size, remaining: F64, total: F64 }

pub inline fn Draws.of(survivors: ScaledSum, ended: ScaledSum, count: Size, ties: Ties) -> Draws {
  log_unit = max(survivors.log_unit, ended.log_unit)
  survivor_unit = (survivors.log_unit - log_unit).exp()
  Draws {
    log_unit,
    survivor_unit,
    ended_unit: (ended.log_unit - log_unit).exp(),
    survivors_risk: survivor_unit * survivors.size,
    ended_size: ended.size,
    count,
    ties,
  }
}

// The same, from just the logarithms of the two total risks.
pub fn Draws.of_logs(log_survivors: F64, log_ended: F64, count: Size, ties: Ties) -> Draws {
  Draws.of(ScaledSum.of(log_survivors), ScaledSum.of(log_ended), count, ties)
}

pub inline fn Draws.each(self, visit: fn(Draw)) {
  for earlier in 0..@count {
    remaining = match @ties {
      :efron => F64(@count - earlier) / F64(@count)
      :breslow => 1.0
    }

    total = @survivors_risk + @ended_unit * remaining * @ended_size
    visit(Draw { earlier, remaining, total })
  }
}

// How much of the time's hazard falls on a span. It's what a unit of the span's risk still counts
// for at each draw, over the total risk and over its square, summed over the draws.
pub data Burden { hazard: F64 = 0.0, squares: F64 = 0.0 }

pub fn Burden.add(edit self, counted: F64, draw: Draw) {
  @hazard += counted / draw.total
  @squares += counted / (draw.total * draw.total)
}

// The burden on a span that survives, and on one that ends.
pub fn Draws.burdens(self) -> (Burden, Burden) {
  var on_survivor = Burden {}, on_ended = Burden {}
  @each(draw => {
    on_survivor.add(1.0, draw)
    on_ended.add(draw.remaining, draw)
  })

  (on_survivor, on_ended)
}
