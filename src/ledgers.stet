// Follows each case's pull on the logarithm of a cumulative hazard, through the baseline alone.
//
// Every event moves the pull of every case at risk, which is too many to visit. But the sums that a
// variance needs move by sums over the risk set. So a case's own pull is only read on the way down
// to a node that lists it, and settled on the way back. That relies on its spans not overlapping.

import math
import ./draws { Draws, Ties }
import ./matrices { Rows }
import ./risk_sets { Events, RiskSets, Window }
import ./rosters { Roster }
import ./scaled_sums { ScaledSum }
import ./statistics { log_sum }
import ./vectors

// Sums over the cases: of their squared pulls, and of their pulls times those on the coefficients.
pub data PullSums { squares: F64, products: List<F64> }

// The event times in a window of one roster, and the log of the hazard that each of them adds.
pub data Stretch {
  roster: read Roster,
  window: Window,
  log_hazards: [F64],
  coefficients: [F64],
  on_coefficients: read Rows,  // Each case's pulls.
  ties: Ties,
}

pub type Ledger { log_hazard: F64, pulls: List<Pull>, sums: PullSums }

// A pull when it was last settled. It shrinks as the cumulative hazard grows from what it was then.
data Pull { size: F64 = 0.0, log_hazard: F64 = no_hazard }

// Unlike minus infinity, this can be subtracted from itself.
const no_hazard = -F64.max_value()

pub fn Ledger.new(case_count: Size, width: Size) -> Ledger {
  sums = PullSums { squares: 0.0, products: vectors.zeros(width) }
  Ledger { log_hazard: no_hazard, pulls: List.filled(case_count, Pull {}), sums }
}

// Starts afresh, after following only this roster.
pub fn Ledger.clear(edit self, roster: Roster) {
  @log_hazard = no_hazard
  @sums = PullSums { squares: 0.0, products: vectors.zeros(@sums.products.size) }
  for case in roster.cases { @pulls[case] = Pull {} }
}

// Returns the sums after each of the stretch's event times.
pub fn Ledger.follow(edit self, stretch: Stretch) -> List<PullSums> {
  var found = List<PullSums>()
  nobody = Survivors { products: vectors.zeros(@sums.products.size) }
  _ = @walk(stretch, stretch.roster.risk_sets, nobody, edit found)
  found
}

// Sums over some spans of their risks, which are all in the unit of the first: alone, squared,
// times their cases' pulls, and times their cases' pulls on the coefficients.
data Survivors {
  risk: ScaledSum = ScaledSum {},
  squares: F64 = 0.0,
  by_pull: F64 = 0.0,
  products: List<F64>,
}

fn Survivors.add(edit self, log_risk: F64, pull: F64, on_coefficients: [F64]) {
  added = @risk.add(log_risk, shrink => {
    @squares *= shrink * shrink
    @by_pull *= shrink
    for edit product in @products { product *= shrink }
  })

  @squares += added.size * added.size
  @by_pull += added.size * pull
  vectors.add_scaled(edit @products, on_coefficients, added.size)
}

// Returns the log of how far the node's times lower a survivor's pull, for each unit of its risk.
fn Ledger.walk(
  edit self,
  stretch: Stretch,
  node: RiskSets,
  above: Survivors,
  edit found: List<PullSums>,
) -> F64 {
  if node.is_outside(stretch.window) { return -F64.infinity() }

  var survivors = copy above
  log_risks = stretch.log_risks(node.survivors)
  for at, id in node.survivors {
    case = stretch.roster.cases[id]
    survivors.add(log_risks[at], @pull(case), stretch.on_coefficients.row(case))
  }

  log_fall = match node.below {
    :leaf(events) => {
      log_step = @step(stretch, events, survivors, stretch.log_hazards[found.size])
      found.push(@sums)
      log_step
    }
    :halves(early, late) => {
      before = @log_hazard
      log_early = @walk(stretch, early, survivors, edit found)
      between = @log_hazard
      survivors.by_pull = survivors.by_pull * (before - between).exp()
        - survivors.squares * (survivors.risk.log_unit + log_early).exp()
      log_late = @walk(stretch, late, survivors, edit found)
      log_sum(log_early + (between - @log_hazard), log_late)
    }
  }

  for at, id in node.survivors {
    @settle(stretch.roster.cases[id], -(log_risks[at] + log_fall).exp())
  }

  log_fall
}

// Adds one time's hazard, and settles with the spans that end at it. Its result is like `walk`'s.
fn Ledger.step(
  edit self,
  stretch: Stretch,
  events: Events,
  survivors: Survivors,
  log_added: F64,
) -> F64 {
  before = @log_hazard
  @log_hazard = log_sum(before, log_added)
  old_share = (before - @log_hazard).exp()
  log_new_share = log_added - @log_hazard

  log_risks = stretch.log_risks(events.ended)
  var log_ended = -F64.infinity()
  for log_risk in log_risks { log_ended = log_sum(log_ended, log_risk) }
  tied = Draws.of_logs(survivors.risk.log(), log_ended, log_risks.size, stretch.ties)
  (on_survivor, on_ended) = tied.burdens()
  hazard = on_survivor.hazard

  log_fall = log_new_share + (on_survivor.squares / hazard).ln() - tied.log_unit
  fall = (survivors.risk.log_unit + log_fall).exp()
  @sums.squares = old_share * (old_share * @sums.squares - 2.0 * fall * survivors.by_pull)
    + fall * fall * survivors.squares
  for i, edit product in @sums.products {
    product = old_share * product - fall * survivors.products[i]
  }

  for at, id in events.ended {
    case = stretch.roster.cases[id]
    by_risk = (log_risks[at] - tied.log_unit).exp() * on_ended.squares / hazard
    change = log_new_share.exp() * (1.0 / F64(log_risks.size) - by_risk)
    @sums.squares += change * (2.0 * @pull(case) + change)
    vectors.add_scaled(edit @sums.products, stretch.on_coefficients.row(case), change)
    @settle(case, change)
  }

  log_fall
}

fn Ledger.pull(self, case: Size) -> F64 {
  @pulls[case].size * (@pulls[case].log_hazard - @log_hazard).exp()
}

fn Ledger.settle(edit self, case: Size, change: F64) {
  @pulls[case] = Pull { size: @pull(case) + change, log_hazard: @log_hazard }
}

fn Stretch.log_risks(self, ids: [Size]) -> List<F64> {
  ids.map(id => math.dot(@roster.factors.row(id), @coefficients))
}
