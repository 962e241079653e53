// Divides the events into stages. Each coefficient may follow a new line in each, so together they
// can follow a drift of any shape.

import math
import ./cases { Cases }
import ./climbs { Climb }
import ./cohorts { Cohort }
import ./draws { Ties }
import ./likelihood { Term, Likelihood }
import ./lines { Contrast, Tally }
import ./matrices { Rows }
import ./pools { Pool }
import ./risk_sets { Window, all_times }
import ./shares
import ./timelines { are_successive }
import ./vectors

// Some of one pool's event times, and the coefficients that it's given for those.
pub data Piece { pool: Size, window: Window, coefficients: List<F64> }

// `sloped` is the likelihood of the pieces' events at their coefficients, with slopes added. Their
// pools are all on this track.
pub data Stage { track: Size, pieces: List<Piece>, sloped: Likelihood }

// The data that a model was fitted to.
pub data History { cohorts: [Cohort], pools: [Pool], ties: Ties, cases: read Cases? }

// The other factors' lines use up about two events each in every stage, if risk sets are small.
const least_events_per_factor = 30

// More stages follow a sudden change better, but refitting each takes about half a pass over the
// spans.
const max_stages = 16

// A refit stops within this many standard errors of its best, so that an effect that's infinite
// within a stage isn't chased. It can't be much looser: while a long tail dominates the
// information, the best looks near although it's far off.
const refit_slack = 1.0

// The same for a coefficient that's held steady. At 1, a rare factor is doubted too often.
const hold_slack = 2.0

pub fn History.stages(self, factor_count: Size) -> List<Stage> {
  claim divide_pools(result, @pools)

  var all = List<Stage>(), done = Set<Size>()
  for at, pool in @pools {
    invariant every earlier in @pools[..at] { done.has(earlier.track) }
    invariant every i, each in @pools {
      every time in each.timeline.times { holding(all, i, time) == Int(done.has(each.track)) }
    }

    if done.has(pool.track) { continue }
    done.add(pool.track)
    all.append(@stages_of(pool.track, factor_count))
  }

  all
}

// Each stage has the same share of each pool's events, as nearly as their ties allow.
fn History.stages_of(self, track: Size, factor_count: Size) -> List<Stage> {
  claim every i, pool in @pools {
    every time in pool.timeline.times { holding(result, i, time) == Int(pool.track == track) }
  }

  event_count =
    @pools.sum(pool => if pool.track == track { pool.timeline.event_count() } else { 0 })
  count = stage_count(event_count, factor_count)
  var pieces = List.filled(count, List<Piece>())
  var tallies = List.filled(count, Tally.empty(@pools[0].coefficients.size))
  for pool in 0..@pools.size {
    invariant every i, each in @pools {
      every time in each.timeline.times {
        pieces.sum(run => holding_among(run, i, time)) == Int(i < pool and each.track == track)
      }
    }

    if @pools[pool].track != track { continue }

    Pool { timeline, coefficients, .. } = @pools[pool]
    windows = timeline.divide(count)
    runs = windows.map(window => timeline.run_at(window.first, count))
    spec before = pieces
    for at, window in windows {
      invariant every i: Int {
        every time: F64 {
          pieces.sum(run => holding_among(run, i, time))
            == before.sum(run => holding_among(run, i, time))
              + if i == pool { windows[..at].count(each => each.holds(time)) } else { 0 }
        }
      }

      pieces[runs[at]].push(Piece { pool, window, coefficients })
    }

    prove every time in timeline.times { windows.count(each => each.holds(time)) == 1 }

    @each_time(Piece { pool, window: all_times, coefficients }, (term, position) => {
      tallies[runs[find_window(windows, term.time)]].add(term.likelihood, position)
    })
  }

  var kept = List<Stage>()
  for run, own in pieces {
    invariant every i: Int {
      every time: F64 {
        holding(kept, i, time) == pieces[..run].sum(each => holding_among(each, i, time))
      }
    }

    if own.is_empty() { continue }
    kept.push(Stage { track, pieces: own, sloped: tallies[run].with_slopes() })
  }

  kept
}

// A refit picks a stage's events by its window, so the first tally has to pick the same ones.
fn find_window(windows: [Window], time: F64) -> Size {
  claim if are_successive(windows) {
    every i, window in windows {
      if window.holds(time) { result == i }
    }
  }

  windows.partition_point(window => window.last < time)
}

fn stage_count(event_count: Size, factor_count: Size) -> Size {
  if factor_count < 2 { return 1 }  // There's no other factor's drift to follow.
  (event_count / (least_events_per_factor * factor_count)).clamp(1, max_stages)
}

// Moves these factors' coefficients to those that suit this stage. Far from those, the wrong cases
// get the weight in each risk set, and that looks like a change in every related factor's effect.
pub fn History.refit(self, take start: Stage, factors: [Size]) -> Stage {
  claim identical(result.places(), (old start).places())

  @climb([start], factors, refit_slack)[0]
}

// Gives one factor the same coefficient in all of a pool's stages. It starts from the pool's own,
// and moves to suit them all. That may be far off, since it makes up for the others' drifts.
pub fn History.hold(self, stages: [Stage], factor: Size) -> List<Stage> {
  claim has_windows_of(result, stages)

  at_peak = stages.map(stage => @moved(stage, piece => {
    var coefficients = copy piece.coefficients
    coefficients[factor] = @pools[piece.pool].coefficients[factor]
    coefficients
  }))

  @climb(at_peak, [factor], hold_slack)
}

// Takes the same steps uphill in all of the stages.
fn History.climb(self, take start: List<Stage>, factors: [Size], slack: F64) -> List<Stage> {
  claim has_windows_of(result, old start)

  var stages = start
  var climb = Climb.from(total(stages), factors, slack)
  while climb.next_step() is some(step) {
    next = stages.map(stage => @moved(stage, piece => {
      vectors.sum(piece.coefficients, step[..piece.coefficients.size])
    }))

    if climb.accepts(total(next)) { stages = next }
  }

  stages
}

fn History.moved(self, stage: Stage, coefficients_of: fn(Piece) -> List<F64>) -> Stage {
  claim identical(result.places(), stage.places())

  pieces = stage.pieces.map(piece => Piece { ..piece, coefficients: coefficients_of(piece) })
  if pieces == stage.pieces { stage } else { @stage_of(stage.track, pieces) }
}

pub fn History.stage_of(self, track: Size, take pieces: List<Piece>) -> Stage {
  claim identical(result.pieces, old pieces)

  var tally = Tally.empty(pieces[0].coefficients.size)
  for piece in pieces {
    @each_time(piece, (term, position) => tally.add(term.likelihood, position))
  }

  Stage { track, pieces, sloped: tally.with_slopes() }
}

pub fn total(stages: [Stage]) -> Likelihood {
  var sum = copy stages[0].sloped
  for stage in stages[1..] { sum.add_scaled(stage.sloped, 1.0) }
  sum
}

// Whether each of each pool's event times is in exactly one piece of one stage.
pub spec fn divide_pools(stages: [Stage], pools: [Pool]) -> Bool {
  every i, pool in pools {
    every time in pool.timeline.times { holding(stages, i, time) == 1 }
  }
}

spec fn holding(stages: [Stage], pool: Int, time: F64) -> Int {
  stages.sum(stage => stage.places().count(place => place.0 == pool and place.1.holds(time)))
}

spec fn holding_among(pieces: [Piece], pool: Int, time: F64) -> Int {
  pieces.count(piece => piece.pool == pool and piece.window.holds(time))
}

pub spec fn Stage.places(self) -> [(Size, Window)] {
  @pieces.map(piece => (piece.pool, piece.window))
}

pub spec fn has_windows_of(after: [Stage], before: [Stage]) -> Bool {
  identical(after.map(stage => stage.places()), before.map(stage => stage.places()))
}

// Visits each of a piece's event times in each cohort, with its position on the pool's timeline.
fn History.each_time(self, piece: Piece, visit: fn(Term, F64)) {
  pool = @pools[piece.pool]
  for at in pool.cohorts {
    likelihood.each_term_within(piece.window, @cohorts[at], piece.coefficients, @ties, term => {
      visit(term, pool.timeline.position(term.time))
    })
  }
}

// Returns the scores of some contrasts, whose weights are for these stages. With names, each is
// scaled down to a variance of 1 if the squares of the cases' shares of it add up to more.
pub fn History.cautious_scores(self, stages: [Stage], contrasts: [Contrast]) -> List<F64> {
  named = @cases else return contrasts.map(contrast => contrast.score)
  if contrasts.is_empty() { return [] }

  var by_case = Rows.zero(named.at_peak.count, contrasts.size)
  var weighted = vectors.zeros(contrasts.size)
  for at, stage in stages {
    for piece in stage.pieces {
      shares.divide_pool(
        named.rosters,
        @pools[piece.pool],
        piece.window,
        piece.coefficients,
        @ties,
        (case, part) => {
          for i, contrast in contrasts { weighted[i] = math.dot(contrast.weights[at], part) }
          by_case.add(case, weighted)
        },
      )
    }
  }

  List.filled_by(
    contrasts.size,
    i => contrasts[i].score / max(1.0, by_case.sum_of_squares(i)).sqrt(),
  )
}

// Each case's share of the score with slopes, at each pool's own coefficients.
pub fn History.shares_in_pools(self, named: Cases) -> Rows {
  var by_case = Rows.zero(named.at_peak.count, named.at_peak.width)
  for pool in @pools {
    shares.divide_pool(named.rosters, pool, all_times, pool.coefficients, @ties, (case, part) => {
      by_case.add(case, part)
    })
  }

  by_case
}
