// Divides the events into stages. Each coefficient may follow a new line in each, so together they
// can follow a drift of any shape. histories.stet shows how stages and their pieces nest.

import ./histories { History, Piece }
import ./likelihood { Likelihood }
import ./lines { Tally }
import ./pools { Pool, Track }
import ./risk_sets { Window }
import ./timelines { are_successive }

// `sloped` is the likelihood of the pieces' events at their coefficients, with slopes added. Their
// pools are all on this track.
pub data Stage { track: Track, pieces: List<Piece>, sloped: Likelihood }

// The other factors' lines use up about two events each in every stage, if risk sets are small.
const least_events_per_factor = 30

// More stages follow a sudden change better, but refitting each takes about half a pass over the
// spans.
const max_stages = 16

pub fn Stage.of(history: History, track: Track, take pieces: List<Piece>) -> Stage {
  claim identical(result.pieces, old pieces)

  var tally = Tally.empty(pieces[0].coefficients.size)
  for piece in pieces {
    history.each_term(piece, (term, position) => tally.add(term.likelihood, position))
  }

  Stage { track, pieces, sloped: tally.with_slopes() }
}

// The stages of every track, at each pool's own coefficients.
pub fn divide(history: History, free_count: Size) -> List<Stage> {
  claim divide_pools(result, history.pools)

  var all = List<Stage>(), done = Set<Track>()
  for at, pool in history.pools {
    invariant every earlier in history.pools[..at] { done.has(earlier.track) }
    invariant every i, each in history.pools {
      every time in each.timeline.times { holding(all, i, time) == Int(done.has(each.track)) }
    }

    if done.has(pool.track) { continue }
    done.add(pool.track)
    all.append(divide_track(history, pool.track, free_count))
  }

  all
}

// Each stage has the same share of each pool's events, as nearly as their ties allow.
fn divide_track(history: History, track: Track, free_count: Size) -> List<Stage> {
  claim every i, pool in history.pools {
    every time in pool.timeline.times { holding(result, i, time) == Int(pool.track == track) }
  }

  event_count =
    history.pools.sum(pool => if pool.track == track { pool.timeline.event_count() } else { 0 })
  count = stage_count(event_count, free_count)
  var pieces = List.filled(count, List<Piece>())
  var tallies = List.filled(count, Tally.empty(history.coefficients[0].size))
  for at, pool in history.pools {
    invariant every i, each in history.pools {
      every time in each.timeline.times {
        holding_in_all(pieces, i, time) == Int(i < at and each.track == track)
      }
    }

    if pool.track != track { continue }

    whole = history.all_of(at)
    windows = pool.timeline.divide(count)
    stage_numbers = windows.map(window => pool.timeline.run_at(window.first, count))
    add_pieces(edit pieces, whole, windows, stage_numbers)
    prove every time in pool.timeline.times { windows.count(each => each.holds(time)) == 1 }

    // `Stage.of` would do, but it takes a pass over the pool's spans for each stage.
    history.each_term(whole, (term, position) => {
      tallies[stage_numbers[find_window(windows, term.time)]].add(term.likelihood, position)
    })
  }

  without_empty_stages(track, pieces, tallies)
}

// Cuts a pool into a piece for each window, and adds that to the pieces of the window's stage.
fn add_pieces(
  edit pieces: List<List<Piece>>,
  whole: Piece,
  windows: [Window],
  stage_numbers: [Int],
) {
  claim every pool: Int {
    every time: F64 {
      holding_in_all(pieces, pool, time)
        == holding_in_all(old pieces, pool, time)
          + if pool == whole.pool { windows.count(each => each.holds(time)) } else { 0 }
    }
  }

  for at, window in windows { pieces[stage_numbers[at]].push(Piece { ..whole, window }) }
}

// Tied events stay together, which can leave a stage with none.
fn without_empty_stages(track: Track, pieces: [List<Piece>], tallies: [Tally]) -> List<Stage> {
  claim every pool: Int {
    every time: F64 {
      holding(result, pool, time) == holding_in_all(pieces, pool, time)
    }
  }

  var kept = List<Stage>()
  for at, own in pieces {
    invariant every pool: Int {
      every time: F64 {
        holding(kept, pool, time) == holding_in_all(pieces[..at], pool, time)
      }
    }

    if own.is_empty() { continue }
    kept.push(Stage { track, pieces: own, sloped: tallies[at].with_slopes() })
  }

  kept
}

// A refit picks a stage's events by its window, so the first tally has to pick the same ones.
fn find_window(windows: [Window], time: F64) -> Size {
  claim if are_successive(windows) {
    every i, window in windows {
      if window.holds(time) { result == i }
    }
  }

  windows.partition_point(window => window.last < time)
}

fn stage_count(event_count: Size, free_count: Size) -> Size {
  if free_count < 2 { return 1 }  // There's no other factor's drift to follow.
  (event_count / (least_events_per_factor * free_count)).clamp(1, max_stages)
}

pub fn total(stages: [Stage]) -> Likelihood {
  var sum = copy stages[0].sloped
  for stage in stages[1..] { sum.add_scaled(stage.sloped, 1.0) }
  sum
}

// Whether each of each pool's event times is in exactly one piece of one stage.
pub spec fn divide_pools(stages: [Stage], pools: [Pool]) -> Bool {
  every i, pool in pools {
    every time in pool.timeline.times { holding(stages, i, time) == 1 }
  }
}

spec fn holding(stages: [Stage], pool: Int, time: F64) -> Int {
  stages.sum(stage => stage.places().count(place => place.0 == pool and place.1.holds(time)))
}

spec fn holding_in_all(by_stage: [List<Piece>], pool: Int, time: F64) -> Int {
  by_stage.sum(pieces => pieces.count(piece => piece.pool == pool and piece.window.holds(time)))
}

pub spec fn Stage.places(self) -> [(Size, Window)] {
  @pieces.map(piece => (piece.pool, piece.window))
}
