// A fit's data, laid out for the test of steadiness.
//
// The cases nest in this way:
// - A *cohort* is a stratum's spans, or a part of them if an infinite effect has split it.
// - A *pool* has the cohorts of one large stratum, or of all the small ones. It has one timeline,
//   and its own coefficients.
// - A *track* has one major pool, or all the minor ones.
// - A *side* has the tracks on which one factor harms, or those on which it helps. Usually there's
//   just one side, with every track.
//
// Time cuts across them. A track's events are divided into *stages*, from early to late, and a
// stage has one *piece* of each of the track's pools. A piece is a window on that pool's own
// timeline.
//
//                            stage 1   stage 2   stage 3
//     a major track  pool 0   piece     piece     piece
//
//                            stage 4   stage 5
//     the minor one  pool 1   piece     piece
//                    pool 2   piece     piece

import ./cases { Cases }
import ./cohorts { Cohort, have_events_from }
import ./draws { Ties }
import ./inputs { Options }
import ./likelihood { Term }
import ./newton { Point }
import ./pool_coefficients
import ./pools { Pool }
import ./risk_sets { Window, all_times }
import ./shares
import ./spans { Span }
import ./timelines { Timeline }

pub type History {
  pub readonly cohorts: [Cohort],
  pub readonly pools: List<Pool>,
  pub readonly coefficients: List<List<F64>>,  // Each pool's own.
  pub readonly cases: read Cases?,
  ties: Ties,
}
  // Each cohort is in exactly one pool, whose timeline has its event times.
  claim pools.are_pools_of(@pools, @cohorts)

// Some of one pool's event times, and the coefficients that it's given for those.
pub data Piece { pool: Size, window: Window, coefficients: List<F64> }

// `overall` is the timeline of all the spans.
pub fn History.of(
  spans: [Span],
  take overall: Timeline,
  cohorts: [Cohort],
  peak: Point,
  cases: read Cases?,
  options: Options,
) -> History {
  proved require every span in spans { span.stop.is_finite() }
  proved require every span in spans { span.outcome == :censored or overall.times.has(span.stop) }
  proved require have_events_from(cohorts, spans)

  claim if succeeds { identical(result.cohorts, cohorts) }
  claim if succeeds {
    every span in spans {
      span.outcome == :censored or any pool in result.pools { pool.timeline.times.has(span.stop) }
    }
  }

  pooled = pools.of(spans, overall, cohorts, peak.information.columns.size, options.time_scale)
  coefficients = pool_coefficients.of(pooled, cohorts, peak, options.ties)
  History { cohorts, pools: pooled, coefficients, cases, ties: options.ties }
}

// All of a pool's times, at its own coefficients.
pub fn History.all_of(self, pool: Size) -> Piece {
  Piece { pool, window: all_times, coefficients: @coefficients[pool] }
}

// Visits each of a piece's event times in each cohort, with its position on the pool's timeline.
pub fn History.each_term(self, piece: Piece, visit: fn(Term, F64)) {
  pool = @pools[piece.pool]
  for at in pool.cohorts {
    likelihood.each_term_within(piece.window, @cohorts[at], piece.coefficients, @ties, term => {
      visit(term, pool.timeline.position(term.time))
    })
  }
}

// Gives out these pieces' score with slopes among the named cases, as `shares.divide` does.
pub fn History.each_share(self, named: Cases, pieces: [Piece], credit: fn(Size, [F64])) {
  for piece in pieces {
    pool = @pools[piece.pool]
    for at in pool.cohorts {
      roster = named.rosters[at..][..1]
      shares.divide(roster, piece.window, piece.coefficients, pool.timeline, @ties, credit)
    }
  }
}
