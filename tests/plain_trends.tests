// The staged test of steadiness, worked out the slow way. It calls none of the package's code, and
// has no tree, no windows and no Cholesky factors. Each event just has the number of its stage.

import big { Integer }
import ../cox { Drift, Options, Span, TimeScale }
import ./plain { total }
import ./plain_pools

pub data Verdict { drift: Drift, change: F64, chi_square: F64 }

pub data Findings {
  verdicts: List<Verdict>,
  overall: F64,
  // These say how much of the method a sample has tried.
  stage_count: Size,  // On the track that has most.
  minor_pools: Size,
  sided_trends: Size,
  steps_halved: Size,
}

// `earlier` of its pool's `pool_size` events came before it. A minor pool has no track of its own.
data Event { id: Size, position: F64, pool: Size, track: Size?, earlier: Size, pool_size: Size }
data Study { spans: [Span], options: read Options }

// It has coefficients for each pool.
data Stage { events: List<Event>, coefficients: List<List<F64>>, halved: Size = 0 }

// `peak` has the fitted coefficients. A p-value below the significance is a chi-square above
// `critical`. The significance has to be 0.05 if a trend has two sides.
pub fn findings(spans: [Span], peak: [F64], options: Options, critical: F64) -> Findings {
  study = Study { spans, options }
  pools = plain_pools.pools_of(spans, peak.size)
  by_pool =
    plain_pools.own_coefficients(pools.map(ids => ids.map(id => spans[id])), peak, options.ties)
  events = List
    .filled_by(pools.size, pool => pool_events(spans, pools[pool], pool, options.time_scale))
    .flat_map(each => each)
  tracks = events.group_by(event => event.track).values().map(track => divided(track, peak.size))
  at_peak = tracks.flat_map(each => each).map(part => Stage { events: part, coefficients: by_pool })
  suspects = study.suspects(at_peak)
  stages = at_peak.flat_map(stage => study.climb([stage], suspects, 1.0))

  var whole = study.sums(events, by_pool), overall = 0.0, by_cases = F64.infinity()
  for column in 0..2 * peak.size {
    if column == peak.size and study.is_named() {
      by_cases = plain.robust_statistic(whole.shares[peak.size..])
    }

    if column >= peak.size { overall += whole.chi_square(column) }
    whole = whole.without(column)
  }

  var sided_trends = 0
  verdicts = List.filled_by(peak.size, factor => {
    var held = copy stages
    for edit stage in held {
      for pool, own in by_pool { stage.coefficients[pool][factor] = own[factor] }
    }

    if suspects.has(factor) { held = study.climb(held, [factor], 4.0) }

    sides = study.sides(held, factor)
    sided_trends += sides.size - 1
    side = sides.max_by(each => own_part(study.sums_of_each(each), factor).without(0).chi_square(1))
      else panic("there's a side")
    unheld = stages.filter(stage => side.any(each => each.events == stage.events))

    own = own_part(study.sums_of_each(side), factor)
    slope = own.without(0)
    change = slope.score[1] / slope.information[1][1]
    average = study.mean_coefficient(side, factor).0
    first = average + (own.score[0] - change * own.information[0][1]) / own.information[0][0]
    drift: Drift = if slope.cautious_chi_square(1) <= [critical, critical_of_two][sides.size - 1] {
      :steady
    } else if study.is_reversed(unheld, factor, -first / change, critical) {
      :reverses
    } else if change * average < 0.0 {
      :fades
    } else {
      :grows
    }

    Verdict { drift, change, chi_square: slope.cautious_chi_square(1) }
  })

  Findings {
    verdicts,
    overall: min(overall, by_cases),
    stage_count: tracks.map(track => track.size).max() else 0,
    minor_pools: Set.of(events.filter(event => event.track is none).map(event => event.pool)).size,
    sided_trends,
    steps_halved: stages.sum(stage => stage.halved),
  }
}

// The chi-square that has a p-value of 0.025.
const critical_of_two = 5.023886187314888

// All the stages, unless the factor clearly harms on one track and helps on another.
fn Study.sides(self, held: [Stage], factor: Size) -> List<List<Stage>> {
  tracks = held.group_by(stage => stage.events[0].track).values()
  scores = tracks.map(track => {
    (mean, information) = @mean_coefficient(track, factor)
    mean * information.sqrt()
  })

  clear = suspicious.sqrt()
  if not (scores.any(score => score > clear) and scores.any(score => score < -clear)) {
    return [held]
  }

  var sides = List.filled(2, List<Stage>())
  for i, track in tracks { sides[Int(scores[i] > 0.0)].extend(track) }
  sides
}

// A factor's mean coefficient in some stages, by its information in each, and their total.
fn Study.mean_coefficient(self, stages: [Stage], factor: Size) -> (F64, F64) {
  weights = @sums_of_each(stages).map(sums => own_part([sums], factor).information[0][0])
  means = stages.map(stage => {
    pools = Set.of(stage.events.map(event => event.pool)).keys()
    pools.sum(pool => stage.coefficients[pool][factor]) / F64(pools.size)
  })

  (total(stages.size, i => weights[i] * means[i]) / weights.sum(), weights.sum())
}

fn Study.is_named(self) -> Bool { @spans[0].case != "" }

// A pool goes by rank if it has less than a sixteenth of the events, or if its scale runs out.
fn pool_events(spans: [Span], ids: [Size], pool: Size, scale: TimeScale) -> List<Event> {
  own = ids.map(id => spans[id])
  ended = ids.filter(id => spans[id].outcome == :event)
  is_major = 16 * ended.size >= plain.event_ids(spans).size
  placed = positions(own, if is_major and not runs_out(own, scale) { scale } else { :rank })
  List.filled_by(ended.size, i => Event {
    id: ended[i],
    position: placed[i],
    pool,
    track: if is_major { pool } else { none },
    earlier: ended.count(other => spans[other].stop < spans[ended[i]].stop),
    pool_size: ended.size,
  })
}

// Of each event, from 0 at the first to 1 at the last.
fn positions(spans: [Span], scale: TimeScale) -> List<F64> {
  times = plain.event_ids(spans).map(id => spans[id].stop)
  shares_lost = times.map(time => {
    tied = times.count(other => other == time)
    at_risk = spans.count(span => span.start < time <= span.stop)
    1.0 - (1.0 - F64(tied) / F64(at_risk)).pow(1.0 / F64(tied))
  })

  values = times.map(time => match scale {
    :rank => F64(times.count(other => other < time) + times.count(other => other <= time))
    :kaplan_meier => {
      var surviving = 1.0
      for i, other in times {
        if other < time { surviving *= 1.0 - shares_lost[i] }
      }

      1.0 - surviving
    }
    :time => time
    :log_time => time.ln()
  })

  sorted = values.sorted()
  (low, high) = (sorted[0], sorted[sorted.size - 1])
  values.map(value => if low == high { 0.0 } else { (value - low) / (high - low) })
}

// Whether it's the Kaplan-Meier scale, and more than a tenth of the events come when the survival
// is already below 1%. The survival is an exact fraction.
pub fn runs_out(spans: [Span], scale: TimeScale) -> Bool {
  if scale != :kaplan_meier { return false }

  events = plain.event_ids(spans).map(id => spans[id].stop).sorted()
  var above = Integer.from_int(1), below = Integer.from_int(1)
  for tied in events.chunks_by(time => time) {
    if above.mul_int(100).compare(below) < 0 {
      return 10 * events.count(time => time >= tied[0]) > events.size
    }

    at_risk = spans.count(span => span.start < tied[0] <= span.stop)
    above = above.mul_int(at_risk - tied.size)
    below = below.mul_int(at_risk)
  }

  false
}

// A track has up to 16 stages, with about 30 events for each factor. Tied events share a stage.
fn divided(events: [Event], factor_count: Size) -> List<List<Event>> {
  count = if factor_count == 1 { 1 } else { (events.size / (30 * factor_count)).clamp(1, 16) }
  var stages = List.filled(count, List<Event>())
  for event in events { stages[event.earlier * count / event.pool_size].push(event) }
  stages.filter(stage => not stage.is_empty())
}

// The chi-square that has a p-value of 0.01 with one degree of freedom.
const suspicious = 6.634897

// Whether a chi-square has a p-value below 0.01, by the series for the incomplete gamma function.
fn is_suspicious(chi_square: F64, degrees: Size) -> Bool {
  (a, x) = (F64(degrees) / 2.0, chi_square / 2.0)
  total(5000, n => ((a + F64(n)) * x.ln() - x - (a + F64(n) + 1.0).ln_gamma()).exp()) > 0.99
}

expect not is_suspicious(6.6348, 1) and is_suspicious(6.6350, 1)
expect not is_suspicious(30.5779, 15) and is_suspicious(30.5780, 15)

// The factors that seem to have a slope or to differ between stages, if the others are steady.
fn Study.suspects(self, at_peak: [Stage]) -> List<Size> {
  count = @spans[0].factors.size
  parts = @sums_of_each(at_peak)
  var slopes = added(parts)
  for factor in 0..count { slopes = slopes.without(factor) }

  List<Size>.filled_by(count, factor => factor).filter(factor => {
    between = total(parts.size, i => parts[i].chi_square(factor))
    slopes.chi_square(count + factor) > suspicious
      or (parts.size > 1 and is_suspicious(between, parts.size - 1))
  })
}

// Moves some coefficients uphill, alike in each stage, until the chi-square that's left is small.
fn Study.climb(self, take stages: List<Stage>, factors: [Size], small: F64) -> List<Stage> {
  var share = 1.0, here = added(@sums_of_each(stages))
  for _ in 0..20 {
    score = factors.map(a => here.score[a])
    step = plain.solve(factors.map(a => factors.map(b => here.information[a][b])), score)
    if total(factors.size, i => step[i] * score[i]) < small { break }

    var next = copy stages
    for edit stage in next {
      for edit own in stage.coefficients {
        for i, factor in factors { own[factor] += share * step[i] }
      }
    }

    there = added(@sums_of_each(next))
    if there.log_value > here.log_value {
      (stages, here, share) = (next, there, 1.0)
    } else {
      stages[0].halved += 1
      share /= 2.0
    }
  }

  stages
}

// Whether the factor has a significant effect before the crossing and after it, and they're
// opposed.
fn Study.is_reversed(self, stages: [Stage], factor: Size, crossing: F64, critical: F64) -> Bool {
  if not (0.0 < crossing < 1.0) { return false }

  halves = [false, true].map(
    is_late => own_part(
      stages.map(stage => {
        var coefficients = copy stage.coefficients
        for edit own in coefficients { own[factor] = 0.0 }
        @sums(stage.events.filter(event => (event.position > crossing) == is_late), coefficients)
      }),
      factor,
    )
  )

  halves.all(half => half.cautious_chi_square(0) > critical)
    and halves[0].score[0] * halves[1].score[0] < 0.0
}

// The log likelihood of some events, and its derivatives by each coefficient and then each slope.
// If the cases are named, `shares` has theirs of each score.
data Sums {
  log_value: F64 = 0.0,
  score: List<F64>,
  information: List<List<F64>>,
  shares: List<List<F64>>,
}

fn Study.sums(self, events: [Event], by_pool: [List<F64>]) -> Sums {
  count = by_pool[0].size
  draws = events.map(event => plain.draw_of(@spans, event.id, by_pool[event.pool], @options.ties))
  covariances = List.filled_by(count, a => List.filled_by(a + 1, b => {
    draws.map(draw => draw.covariance(@spans, a, b))
  }))

  Sums {
    log_value: plain.log_likelihood(draws),
    score: List.filled_by(2 * count, a => total(events.size, i => {
      events[i].position.powi(a / count) * draws[i].residual(@spans, a % count)
    })),
    information: List.filled_by(2 * count, a => List.filled_by(2 * count, b => {
      each_event = covariances[max(a % count, b % count)][min(a % count, b % count)]
      total(events.size, i => events[i].position.powi(a / count + b / count) * each_event[i])
    })),
    shares: List.filled_by(2 * count, a => {
      if not @is_named() { return [] }
      plain.shares(@spans, draws, a % count, i => events[i].position.powi(a / count))
    }),
  }
}

fn Study.sums_of_each(self, stages: [Stage]) -> List<Sums> {
  stages.map(stage => @sums(stage.events, stage.coefficients))
}

fn added(parts: [Sums]) -> Sums {
  size = parts[0].score.size
  Sums {
    log_value: parts.sum(part => part.log_value),
    score: List.filled_by(size, a => parts.sum(part => part.score[a])),
    information: List.filled_by(size, a => {
      List.filled_by(size, b => parts.sum(part => part.information[a][b]))
    }),
    shares: List.filled_by(size, a => added_shares(parts, a)),
  }
}

fn added_shares(parts: [Sums], column: Size) -> List<F64> {
  List.filled_by(parts[0].shares[column].size, case => parts.sum(part => part.shares[column][case]))
}

// A column with less information than this has only rounding, as a slope has at a single time.
const least_information = 1e-9

// Takes out all that one column can explain.
fn Sums.without(self, column: Size) -> Sums {
  pivot = @information[column]
  if pivot[column] < least_information { return self }

  ratios = pivot.map(cell => cell / pivot[column])
  Sums {
    score: List.filled_by(pivot.size, a => @score[a] - ratios[a] * @score[column]),
    information: List.filled_by(pivot.size, a => {
      List.filled_by(pivot.size, b => @information[a][b] - ratios[a] * pivot[b])
    }),
    shares: List.filled_by(@shares.size, a => {
      List.filled_by(@shares[a].size, case => @shares[a][case] - ratios[a] * @shares[column][case])
    }),
  }
}

fn Sums.chi_square(self, column: Size) -> F64 {
  information = @information[column][column]
  if information < least_information { 0.0 } else { @score[column].powi(2) / information }
}

// The same, with the squares of the cases' shares as the variance if that's larger.
fn Sums.cautious_chi_square(self, column: Size) -> F64 {
  by_cases = @shares[column].sum(share => share * share)
  if by_cases == 0.0 { return @chi_square(column) }
  min(@chi_square(column), @score[column].powi(2) / by_cases)
}

// Adds up what's left for one factor's coefficient and slope, once the others have had their own
// lines in each stage.
fn own_part(stages: [Sums], factor: Size) -> Sums {
  count = stages[0].score.size / 2
  left = stages.map(stage => {
    var sums = stage
    for column in 0..2 * count {
      if column % count != factor { sums = sums.without(column) }
    }

    sums
  })

  own = [factor, count + factor]
  Sums {
    score: own.map(a => total(left.size, i => left[i].score[a])),
    information: own.map(a => own.map(b => total(left.size, i => left[i].information[a][b]))),
    shares: own.map(a => added_shares(left, a)),
  }
}
