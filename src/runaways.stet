// Finds the effects that run toward infinity, and what's left to fit once they have.
//
// This goes by the order of the spans, and not by how large a coefficient gets. Along a direction
// with no upset, the likelihood rises forever. In the limit, a span only competes with those that
// rank equal to it, which is an ordinary model with more cohorts. They're `whole` before an
// infinite effect has split them, when there's one for each stratum.

part proofs/runaways

import ./cohorts { Cohort }
import ./cones
import ./head_counts { Question }
import ./matrices { Symmetric }
import ./problems { FitProblem }
import ./ranking { Rank, Search }
import ./redundancy { Variation }
import ./spans { Span }
import ./vectors

// Which way more of a factor moves the event, when its effect has no bound.
pub type Runaway =
  // The multiplier runs toward infinity.
  | sooner
  // The multiplier runs toward 0, as for a group that had no events.
  | later
  // Other factors already decide the order of the events, so this one could run either way.
  | either_way

pub type Limit {
  // Those of one stratum are next to each other.
  pub readonly cohorts: List<Cohort>,
  // What varies within those cohorts' risk sets.
  pub readonly variation: Variation,
  // One for each factor.
  pub readonly fates: List<Fate>,
}

pub type Fate = finite | infinite(Runaway) | redundant

// A direction of length 1 that moves a coefficient by less than this only does so by rounding.
const least_movement = 1e-10

// `information` is the whole cohorts' where every coefficient is 0.
pub fn Limit.of(take whole: List<Cohort>, information: Symmetric) -> Limit {
  claim if succeeds { is_split_from(result.cohorts, old whole) }
  claim if succeeds { has_spans_from(result.cohorts, old whole) }
  claim if succeeds { result.fates.size == information.size }

  factor_count = information.size
  at_first = Variation.of(whole, factor_count)

  // Its rounding could order the events in one search, and pass for a tie in the next.
  if at_first.find_near_copy(information) is some(factor) {
    fail FitProblem.nearly_redundant(factor)
  }

  direction = endless_direction(whole, at_first) else {
    fates = List<Fate>.filled_by(factor_count, factor => if at_first.free.has(factor) {
      :finite
    } else {
      :redundant
    })

    return Limit { cohorts: whole, variation: at_first, fates }
  }

  (split, variation) = follow(direction, whole, at_first)
  var open = List<List<F64>>()
  fates =
    List.filled_by(factor_count, factor => fate_of(factor, whole, at_first, variation, edit open))
  Limit { cohorts: split, variation, fates }
}

// A direction in which the likelihood rises forever. None of the upsets points against such a
// direction, and they can't all be square to it, so it leans toward their sum.
fn endless_direction(cohorts: [Cohort], variation: Variation) -> List<F64>? {
  var target = vectors.zeros(variation.factor_count())
  for upset in variation.upsets { vectors.add_scaled(edit target, upset, 1.0) }
  var search = Search { cohorts }
  cones.nearest_open(target, direction => vectors.normalized(try search.next(direction)))
}

// Goes to the limit along this direction, and then along any that's still endless there.
fn follow(direction: [F64], cohorts: [Cohort], before: Variation) -> (List<Cohort>, Variation) {
  decreases before.free.size
  claim terminates
  claim if succeeds { is_split_from(result.0, cohorts) }
  claim if succeeds { has_spans_from(result.0, cohorts) }

  var split = List<Cohort>()
  for cohort in cohorts { split.append(split_by_rank(cohort, direction)) }

  after = Variation.of(split, direction.size)
  if after.free.size >= before.free.size {
    // A factor that was redundant among more spans can only have been so to within its rounding.
    freed = after.free.first_where(factor => not before.free.has(factor))
    fail FitProblem.nearly_redundant(freed else fail FitProblem.ill_conditioned)
  }

  next = endless_direction(split, after) else return (split, after)

  // allow(deep-input): each level uses up at least one factor.
  follow(next, split, after)
}

// Splits a cohort into those whose spans rank equal along a direction.
fn split_by_rank(cohort: Cohort, direction: [F64]) -> List<Cohort> {
  claim is_split_from(result, [cohort])
  claim has_spans_from(result, [cohort])

  var ranked =
    List.filled_by(cohort.spans.size, id => (Rank.of(cohort.spans[id].factors, direction), id))
  prove every question: Question {
    answer_among(question, cohort, ranked) == question.answer(cohort.spans)
  } by {
    count_is_by_ids(question, cohort, ranked)
  }

  ranked.sort_by(((rank, _)) => rank.low)

  var by_rank = List<List<Span>>(), reach = -F64.infinity()
  for done, (rank, id) in ranked {
    invariant every equals in by_rank {
      every span in equals { is_among(span, cohort.spans) }
    }

    invariant every question: Question {
      by_rank.sum(equals => question.answer(equals))
        == answer_among(question, cohort, ranked[..done])
    }

    if rank.low > reach { by_rank.push([]) }
    by_rank[by_rank.size - 1].push(cohort.spans[id])
    reach = max(reach, rank.high)
  }

  var kept = List<Cohort>()
  for done, equals in by_rank {
    invariant every question: Question {
      is_kept(
        question,
        answer_in(question, kept),
        by_rank[..done].sum(equals => question.answer(equals)),
      )
    }

    if take Cohort.of(equals) is some(found) { kept.push(found) }
  }

  kept
}

// An effect is infinite if the whole data can see it and the limit can't. `open` has the directions
// with no upset that have been found so far.
fn fate_of(
  factor: Size,
  whole: [Cohort],
  at_first: Variation,
  in_limit: Variation,
  edit open: List<List<F64>>,
) -> Fate {
  if not at_first.free.has(factor) { return :redundant }

  is_lost = in_limit.blind_spots.any(
    spot => at_first.free.has(spot.factor)
      and (spot.factor == factor or spot.direction[factor].abs() > least_movement)
  )
  if not is_lost { return :finite }

  can_rise = can_run(factor, 1.0, whole, at_first, edit open)
  can_fall = can_run(factor, -1.0, whole, at_first, edit open)
  match (can_rise, can_fall) {
    (true, false) => :infinite(:sooner)
    (false, true) => :infinite(:later)
    (true, true) => :infinite(:either_way)
    (false, false) => fail FitProblem.ill_conditioned  // The two searches were rounded differently.
  }
}

// Whether some direction with no upset moves this coefficient this way, and no redundant one at
// all. A search takes many passes over the spans, but what it finds usually answers for about half
// of the other factors too.
fn can_run(
  factor: Size,
  sign: F64,
  whole: [Cohort],
  at_first: Variation,
  edit open: List<List<F64>>,
) -> Bool {
  if open.any(direction => sign * direction[factor] > least_movement) { return true }

  target = vectors.scaled(vectors.axis(at_first.factor_count(), factor), sign)
  var search = Search { cohorts: whole }
  found = cones.nearest_open(target, direction => {
    var upset = try search.next(direction)
    for spot in at_first.blind_spots { upset[spot.factor] = 0.0 }
    vectors.normalized(upset)
  })

  open.push(found else return false)
  true
}

// Whether the split cohorts have all the others' events, and put no case at risk more often.
pub spec fn is_split_from(split: [Cohort], cohorts: [Cohort]) -> Bool {
  every question: Question {
    is_kept(question, answer_in(question, split), answer_in(question, cohorts))
  }
}

// Whether each span of the split cohorts is one of the others'.
pub spec fn has_spans_from(split: [Cohort], cohorts: [Cohort]) -> Bool {
  every part in split {
    every span in part.spans {
      any cohort in cohorts { is_among(span, cohort.spans) }
    }
  }
}

spec fn is_among(span: Span, spans: [Span]) -> Bool {
  any other in spans { identical(other, span) }
}

spec fn is_kept(question: Question, after: Int, before: Int) -> Bool {
  if question.role == :ending { after == before } else { after <= before }
}

spec fn answer_in(question: Question, cohorts: [Cohort]) -> Int {
  cohorts.sum(cohort => question.answer(cohort.spans))
}
