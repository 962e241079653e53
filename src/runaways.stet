// Finds the effects that run toward infinity, and what's left to fit once they have.
//
// This goes by the order of the spans, and not by how large a coefficient gets. Along a direction
// with no upset, the likelihood rises forever. In the limit, a span only competes with those that
// rank level with it, which is an ordinary model with more strata.

import ./cohorts { Cohort }
import ./cones
import ./head_counts { Question }
import ./matrices { Symmetric }
import ./problems { FitProblem }
import ./ranking { Rank, Search }
import ./redundancy { Variation }
import ./spans { Span }
import ./vectors

// Which way more of a factor moves the event, when its effect has no bound.
pub type Runaway =
  // The multiplier runs toward infinity.
  | sooner
  // The multiplier runs toward 0, as for a group that had no events.
  | later
  // Other factors already decide the order of the events, so this one could run either way.
  | either_way

pub type Limit {
  // Those of one stratum are next to each other.
  pub readonly cohorts: List<Cohort>,
  // What varies within those cohorts' risk sets.
  pub readonly variation: Variation,
  // One for each factor.
  pub readonly fates: List<Fate>,
}

pub type Fate = finite | infinite(Runaway) | redundant

// A direction of length 1 that moves a coefficient by less than this only does so by rounding.
const least_movement = 1e-10

// `information` is the strata's where every coefficient is 0.
pub fn Limit.of(take strata: List<Cohort>, factor_count: Size, information: Symmetric) -> Limit {
  claim if succeeds { is_split_from(result.cohorts, old strata) }

  whole = Variation.of(strata, factor_count)

  // Its rounding could order the events in one search, and pass for a tie in the next.
  if whole.find_near_copy(information) is some(factor) { fail FitProblem.nearly_redundant(factor) }

  first = endless_direction(strata, whole) else {
    fates = List<Fate>.filled_by(factor_count, factor => if whole.free.has(factor) {
      :finite
    } else {
      :redundant
    })

    return Limit { cohorts: strata, variation: whole, fates }
  }

  (tiers, variation) = follow(first, strata, whole)
  var open = List<List<F64>>()
  fates =
    List.filled_by(factor_count, factor => fate_of(factor, strata, whole, variation, edit open))
  Limit { cohorts: tiers, variation, fates }
}

// A direction in which the likelihood rises forever. None of the upsets points against such a
// direction, and they can't all be square to it, so it leans toward their sum.
fn endless_direction(groups: [Cohort], variation: Variation) -> List<F64>? {
  var target = vectors.zeros(variation.factor_count())
  for upset in variation.upsets { vectors.add_scaled(edit target, upset, 1.0) }
  var search = Search { cohorts: groups }
  cones.nearest_open(target, direction => vectors.normalized(try search.next(direction)))
}

// Goes to the limit along this direction, and then along any that's still endless there.
fn follow(direction: [F64], groups: [Cohort], before: Variation) -> (List<Cohort>, Variation) {
  decreases before.free.size
  claim terminates
  claim if succeeds { is_split_from(result.0, groups) }

  var tiers = List<Cohort>()
  for cohort in groups { tiers.append(tiers_of(cohort, direction)) }

  after = Variation.of(tiers, direction.size)
  if after.free.size >= before.free.size {
    // A factor that was redundant among more spans can only have been so to within its rounding.
    freed = after.free.first_where(factor => not before.free.has(factor))
    fail FitProblem.nearly_redundant(freed else fail FitProblem.ill_conditioned)
  }

  next = endless_direction(tiers, after) else return (tiers, after)

  // allow(deep-input): each level uses up at least one factor.
  follow(next, tiers, after)
}

// Splits a cohort into the groups that rank level along a direction.
fn tiers_of(cohort: Cohort, direction: [F64]) -> List<Cohort> {
  claim is_split_from(result, [cohort])

  var ranked =
    List.filled_by(cohort.spans.size, id => (Rank.of(cohort.spans[id].factors, direction), id))
  prove every question: Question {
    answer_among(question, cohort, ranked) == question.answer(cohort.spans)
  } by {
    count_is_by_ids(question, cohort, ranked)
  }

  ranked.sort_by(((rank, _)) => rank.low)

  var tiers = List<List<Span>>(), reach = -F64.infinity()
  for done, (rank, id) in ranked {
    invariant every tier in tiers {
      every span in tier { span.stratum == cohort.stratum() }
    }

    invariant every question: Question {
      tiers.sum(tier => question.answer(tier)) == answer_among(question, cohort, ranked[..done])
    }

    if rank.low > reach { tiers.push([]) }
    tiers[tiers.size - 1].push(cohort.spans[id])
    reach = max(reach, rank.high)
  }

  var kept = List<Cohort>()
  for done, tier in tiers {
    invariant every question: Question {
      is_kept(question, answer_in(question, kept), tiers[..done].sum(tier => question.answer(tier)))
    }

    if take Cohort.of(tier) is some(found) { kept.push(found) }
  }

  kept
}

// An effect is infinite if the whole data can see it and the limit can't. `open` has the directions
// with no upset that have been found so far.
fn fate_of(
  factor: Size,
  strata: [Cohort],
  whole: Variation,
  in_limit: Variation,
  edit open: List<List<F64>>,
) -> Fate {
  if not whole.free.has(factor) { return :redundant }

  is_lost = in_limit.blind_spots.any(
    spot => whole.free.has(spot.factor)
      and (spot.factor == factor or spot.direction[factor].abs() > least_movement)
  )
  if not is_lost { return :finite }

  can_rise = can_run(factor, 1.0, strata, whole, edit open)
  can_fall = can_run(factor, -1.0, strata, whole, edit open)
  match (can_rise, can_fall) {
    (true, false) => :infinite(:sooner)
    (false, true) => :infinite(:later)
    (true, true) => :infinite(:either_way)
    (false, false) => fail FitProblem.ill_conditioned  // The two searches were rounded differently.
  }
}

// Whether some direction with no upset moves this coefficient this way, and no redundant one at
// all. A search takes many passes over the spans, but what it finds usually answers for about half
// of the other factors too.
fn can_run(
  factor: Size,
  sign: F64,
  strata: [Cohort],
  whole: Variation,
  edit open: List<List<F64>>,
) -> Bool {
  if open.any(direction => sign * direction[factor] > least_movement) { return true }

  target = vectors.scaled(vectors.axis(whole.factor_count(), factor), sign)
  var search = Search { cohorts: strata }
  found = cones.nearest_open(target, direction => {
    var upset = try search.next(direction)
    for spot in whole.blind_spots { upset[spot.factor] = 0.0 }
    vectors.normalized(upset)
  })

  open.push(found else return false)
  true
}

// Whether the tiers have all the cohorts' events, and put no case at risk more often than those do.
pub spec fn is_split_from(tiers: [Cohort], groups: [Cohort]) -> Bool {
  every question: Question {
    is_kept(question, answer_in(question, tiers), answer_in(question, groups))
  }
}

spec fn is_kept(question: Question, after: Int, before: Int) -> Bool {
  if question.role == :ending { after == before } else { after <= before }
}

spec fn answer_in(question: Question, groups: [Cohort]) -> Int {
  groups.sum(cohort => question.answer(cohort.spans))
}

spec fn answer_among(question: Question, cohort: Cohort, ranked: [(Rank, Int)]) -> Int {
  ranked.count(each => cohort.spans.get(each.1) is some(span) and question.counts(span))
}

proof fn count_is_by_ids(question: Question, cohort: Cohort, ranked: [(Rank, Int)]) {
  require ranked.size <= cohort.spans.size, every id, each in ranked { each.1 == id }
  decreases ranked.size
  claim answer_among(question, cohort, ranked) == question.answer(cohort.spans[..ranked.size])

  if ranked.size > 0 { count_is_by_ids(question, cohort, ranked[..ranked.size - 1]) }
}
