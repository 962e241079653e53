// Moves the stages' coefficients to those that suit their own events.

import ./climbs { Climb }
import ./histories { History, Piece }
import ./stages { Stage, total }
import ./vectors

// A refit stops within this many standard errors of its best, so that an effect that's infinite
// within a stage isn't chased. It can't be much looser: while a long tail dominates the
// information, the best looks near although it's far off.
const refit_slack = 1.0

// The same for a coefficient that's held steady. At 1, a rare factor is doubted too often.
const hold_slack = 2.0

// Moves these factors' coefficients to those that suit this stage. Far from those, the wrong cases
// get the weight in each risk set, and that looks like a change in every related factor's effect.
pub fn refit(history: History, take start: Stage, factors: [Size]) -> Stage {
  claim identical(result.places(), (old start).places())

  climb_together(history, [start], factors, refit_slack)[0]
}

// Gives one factor the same coefficient in all of a pool's stages. It starts from the pool's own,
// and moves to suit them all. That may be far off, since it makes up for the others' drifts.
pub fn hold(history: History, stages: [Stage], factor: Size) -> List<Stage> {
  claim has_windows_of(result, stages)

  at_peak = stages.map(stage => moved(history, stage, piece => {
    var coefficients = copy piece.coefficients
    coefficients[factor] = history.coefficients[piece.pool][factor]
    coefficients
  }))

  climb_together(history, at_peak, [factor], hold_slack)
}

// Takes the same steps uphill in all of the stages.
fn climb_together(
  history: History,
  take start: List<Stage>,
  factors: [Size],
  slack: F64,
) -> List<Stage> {
  claim has_windows_of(result, old start)

  var stages = start
  var climb = Climb.from(total(stages), factors, slack)
  while climb.next_step() is some(step) {
    next = stages.map(stage => moved(history, stage, piece => {
      vectors.sum(piece.coefficients, step[..piece.coefficients.size])
    }))

    if climb.accepts(total(next)) { stages = next }
  }

  stages
}

fn moved(history: History, stage: Stage, coefficients_of: fn(Piece) -> List<F64>) -> Stage {
  claim identical(result.places(), stage.places())

  pieces = stage.pieces.map(piece => Piece { ..piece, coefficients: coefficients_of(piece) })
  if pieces == stage.pieces { stage } else { Stage.of(history, stage.track, pieces) }
}

spec fn has_windows_of(after: [Stage], before: [Stage]) -> Bool {
  identical(after.map(stage => stage.places()), before.map(stage => stage.places()))
}
