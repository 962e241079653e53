import ./matrices { Symmetric }

// A likelihood that peaks at 8, and claims this much information where it really has 1.
fn at(coefficient: F64, information: F64) -> Likelihood {
  Likelihood {
    log_value: -(coefficient - 8.0).powi(2) / 2.0,
    score: [8.0 - coefficient],
    information: Symmetric.filled_by(1, (_, _) => information),
  }
}

fn steps_tried(information: F64) -> List<F64> {
  factors: List<Size> = [0]
  var climb = Climb.from(at(0.0, information), factors, 0.1), coefficient = 0.0, tried = List<F64>()
  while climb.next_step() is some(step) {
    tried.push(step[0])
    if climb.accepts(at(coefficient + step[0], information)) { coefficient += step[0] }
  }

  tried
}

test "a step that overshoots is halved, and the climb stops at the peak" {
  expect steps_tried(0.25) == [32.0, 16.0, 8.0]
}

test "a climb that only creeps is cut short" { expect steps_tried(100.0).size == max_tries }
