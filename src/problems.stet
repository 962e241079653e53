// The ways in which a call can fail.

// Spans and factors are given by their positions, counting from 0.
pub type FitProblem = nearly_redundant(Size) | ill_conditioned | out_of_steps(Size)

pub FitProblem is Shown {
  fn text(self) -> Text {
    match self {
      :nearly_redundant(factor) =>
        "factor {factor} is too close to a combination of the earlier ones to be told from them"
      :ill_conditioned => "rounding hides the best fit: look for a factor with extreme values"
      :out_of_steps(steps) => "the best fit wasn't reached within max_steps, which is {steps}"
    }
  }
}
