// The ways in which a call can fail.

import ./spans { Flaw }
import ./statistics { Interval }

// Spans and factors are given by their positions, counting from 0.
pub type FitProblem =
  | bad_confidence
  | bad_significance
  | repeated_name(Size)
  | bad_span(Size, Flaw)
  | mixed_naming(Size)
  // The case, the first span that overlaps an earlier one, and the first that it overlaps.
  | overlap(Text, Size, Size)
  | no_events
  | no_log_time(Size)
  | scale_runs_out
  | nearly_redundant(Size)
  | nearly_infinite(Size)
  | ill_conditioned
  | out_of_steps(Size)

pub FitProblem is Shown {
  fn text(self) -> Text {
    match self {
      :bad_confidence => "the confidence has to be between 0 and 1"
      :bad_significance => "the significance has to be between 0 and 1"
      :repeated_name(factor) => "factor {factor} has the same name as an earlier one"
      :bad_span(span, flaw) => "span {span} {flaw.description}"
      :mixed_naming(span) => "of spans 0 and {span}, only one names its case: name all or none"
      :overlap(case, span, earlier) =>
        "span {span} overlaps span {earlier}, so the case \"{case}\" would be at risk twice at once"
      :no_events => "no span ends in an event, so there's nothing to compare"
      :no_log_time(span) => "span {span} has its event at a time that has no logarithm"
      :scale_runs_out =>
        "the Kaplan-Meier scale runs out too early for this data: try the rank scale"
      :nearly_redundant(factor) =>
        "factor {factor} is too close to a combination of the earlier ones to be told from them"
      :nearly_infinite(factor) =>
        "factor {factor} has an effect so near to infinite that rounding hides its best value"
      :ill_conditioned => "rounding hides the best fit: look for a factor with extreme values"
      :out_of_steps(steps) => "the best fit wasn't reached within max_steps, which is {steps}"
    }
  }
}

// Periods are given by their positions, counting from 0.
pub type PredictionProblem =
  | no_periods
  | bad_period(Size, Flaw)
  | not_adjoining(Size)
  | unknown_stratum(Text)
  | outside_follow_up(Interval)
  | too_extreme
  | not_estimable(F64)

pub PredictionProblem is Shown {
  fn text(self) -> Text {
    match self {
      :no_periods => "there's no period to predict"
      :bad_period(period, flaw) => "period {period} {flaw.description}"
      :not_adjoining(period) => "period {period} doesn't start where the one before it stops"
      :unknown_stratum(stratum) => "no case was watched in the stratum \"{stratum}\""
      :outside_follow_up(watched) =>
        "the stratum was only watched from {watched.low} to {watched.high}"
      :too_extreme => "a factor is so far from the data that it overflows"
      :not_estimable(time) =>
        "at time {time}, the case's risk depends on an infinite or redundant effect"
    }
  }
}

pub type ComparisonProblem = bad_first(Flaw) | bad_second(Flaw) | not_estimable | too_extreme

pub ComparisonProblem is Shown {
  fn text(self) -> Text {
    match self {
      :bad_first(flaw) => "the first list {flaw.description}"
      :bad_second(flaw) => "the second list {flaw.description}"
      :not_estimable => "the ratio of the cases' risks depends on an infinite or redundant effect"
      :too_extreme => "the cases are so far apart that their comparison overflows"
    }
  }
}
