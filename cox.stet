// Fits Cox proportional hazards models, to find which factors bring an event sooner.

pub module

import ./src/likelihood
import ./src/spans

pub type Span = spans.Span
pub type Outcome = spans.Outcome
pub type Flaw = spans.Flaw
pub type Ties = likelihood.Ties
