// Observation spans, and the rule for when one is at risk.

// How a span ends. It's censored if the case was still going, whether or not another span follows.
pub type Outcome = event | censored

// A stretch of time over which one case was watched and its factors stayed the same. A case whose
// factors change has one span for each stretch.
pub data Span {
  start: F64 = 0.0,
  stop: F64,
  outcome: Outcome,
  factors: List<F64>,
  stratum: Text = "",
  case: Text = "",  // The name of the case, such as a machine's serial number. Empty is unnamed.
}

pub fn Span.is_named(self) -> Bool { not @case.is_empty() }

pub fn Span.is_at_risk(self, time: F64) -> Bool { @start < time <= @stop }

pub fn Span.event_time(self) -> F64? {
  if @outcome == :event { @stop } else { none }
}

pub fn Span.has_event_at(self, time: F64) -> Bool { @outcome == :event and @stop == time }

// Whether the case was at risk at this time, and came through it.
pub fn Span.survives(self, time: F64) -> Bool { @is_at_risk(time) and not @has_event_at(time) }

// Cuts the span in two, so that a factor can change at `time`. The outcome goes to the second
// piece. Returns none unless the time is strictly inside the span.
pub fn Span.split_at(self, time: F64) -> (Span, Span)? {
  claim (result is not none) == (@start < time < @stop)

  if not (@start < time < @stop) { return none }
  (Span { ..self, stop: time, outcome: :censored }, Span { ..self, start: time })
}

// Why a span or a list of factors can't be used.
pub table Flaw       | description: Str {
  time_not_finite    | "has a time that isn't a finite number"
  stops_before_start | "stops before it starts"
  event_at_start     | "has its event at its start, before it's at risk"
  wrong_factor_count | "doesn't have one value for each factor"
  factor_not_finite  | "has a factor that isn't a finite number"
}

pub spec fn is_sound(span: Span, factor_count: Int) -> Bool {
  span.start.is_finite()
    and span.stop.is_finite()
    and span.start <= span.stop
    and (span.outcome == :censored or span.start < span.stop)
    and span.factors.size == factor_count
    and span.factors.all(value => value.is_finite())
}

// As much of being sound as joining relies on.
pub spec fn is_well_formed(span: Span) -> Bool {
  span.start.is_finite()
    and span.stop.is_finite()
    and span.start <= span.stop
    and has_finite_factors(span)
}

pub spec fn are_sound_factors(factors: [F64], factor_count: Int) -> Bool {
  factors.size == factor_count and factors.all(value => value.is_finite())
}

// Whether this is what's wrong with a list of factors that isn't sound.
pub spec fn is_factor_flaw(flaw: Flaw, factors: [F64], factor_count: Int) -> Bool {
  flaw
    == if factors.size != factor_count { Flaw.wrong_factor_count } else { Flaw.factor_not_finite }
}

pub spec fn has_finite_factors(span: Span) -> Bool { span.factors.all(value => value.is_finite()) }

pub fn find_flaw(span: Span, factor_count: Size) -> Flaw? {
  claim (result is none) == is_sound(span, factor_count)

  if not span.start.is_finite() or not span.stop.is_finite() { return :time_not_finite }
  if span.stop < span.start { return :stops_before_start }
  if span.has_event_at(span.start) { return :event_at_start }
  find_factor_flaw(span.factors, factor_count)
}

pub fn find_factor_flaw(factors: [F64], factor_count: Size) -> Flaw? {
  claim (result is none) == are_sound_factors(factors, factor_count)
  claim if result is some(flaw) { is_factor_flaw(flaw, factors, factor_count) }

  if factors.size != factor_count { return :wrong_factor_count }
  if factors.any(value => not value.is_finite()) { return :factor_not_finite }
  none
}
