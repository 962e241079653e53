// A fit's options, and the checks on all that it's given.

import ./draws { Ties }
import ./problems { FitProblem }
import ./spans { Span, find_flaw, is_sound }
import ./timelines { TimeScale }

pub data Options {
  ties: Ties = :efron,
  confidence: F64 = 0.95,         // Of every interval.
  significance: F64 = 0.05,       // An effect isn't steady if its trend's p-value is below this.
  time_scale: TimeScale = :rank,  // On which trends are measured.
  max_steps: Size = 100,          // Of Newton's method, which usually takes fewer than 10.
}

pub fn check_options(options: Options) {
  claim succeeds == (0.0 < options.confidence < 1.0 and 0.0 < options.significance < 1.0)

  if not (0.0 < options.confidence < 1.0) { fail FitProblem.bad_confidence }
  if not (0.0 < options.significance < 1.0) { fail FitProblem.bad_significance }
}

pub fn check_names(names: [Text]) {
  claim succeeds == has_no_repeat(names)
  claim if fails {
    fails FitProblem.repeated_name(id) and id < names.size and names[..id].has(names[id])
  }

  for i, name in names {
    if names[..i].has(name) { fail FitProblem.repeated_name(i) }
  }
}

pub fn check_spans(spans: [Span], factor_count: Size) {
  spec are_sound = every span in spans { is_sound(span, factor_count) }
  claim succeeds == are_sound
  claim if not are_sound {
    fails FitProblem.bad_span(id, _) and is_first_unsound(spans, factor_count, id)
  }

  for id, span in spans {
    if find_flaw(span, factor_count) is some(flaw) { fail FitProblem.bad_span(id, flaw) }
  }
}

pub fn check_events(spans: [Span]) {
  claim succeeds == spans.any(span => span.outcome == :event)

  if spans.all(span => span.outcome == :censored) { fail FitProblem.no_events }
}

pub spec fn is_first_unsound(spans: [Span], factor_count: Int, id: Int) -> Bool {
  0 <= id < spans.size
    and not is_sound(spans[id], factor_count)
    and every earlier in spans[..id] { is_sound(earlier, factor_count) }
}

// Whether a fit can be asked for with these names and options.
pub spec fn is_well_asked(names: [Text], options: Options) -> Bool {
  0.0 < options.confidence < 1.0 and 0.0 < options.significance < 1.0 and has_no_repeat(names)
}

spec fn has_no_repeat(names: [Text]) -> Bool {
  every i in 0..names.size {
    every j in 0..i { names[i] != names[j] }
  }
}
