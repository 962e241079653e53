// Puts a fit into words.

import unicode
import ./effects { Effect }
import ./runaways { Runaway }
import ./trends { Drift }

pub const unplaced_change = "some effect changes over time, but the data can't say which"

// `is_changing` says that the test of all effects together is significant.
pub fn warnings(effects: [Effect], is_changing: Bool) -> List<Text> {
  spec is_unplaced = is_changing and not effects.any(is_drifting)

  claim if is_changing { result.any(line => line.contains("over time")) }
  claim every effect in effects { is_warned_of(effect, result) }
  claim if is_unplaced { result.has(unplaced_change) }
  claim result.size == effects.count(needs_warning) + Int(is_unplaced)

  var lines = effects.filter_map(warning)
  if is_changing and not effects.any(is_drifting) { lines.push(unplaced_change) }
  lines
}

fn is_drifting(effect: Effect) -> Bool {
  effect.estimate is :finite(_) and effect.trend is some(trend) and trend.drift != :steady
}

// Returns why an effect can't be taken as one steady multiplier, or none if it can.
fn warning(effect: Effect) -> Text? {
  claim (result is none) == (effect.estimate is :finite(_) and effect.trend?.drift == :steady)
  claim if result is some(line) { is_warning_of(effect, line) }
  claim if is_drifting(effect) { result is some(line) and line.contains("over time") }

  reason = match effect.estimate {
    :finite(_) => try drift_reason(effect.trend?.drift)
    :infinite(way) => runaway_reason(way)
    :redundant =>
      "it was left out, since within each risk set it's constant or follows from earlier factors"
  }

  // The prover has to be shown where the words are.
  prove if effect.estimate is :finite(_) and effect.trend is some(trend) {
    appears_at(reason, "over time", "its effect {trend.drift.name} ".size)
  }

  "{effect.name}: {reason}"
}

table drift_reason(drift: Drift?) -> Str? {
  some(:steady)   => none
  some(:fades)    => "its effect fades over time, so the multiplier is only an average"
  some(:grows)    => "its effect grows over time, so the multiplier is only an average"
  some(:reverses) => "its effect reverses over time, so the multiplier is only an average"
  none            => "the data can't show whether its effect holds steady"
}

table runaway_reason(way: Runaway) -> Str {
  :sooner     => "its multiplier runs toward infinity, so it has no interval"
  :later      => "its multiplier runs toward 0, so it has no interval"
  :either_way => "its multiplier could run toward 0 or infinity, so it has no interval"
}

// A table of the effects, followed by the number of named cases, if any, and the warnings.
pub fn summary(
  effects: [Effect],
  case_count: Size,
  warning_lines: [Text],
  confidence: F64,
) -> Text {
  var rows: List<List<Text>> = [
    ["factor", "multiplier", "{(100.0 * confidence).round_to(10)}% interval", "p", "over time"],
  ]
  rows.append(effects.map(row))

  var text = unicode.format_table(rows, [:left, :right, :right, :right])
  if case_count > 0 { text.add("\n{case_count.with_noun("case")}\n") }
  for line in warning_lines { text.add("\n{line}") }
  text.trim_end()
}

fn row(effect: Effect) -> List<Text> {
  match effect.estimate {
    :finite(multiplier) => [
      effect.name,
      number_text(multiplier.value),
      "{number_text(multiplier.interval.low)} to {number_text(multiplier.interval.high)}",
      if multiplier.p_value < 0.001 { "<0.001" } else { multiplier.p_value.to_fixed(3) },
      effect.trend?.drift.name else "untested",
    ]
    :infinite(_) => [effect.name, "unbounded"]
    :redundant => [effect.name, "redundant"]
  }
}

// Three places would hide a tiny multiplier, or one near 1, as for a factor in small units.
fn number_text(value: F64) -> Text {
  if value < 0.001 { return "<0.001" }
  if value > 1e6 { return ">1000000" }

  var places = 3
  while places < 15 and value != 1.0 and value.round_to(places - 1) == 1.0 { places += 1 }
  value.to_fixed(places)
}

pub spec fn needs_warning(effect: Effect) -> Bool {
  not (effect.estimate is :finite(_) and effect.trend?.drift == :steady)
}

// Whether one of the lines is the effect's warning, if it needs one.
pub spec fn is_warned_of(effect: Effect, lines: [Text]) -> Bool {
  not needs_warning(effect) or any line in lines { is_warning_of(effect, line) }
}

// Whether the line names the effect, and goes on to say what's wrong with it.
spec fn is_warning_of(effect: Effect, line: Text) -> Bool {
  finding: Str = match effect.estimate {
    :infinite(:sooner) => ": its multiplier runs toward infinity"
    :infinite(:later) => ": its multiplier runs toward 0"
    :infinite(:either_way) => ": its multiplier could run toward 0 or infinity"
    :redundant => ": it was left out"
    :finite(_) => match effect.trend?.drift {
      some(:fades) => ": its effect fades over time"
      some(:grows) => ": its effect grows over time"
      some(:reverses) => ": its effect reverses over time"
      some(:steady) => return false
      none => ": the data can't show"
    }
  }

  appears_at(line, effect.name, 0) and appears_at(line, finding, effect.name.size)
}
