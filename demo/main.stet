// Simulates a fleet of pumps, and finds out what breaks them.

import cox { Period, Span }
import random

const months_watched = 36

// Returns a span for each month of one pump's life, since its load changes monthly. The truth is
// that each unit of load multiplies the risk by 1.5, that a rebuilt pump has 4 times the risk but
// only in its first year, and that the few pumps with a ceramic seal never break.
fn simulate_pump(edit rng: random.Rng) -> List<Span> {
  (site, site_hazard) = if rng.chance(0.5) { ("coast", 0.02) } else { ("inland", 0.01) }
  is_rebuilt = rng.chance(0.4)
  is_ceramic = rng.chance(0.02)
  age_at_entry = if rng.chance(0.25) { rng.below(12) } else { 0 }

  var spans = List<Span>()
  for month in age_at_entry..months_watched {
    load = 3.0 * rng.float()
    hazard = site_hazard * 1.5.pow(load) * if is_rebuilt and month < 12 { 4.0 } else { 1.0 }
    breaks = not is_ceramic and rng.chance(1.0 - (-hazard).exp())
    spans.push(Span {
      start: F64(month),
      stop: F64(month + 1),
      outcome: if breaks { :event } else { :censored },
      factors: [load, F64(Int(is_rebuilt)), F64(Int(is_ceramic))],
      stratum: site,
    })

    if breaks { break }
  }

  spans
}

fn print_two_year_survival(label: Str, curve: cox.Curve) {
  survival = curve.at(24.0) else panic("the pumps were watched for longer than two years")
  interval = survival.interval else panic("some pumps broke within two years")
  Console.print(
    "  {label}: {percent(survival.probability)} ({percent(interval.low)} to {percent(interval.high)})"
  )
}

fn percent(share: F64) -> Text { "{(100.0 * share).to_fixed(0)}%" }

fn main() {
  var rng = random.new(1), spans = List<Span>()
  for _ in 0..1000 { spans.append(simulate_pump(edit rng)) }

  model = cox.fit(["load", "rebuilt", "ceramic seal"], spans)
  Console.print(model.summary())

  Console.print("\nThe chance that a new pump at the coast lasts two years")
  print_two_year_survival("under a light load", model.survival([0.5, 0.0, 0.0], "coast"))

  plan = [
    Period { stop: 12.0, factors: [0.5, 0.0, 0.0], stratum: "coast" },
    Period { start: 12.0, stop: 24.0, factors: [3.0, 0.0, 0.0], stratum: "coast" },
  ]

  print_two_year_survival("with a heavy second year", model.survival_along(plan))
}
