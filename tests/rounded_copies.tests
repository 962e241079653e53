// A rounded copy of a factor is left out or refused, and never makes a finite effect look infinite.

import ../cox { Span, fit }
import ./samples { multiplier }

fn by_age(places: Int) -> List<Span> {
  List.filled_by(20, i => {
    days = F64(7000 + 11_155 * i % 23_003)
    Span {
      stop: F64(i + 1),
      outcome: if i % 4 == 3 { :censored } else { :event },
      factors: [F64(Int(i == 0)), days, (days / 365.25).round_to(places)],
    }
  })
}

test "age in years is refused beside age in days, or is redundant if it has more places" {
  names: List<Text> = ["prototype", "days", "years"]
  expect fit(names, by_age(each(8, 9))) fails :nearly_redundant(2)

  model = fit(names, by_age(10))
  expect model.effects[0].estimate == :infinite(:sooner) and model.effects[2].estimate == :redundant
  days = multiplier(model, 1)
  expect days.value.is_near(1.000111, 5e-7) and days.p_value.is_near(0.036, 5e-4)
}
