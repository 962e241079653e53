// Twenty-one subscribers on three plans, which several tests use.

import ../cox { Model, Options, Span, fit }
import ./samples { censored, event }

pub type Plan = basic | plus | pro

// A factor for each of the `coded` plans, which is 1 on that plan and 0 otherwise.
pub fn Plan.factors(self, coded: [Plan]) -> List<F64> { coded.map(plan => F64(Int(plan == self))) }

// Each plan goes without a factor in turn, and then none does.
pub const codings: List<List<Plan>> = [
  [:plus, :pro],
  [:basic, :pro],
  [:basic, :plus],
  [:basic, :plus, :pro],
]

// The first factor stays, and the second is the position of a plan.
pub fn recoded(factors: [F64], coded: [Plan]) -> List<F64> {
  plan = Plan.all[factors[1].to_int() else panic("it's whole")]
  factors[..1] + plan.factors(coded)
}

pub fn on_plan(plan: Plan, coded: [Plan]) -> List<Span> {
  (canceled, stayed): (List<Int>, List<Int>) = match plan {
    :basic => ([7, 11], [12])
    :plus => ([3, 5, 6, 8, 9, 10], [4, 12, 12])
    :pro => ([1, 1, 2, 2, 3, 4, 5, 7], [6])
  }

  canceled.map(time => event(F64(time), plan.factors(coded)))
    + stayed.map(time => censored(F64(time), plan.factors(coded)))
}

pub fn subscribers(coded: [Plan]) -> List<Span> { Plan.all.flat_map(plan => on_plan(plan, coded)) }

pub fn by_plan(coded: [Plan], spans: [Span], options: Options = Options {}) -> Model {
  fit(coded.map(plan => "{plan.name}"), spans, options)
}
