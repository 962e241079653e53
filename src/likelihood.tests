import ./spans { Span }
import ../tests/plain
import ../tests/samples { censored, event }

test "the likelihood and its derivatives match the textbook formulas" (seed: Int, count: u8) {
  ties = each(Ties.all)
  sample = samples.mixed(seed, count % 50)
  coefficients = [0.8, -1.3]
  found = evaluate(cohorts.by_stratum(sample), coefficients, ties)
  draws = plain.draws(sample, coefficients, ties)

  expect found.log_value.is_near(plain.log_likelihood(draws), 1e-10)
  for a in 0..2 {
    expect found.score[a].is_near(plain.score(sample, draws, a), 1e-10)
    for b in 0..2 {
      expect found.information.at(a, b).is_near(plain.information(sample, draws, a, b), 1e-10)
    }
  }
}

test "a span of enormous risk leaves no trace on the risk sets before and after it" {
  usual: List<Span> = [event(1.0, [1.0]), event(5.0, [0.0]), censored(9.0, [1.0])]
  passing = Span { ..event(3.0, [1e6]), start: 2.0 }
  expect evaluate(cohorts.by_stratum(usual + [passing]), [1.0], :efron)
    == evaluate(cohorts.by_stratum(usual), [1.0], :efron)
}
