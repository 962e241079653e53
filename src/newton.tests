import ./spans { Span }
import ../tests/samples { censored, event }

fn best_coefficient(take sample: List<Span>, ties: Ties = :efron) -> F64 {
  climb(cohorts.by_stratum(sample), 1, [0], ties, 100).coefficients[0]
}

test "the leukemia trial has its published coefficients" {
  expect best_coefficient(samples.leukemia(), :efron).is_near(1.5721, 5e-5)
  expect best_coefficient(samples.leukemia(), :breslow).is_near(1.5092, 5e-5)
}

test "an outlier doesn't stop the climb early" {
  outlier = censored(40.0, [each(-1e4, -1e9, -1e14)])
  expect best_coefficient(samples.leukemia() + [outlier]).is_near(1.5721, 5e-5)
}

test "a rare, strong factor is fitted" {
  sample = [event(1.0, [0.0]), event(2.0, [1.0])] + List.filled(3000, censored(3.0, [0.0]))
  expect best_coefficient(sample).is_near((3000.0 * 3001.0).ln() / 2.0, 1e-9)
}

test "a climb that doesn't reach a peak fails" {
  endless = cohorts.by_stratum([event(1.0, [1.0]), censored(2.0, [0.0])])
  expect climb(endless, 1, [0], :efron, 60) fails :nearly_infinite(0)
}
