test "a problem says where it is" {
  expect "{FitProblem.bad_span(7, :stops_before_start)}" == "span 7 stops before it starts"
  expect "{FitProblem.mixed_naming(24)}"
    == "of spans 0 and 24, only one names its case: name all or none"
  overlap = FitProblem.overlap("A", 24, 3)
  expect "{overlap}" == `span 24 overlaps span 3, so the case "A" would be at risk twice at once`
  expect "{PredictionProblem.outside_follow_up(Interval { low: 0.0, high: 35.0 })}"
    == "the stratum was only watched from 0 to 35"
}

test "a refused comparison says which list is bad, and why" {
  expect "{ComparisonProblem.bad_first(:factor_not_finite)}"
    == "the first list has a factor that isn't a finite number"
  expect "{ComparisonProblem.bad_second(:wrong_factor_count)}"
    == "the second list doesn't have one value for each factor"
}
