test "a problem says where it is" {
  expect "{FitProblem.bad_span(7, :stops_before_start)}" == "span 7 stops before it starts"
  expect "{PredictionProblem.outside_follow_up(Interval { low: 0.0, high: 35.0 })}"
    == "the stratum was only watched from 0 to 35"
}
