const pump = Span { start: 2.0, stop: 5.0, outcome: :event, factors: [1.0], stratum: "north" }

test "a span is at risk after its start, up to and including its stop" {
  expect [1.0, 2.0, 2.5, 5.0, 5.5].filter(time => pump.is_at_risk(time)) == [2.5, 5.0]
  expect not pump.survives(5.0)
  expect Span { ..pump, outcome: :censored }.survives(5.0)
}

test "splitting leaves the event on the second piece" {
  (early, late) = pump.split_at(3.0) else panic("3 is inside the span")
  expect early == Span { ..pump, stop: 3.0, outcome: :censored }
  expect late == Span { ..pump, start: 3.0 }
  expect pump.split_at(each(2.0, 5.0, 9.0, F64.nan())) is none
}

test find_flaw {
  pump, 1                                  => none
  Span { ..pump, start: -3.0 }, 1          => none
  Span { ..pump, start: 5.0, outcome: :censored }, 1 => none
  Span { ..pump, start: F64.nan() }, 1     => :time_not_finite
  Span { ..pump, stop: F64.infinity() }, 1 => :time_not_finite
  Span { ..pump, start: 6.0 }, 1           => :stops_before_start
  Span { ..pump, start: 5.0 }, 1           => :event_at_start
  pump, 2                                  => :wrong_factor_count
  Span { ..pump, factors: [F64.nan()] }, 1 => :factor_not_finite
}
