import ../tests/samples { censored, event }

test "each scale places the middle event where it should" {
  (scale, expected) = each(
    (TimeScale.rank, 0.5),
    (TimeScale.kaplan_meier, 0.2 / (1.0 - 0.8 / 3.0)),
    (TimeScale.time, 1.0 / 15.0),
    (TimeScale.log_time, 0.25),
  )

  sample = [16.0, 2.0, 1.0, 2.0].map(time => event(time, [])) + [censored(1.5, [])]
  timeline = Timeline.of(sample, scale)
  expect timeline.position(1.0) == 0.0 and timeline.position(16.0) == 1.0
  expect timeline.position(2.0).is_near(expected, 1e-12)
}

test "splitting the spans moves no event on any scale" (seed: Int) {
  scale = each(TimeScale.all)
  sample = samples.mixed(seed, 40)
  expect Timeline.of(samples.in_pieces(sample, seed), scale) == Timeline.of(sample, scale)
}

test "windows share out the events, and keep ties together" {
  timeline =
    Timeline.of([1.0, 2.0, 3.0, 3.0, 3.0, 3.0, 4.0, 5.0].map(time => event(time, [])), :time)
  expect timeline.divide(1) == [Window { first: 1.0, last: 5.0 }]
  expect timeline.divide(4).map(window => (window.first, window.last))
    == [(1.0, 2.0), (3.0, 3.0), (4.0, 5.0)]
}

test "the log scale needs events at positive times" {
  sample = [event(1.0, []), Span { ..event(0.0, []), start: -1.0 }]
  expect Timeline.of(sample, :log_time) fails :no_log_time(1)
}
