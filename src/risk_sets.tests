// With so few times, entries, events and censorings often tie.
type Tick = Int where 0 <= it <= 12
data Stay { start: Tick, length: Tick, has_event: Bool }

fn Stay.span(self) -> Span {
  Span {
    start: F64(@start - 4),
    stop: F64(@start - 3 + @length),
    outcome: if @has_event { :event } else { :censored },
    factors: [],
  }
}

// Each event time, with the spans that survive it and those that end at it.
fn listing(spans: [Span], window: Window = all_times) -> List<(Events, List<Size>)> {
  var sets = List<(Events, List<Size>)>()
  tree = RiskSets.of(spans) else return sets
  _ = tree.each_within(
    window,
    List<Size>(),
    (edit ids, id) => ids.push(id),
    (events, survivors) => { sets.push((events, survivors.sorted())) },
  )

  sets
}

test "the walk meets the risk sets that a search of every span finds" (stays: List<Stay>) {
  spans = stays.map(stay => stay.span())
  var expected = List<(Events, List<Size>)>()
  for tick in -4..25 {
    time = F64(tick)
    var ended = List<Size>(), survivors = List<Size>()
    for id, span in spans {
      if span.outcome == :event and span.stop == time {
        ended.push(id)
      } else if span.start < time and time <= span.stop {
        survivors.push(id)
      }
    }

    if not ended.is_empty() { expected.push((Events { time, ended }, survivors)) }
  }

  expect listing(spans) == expected
}

test "a window has just its own times' risk sets" (stays: List<Stay>, first: Tick, width: Tick) {
  spans = stays.map(stay => stay.span())
  window = Window { first: F64(first), last: F64(first + width) }
  expect listing(spans, window)
    == listing(spans).filter(((events, _)) => window.first <= events.time <= window.last)
}

test "a case that leaves at an event's time is at risk, and one that enters then isn't" {
  spans = [
    Span { stop: 3.0, outcome: :event, factors: [] },
    Span { stop: 3.0, outcome: :censored, factors: [] },
    Span { start: 3.0, stop: 9.0, outcome: :censored, factors: [] },
  ]

  expect listing(spans) == [(Events { time: 3.0, ended: [0] }, [1])]
}

test "zero and negative zero are one time" {
  spans = [0.0, -0.0, 0.0].map(stop => Span { start: -1.0, stop, outcome: :event, factors: [] })
  expect listing(spans) == [(Events { time: 0.0, ended: [0, 1, 2] }, [])]
}
