import ../tests/machines { six }
import ../tests/samples

fn stay_count(spans: [Span]) -> Size {
  Register.of(spans).stays(List<Size>.filled_by(spans.size, id => id)).size
}

test "a case's pieces are joined again, in any order" (seed: Int) {
  expect stay_count(samples.in_pieces(six(), seed)) == 24
}

test "pieces aren't joined across an event, a gap, or a change of factors or of case" {
  (early, late) = six()[10].split_at(3.0) else panic("B lasts until 6")
  expect stay_count([Span { ..early, outcome: :event }, late]) == 2
  expect stay_count([early, Span { ..late, start: 4.0 }]) == 2
  expect stay_count([early, Span { ..late, factors: [1.0, 9.0] }]) == 2
  expect stay_count([early, Span { ..late, case: "G" }]) == 2
}
