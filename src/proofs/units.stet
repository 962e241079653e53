// The lemma that sorting spans by their positions keeps them all.

part of units

proof fn reordered_by_ids(moved: [Span], spans: [Span], order: [(F64, Int)], by_id: [(F64, Int)]) {
  require is_permutation(order, by_id), by_id.size == spans.size, moved.size == order.size
  require every id, each in by_id { each.1 == id }
  require every at, each in order { identical(some(moved[at]), spans.get(each.1)) }

  claim is_permutation(moved, spans)

  other = spans.first() else return
  prove identical(moved, order.map(each => spans.get(each.1) else other))

  // The spans are the same lookup, in the order of their ids.
  prove identical(spans, by_id.map(each => spans.get(each.1) else other))

  // And a lookup keeps a permutation.
  permutation_map(order, by_id, each => spans.get(each.1) else other)
}
