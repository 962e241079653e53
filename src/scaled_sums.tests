test "weights too large for a float are summed, and a new unit is passed on" {
  var sum = ScaledSum {}, shrinks = List<F64>()
  _ = sum.add(5000.0, shrink => shrinks.push(shrink))
  _ = sum.add(5000.0, shrink => shrinks.push(shrink))
  last = sum.add(5000.0 + 6.0.ln(), shrink => shrinks.push(shrink))

  expect sum.log().is_near(5000.0 + 8.0.ln(), 1e-9)
  expect last.old_share.is_near(0.25, 1e-9) and last.new_share.is_near(0.75, 1e-9)
  expect shrinks is [first, second] and first == 0.0 and second.is_near(1.0 / 6.0, 1e-9)
}
