import ../tests/samples { event }

fn converted(values: [F64]) -> List<F64> {
  units = Units.of(values.map(value => event(1.0, [value])), 1)
  values.map(value => units.convert([value], "")[0])
}

test "a factor is measured from its median, in median distances" {
  expect converted([1998.0, 2000.0, 2002.0]) == [-1.0, 0.0, 1.0]
  expect converted([0.0, 0.0, 0.0, 5.0]) == [0.0, 0.0, 0.0, 1.0]
  expect converted([1.0, 2.0, 3.0, 999.0]) == [-1.0, 0.0, 1.0, 997.0]
}

test "a factor that decays toward 0 isn't blown up" {
  expect converted([1e-40, 1e-30, 1e-20, 1.0])[3].is_near(1e4, 1e-9)
}

test "rounding isn't taken for variation" { expect converted([0.3, 0.1 + 0.2]) == [0.0, 0.0] }

test "each stratum has its own origin" {
  units = Units.of([event(1.0, [5.0]), Span { ..event(1.0, [900.0]), stratum: "far" }], 1)
  expect units.convert([5.0], "") == [0.0] and units.convert([900.0], "far") == [0.0]
}

expect converted([-1e308, 1e308]) fails :ill_conditioned
