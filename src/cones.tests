type Coordinate = Int where -2 <= it <= 2

fn floats(vector: [Coordinate]) -> List<F64> { vector.map(value => F64(value)) }

fn first_wall(walls: [List<F64>], direction: [F64]) -> List<F64>? {
  vectors.normalized(try walls.first_where(wall => math.dot(wall, direction) < -1e-12))
}

test "no open direction on a grid is nearer to the target" (
  aim: [Coordinate; 3],
  normals: List<[Coordinate; 3]>,
) {
  target = floats(aim)
  walls = normals.map(normal => floats(normal))
  var lean = 0.0
  if nearest_open(target, direction => first_wall(walls, direction)) is some(found) {
    lean = math.dot(found, target)
    expect lean > 0.0 and first_wall(walls, found) is none
  }

  for cell in 0..9 * 9 * 9 {
    other = [F64(cell / 81 - 4), F64(cell / 9 % 9 - 4), F64(cell % 9 - 4)]
    if first_wall(walls, other) is none {
      expect math.dot(other, target) <= lean * vectors.length(other) + 1e-9
    }
  }
}

test "a wall that was met first is let go when a later one takes over" {
  walls: List<List<F64>> = [[-1.0, 3.0], [-1.0, 1.0]]
  found =
    nearest_open([1.0, 0.0], direction => first_wall(walls, direction)) else panic("it's open")
  expect found.all(value => value.is_near(0.5.sqrt(), 1e-12))
}
