// Finds the direction nearest to a target that no wall blocks.
//
// A wall blocks the directions whose dot product with it is negative. This is Lawson and Hanson's
// nonnegative least squares: the walls that have been met push on the target, and none may pull.

import math
import ./problems { FitProblem }
import ./vectors

// If less than this share of the target is left after the walls have pushed, it's only rounding.
const least_share_left = 1e-10

// The search meets about two walls for each dimension. Many more means that rounding has it
// cycling.
const max_walls_per_dimension = 100

// Returns a direction of length 1, or none if every direction that leans toward the target is
// blocked. `find_wall` returns a wall of length 1 that blocks the direction that it's given.
pub fn nearest_open(target: [F64], find_wall: fn([F64]) -> List<F64>?) -> List<F64>? {
  var walls = List<Wall>()
  for _ in 0..=max_walls_per_dimension * target.size {
    (_, left) = resolve(target, walls)
    if vectors.length(left) <= least_share_left * vectors.length(target) { return none }

    direction = vectors.normalized(left)
    normal = find_wall(direction) else return direction
    add_wall(edit walls, normal, 0.0)
    balance(edit walls, target)
  }

  fail FitProblem.ill_conditioned
}

// `axis` is the part of the normal that's at right angles to the earlier walls, at length 1, and
// `parts` are the normal's coordinates on their axes and its own.
data Wall { normal: List<F64>, push: F64, axis: List<F64>, parts: List<F64> }

fn add_wall(edit walls: List<Wall>, take normal: List<F64>, push: F64) {
  (parts, left) = resolve(normal, walls)
  walls.push(Wall {
    normal,
    push,
    axis: vectors.normalized(left),
    parts: parts + [vectors.length(left)],
  })
}

// Returns a vector's coordinates on the walls' axes, and what's left of it.
fn resolve(vector: [F64], walls: [Wall]) -> (List<F64>, List<F64>) {
  var parts = vectors.zeros(walls.size), left = copy vector

  // The second pass removes the first one's rounding, which matters when little is left.
  for _ in 0..2 {
    for i, wall in walls {
      part = math.dot(left, wall.axis)
      parts[i] += part
      vectors.add_scaled(edit left, wall.axis, -part)
    }
  }

  (parts, left)
}

// Moves the pushes toward those that leave least of the target, dropping each wall that would pull.
fn balance(edit walls: List<Wall>, target: [F64]) {
  claim terminates

  loop {
    decreases walls.size

    best = best_pushes(walls, target)
    var share = 1.0, slack: Size? = none
    for i, wall in walls {
      if best[i] < 0.0 and wall.push <= share * (wall.push - best[i]) {
        share = wall.push / (wall.push - best[i])
        slack = i
      }
    }

    for i in 0..walls.size { walls[i].push += share * (best[i] - walls[i].push) }
    dropped = slack else return
    drop_wall(edit walls, dropped)
  }
}

fn drop_wall(edit walls: List<Wall>, index: Size) {
  require index < walls.size
  claim walls.size == old walls.size - 1

  rest = walls.split_off(index)
  for wall in rest[1..] { add_wall(edit walls, wall.normal, wall.push) }
}

fn best_pushes(walls: [Wall], target: [F64]) -> List<F64> {
  var pushes = vectors.scaled(resolve(target, walls).0, -1.0)
  for i, wall in reverse walls {
    push = pushes[i] / wall.parts[i]
    pushes[i] = push
    vectors.add_scaled(edit pushes[..i], wall.parts[..i], -push)
  }

  pushes
}
