fn matrix_of(rows: [[F64; 3]]) -> Symmetric {
  Symmetric.filled_by(3, (row, column) => rows[row][column])
}

test "a system is solved in all of its columns, or in some" {
  matrix = matrix_of([[4.0, 2.0, 2.0], [2.0, 10.0, 7.0], [2.0, 7.0, 21.0]])
  expect Cholesky.of(matrix, [0, 1, 2]).solve([6.0, 3.0, 51.0]) == [1.0, -2.0, 3.0]
  expect Cholesky.of(matrix, [0, 1]).solve([0.0, -18.0, 99.0]) == [1.0, -2.0, 0.0]
}

test "a column that repeats an earlier one, or is empty, is left out" {
  repeated = matrix_of([[0.1, 0.3, 0.0], [0.3, 0.9, 0.0], [0.0, 0.0, 1e-40]])
  expect Cholesky.of(repeated, [0, 1, 2]).columns == [0, 2]
  expect Cholesky.of(Symmetric.zero(2), [0, 1]).columns.is_empty()
}

test "a squared gap is added on both sides of the diagonal" {
  var matrix = Symmetric.zero(3)
  matrix.add_squared_gap([2.0, 1.0, 5.0], [1.0, 3.0, 5.0], 1.0)
  matrix.add_scaled(matrix, 3.0)
  matrix.scale(0.5)
  expect matrix == matrix_of([[2.0, -4.0, 0.0], [-4.0, 8.0, 0.0], [0.0, 0.0, 0.0]])
  expect matrix.at(0, 1) == -4.0
}
