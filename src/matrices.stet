// Matrices, and solving equations with symmetric ones.

import math
import ./vectors

// Rows of one width, which are stored together since there may be millions.
pub type Rows { pub readonly count: Size, pub readonly width: Size, cells: List<F64> }

pub fn Rows.zero(count: Size, width: Size) -> Rows {
  Rows { count, width, cells: vectors.zeros(count * width) }
}

pub fn Rows.row(self, row: Size) -> [F64] { @cells[row * @width..][..@width] }

pub fn Rows.add(edit self, row: Size, values: [F64]) {
  vectors.add_scaled(edit @cells[row * @width..][..@width], values, 1.0)
}

// `convert` has to return rows of this width.
pub fn Rows.map(self, width: Size, convert: fn([F64]) -> List<F64>) -> Rows {
  var converted = Rows.zero(@count, width)
  for row in 0..@count { converted.add(row, convert(@row(row))) }
  converted
}

pub fn Rows.sum_of_squares(self, column: Size) -> F64 {
  var sum = 0.0
  for row in 0..@count { sum += @row(row)[column].powi(2) }
  sum
}

// The sum of each row's outer product with itself.
pub fn Rows.squares(self) -> Symmetric {
  origin = vectors.zeros(@width)
  var sum = Symmetric.zero(@width)
  for row in 0..@count { sum.add_squared_gap(@row(row), origin, 1.0) }
  sum
}

// Only the lower triangle is stored, row by row.
pub type Symmetric { pub readonly size: Size, cells: List<F64> }

fn row_start(row: Size) -> Int { row * (row + 1) / 2 }

pub fn Symmetric.zero(size: Size) -> Symmetric {
  Symmetric { size, cells: vectors.zeros(row_start(size)) }
}

pub fn Symmetric.filled_by(size: Size, cell: fn(Size, Size) -> F64) -> Symmetric {
  var cells = List<F64>()
  for row in 0..size {
    for column in 0..=row { cells.push(cell(row, column)) }
  }

  Symmetric { size, cells }
}

pub fn Symmetric.at(self, row: Size, column: Size) -> F64 {
  @cells[row_start(max(row, column)) + min(row, column)]
}

pub fn Symmetric.row(self, row: Size) -> List<F64> {
  List.filled_by(@size, column => @at(row, column))
}

// vector × matrix × vector.
pub fn Symmetric.quadratic_form(self, vector: [F64]) -> F64 {
  require vector.size == @size

  var sum = 0.0
  for row, value in vector {
    cells = @cells[row_start(row)..][..row + 1]
    sum += value * (2.0 * math.dot(cells[..row], vector[..row]) + cells[row] * value)
  }

  sum
}

pub fn Symmetric.scale(edit self, by: F64) {
  for edit cell in @cells { cell *= by }
}

pub fn Symmetric.add_scaled(edit self, other: Symmetric, scale: F64) {
  vectors.add_scaled(edit @cells, other.cells, scale)
}

// Adds `weight` times the outer product of a - b with itself.
pub fn Symmetric.add_squared_gap(edit self, a: [F64], b: [F64], weight: F64) {
  require a.size == @size, b.size == @size

  for row in 0..@size {
    weighted = weight * (a[row] - b[row])
    edit cells = @cells[row_start(row)..][..row + 1]
    for column in 0..row + 1 { cells[column] += weighted * (a[column] - b[column]) }
  }
}

// The Cholesky factor of some columns of a symmetric matrix, and the same rows. It takes and
// returns vectors of the whole matrix's size.
pub type Cholesky { pub readonly columns: List<Size>, rows: List<List<F64>> }

// A pivot that's a smaller share of its column than this has only a few good digits left.
const least_pivot_share = 1e-12

// Factors the wanted columns in order, leaving out each that rounding can't tell from a combination
// of those before it.
pub fn Cholesky.of(matrix: Symmetric, wanted: [Size]) -> Cholesky {
  Cholesky { columns: [], rows: [] }.extended(matrix, wanted)
}

// Factors all of `rows.squares()`, with `added` on its diagonal. It rotates each row in, since
// squaring them would lose twice the digits in a direction in which they hardly vary.
pub fn Cholesky.of_squares(rows: Rows, added: F64) -> Cholesky {
  require added > 0.0

  var lower = List.filled_by(rows.width, i => vectors.scaled(vectors.axis(i + 1, i), added.sqrt()))
  for row in 0..rows.count {
    var rest = copy rows.row(row)
    for i in 0..rows.width {
      length = (lower[i][i] * lower[i][i] + rest[i] * rest[i]).sqrt()
      (cosine, sine) = (lower[i][i] / length, rest[i] / length)
      for j in i..rows.width {
        cell = lower[j][i]
        lower[j][i] = cosine * cell + sine * rest[j]
        rest[j] = cosine * rest[j] - sine * cell
      }
    }
  }

  Cholesky { columns: List<Size>.filled_by(rows.width, i => i), rows: lower }
}

// Goes on to more columns, of a matrix that's the same in those that are done.
pub fn Cholesky.extended(take self, matrix: Symmetric, wanted: [Size]) -> Cholesky {
  for column in wanted {
    var row = @whiten(matrix.row(column))
    diagonal = matrix.at(column, column)
    pivot = diagonal - math.dot(row, row)
    if pivot > least_pivot_share * diagonal {
      row.push(pivot.sqrt())
      @columns.push(column)
      @rows.push(row)
    }
  }

  self
}

// Solves L y = vector, with an item for each kept column. The dot product of two vectors that have
// been whitened is their product through the matrix's inverse.
pub fn Cholesky.whiten(self, vector: [F64]) -> List<F64> {
  var solved = vectors.zeros(@rows.size)
  for i, row in @rows {
    solved[i] = (vector[@columns[i]] - math.dot(row[..i], solved[..i])) / row[i]
  }

  solved
}

// Solves matrix × x = vector in the kept columns. The other items of x are 0.
pub fn Cholesky.solve(self, vector: [F64]) -> List<F64> {
  @back_substitute(@whiten(vector), vector.size)
}

// The inverse in the kept columns, of a matrix of this size. Its other cells are 0.
pub fn Cholesky.inverse(self, size: Size) -> Symmetric {
  whitened = List.filled_by(size, column => @whiten(vectors.axis(size, column)))
  Symmetric.filled_by(size, (row, column) => math.dot(whitened[row], whitened[column]))
}

// Solves L' x = rest, for an x of this size. The dot product of x with a vector is that of `rest`
// with the whitened vector.
pub fn Cholesky.back_substitute(self, take rest: List<F64>, size: Size) -> List<F64> {
  var solved = vectors.zeros(size)
  for i, row in reverse @rows {
    value = rest[i] / row[i]
    solved[@columns[i]] = value
    vectors.add_scaled(edit rest[..i], row[..i], -value)
  }

  solved
}
