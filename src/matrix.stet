// A symmetric matrix that's mostly zeros, since a measurement ties only a few points together.

// Each row is kept from its first column that may not be zero, up to the diagonal. Solving never
// fills in a cell outside that.
pub type Matrix { rows: List<List<F64>> }

// `firsts` has the first column of each row.
pub fn Matrix.new(firsts: [Int]) -> Matrix {
  Matrix { rows: List.filled_by(firsts.size, row => List.filled(row - firsts[row] + 1, 0.0)) }
}

// The cell stands for its mirror image too.
pub fn Matrix.add(edit self, row: Int, column: Int, amount: F64) {
  require column <= row

  edit cells = @rows[row]
  cells[cells.size - 1 - (row - column)] += amount
}

// Returns the x for which the matrix times x is `right`, by Cholesky's method. Returns none if the
// matrix isn't positive definite.
pub fn Matrix.solve(take self, right: [F64]) -> List<F64>? {
  var rows = take @rows
  for row in 0..rows.size {
    if not factor_row(rows[..row], edit rows[row]) { return none }
  }

  var x = copy right
  for row, cells in rows {
    last = cells.size - 1
    x[row] = (x[row] - overlap(cells[..last], x[..row])) / cells[last]
  }

  for row, cells in reverse rows {
    last = cells.size - 1
    x[row] /= cells[last]
    for index, cell in cells[..last] { x[row - last + index] -= cell * x[row] }
  }

  x
}

// Turns a row into that of the triangular factor, whose earlier rows are `above`.
fn factor_row(above: [List<F64>], edit cells: [F64]) -> Bool {
  last = cells.size - 1
  for index, other in above.last_items(last) {
    end = other.size - 1
    cells[index] = (cells[index] - overlap(cells[..index], other[..end])) / other[end]
  }

  rest = cells[last] - overlap(cells[..last], cells[..last])
  cells[last] = rest.sqrt()
  rest > 0
}

// Returns the dot product of two parts of rows that end in the same column.
fn overlap(one: [F64], other: [F64]) -> F64 {
  count = min(one.size, other.size)
  (left, right) = (one.last_items(count), other.last_items(count))
  var total = 0.0
  for index in 0..count { total += left[index] * right[index] }
  total
}
