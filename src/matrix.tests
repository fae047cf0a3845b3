import random

test "a solution gives back the right side, wherever the rows begin" (seed: u64) {
  var rng = random.new(seed)
  size = rng.below(12)
  firsts = List.filled_by(size, row => rng.below(row + 1))
  x = List.filled_by(size, _ => rng.float() * 2 - 1)
  var matrix = Matrix(firsts), right = List.filled(size, 0.0)
  for row in 0..size {
    for column in firsts[row]..row {
      cell = rng.float() * 2 - 1
      matrix.add(row, column, cell)
      right[row] += cell * x[column]
      right[column] += cell * x[row]
    }

    // This outweighs the rest of its row, so the matrix is positive definite.
    matrix.add(row, row, F64(size))
    right[row] += F64(size) * x[row]
  }

  expect matrix.solve(right) is some(solved)
    and solved.size == size
    and every row in 0..size { solved[row].is_near(x[row], 1e-12) }
}

test "a matrix that isn't positive definite gives no solution" {
  var matrix = Matrix([0, 0])
  matrix.add(0, 0, 1)
  matrix.add(1, 0, 2)
  matrix.add(1, 1, each(4, 3, F64.nan()))
  expect matrix.solve([1, 1]) is none
}
