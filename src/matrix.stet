// Square matrices, as lists of rows.

pub type Matrix = List<List<F64>>

// Inverts by Gauss-Jordan elimination. The matrix has to be positive definite, so that it needs no
// pivoting.
pub fn inverse(take rows: Matrix) -> Matrix {
  for pivot in 0..rows.size {
    divisor = rows[pivot][pivot]
    if not (divisor > 0.0) { panic("the matrix is positive definite") }
    rows[pivot][pivot] = 1.0
    scaled = rows[pivot].map(entry => entry / divisor)
    for at, edit row in rows {
      if at == pivot { continue }
      factor = replace(edit row[pivot], 0.0)
      for column, edit entry in row { entry -= factor * scaled[column] }
    }

    rows[pivot] = scaled
  }

  rows
}

expect inverse([[2.0, 1.0], [1.0, 1.0]]) == [[1.0, -1.0], [-1.0, 2.0]]

pub fn dot(a: [F64], b: [F64]) -> F64 {
  var total = 0.0
  for at, entry in a { total += entry * b[at] }
  total
}

pub fn times(rows: Matrix, vector: [F64]) -> List<F64> { rows.map(row => dot(row, vector)) }
