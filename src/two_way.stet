// Least squares for a table in which each reading is its row's effect plus its column's.
//
// The table may have gaps, and any number of readings in a cell, but all its rows and columns have
// to be linked. Adding a constant to the rows and taking it from the columns fits just as well, so
// the caller has to decide how to split them.
import vectors { Vec3 }
import ./matrix { Matrix }

// Three axes that are fitted side by side.
pub type Reading = Vec3<F64>

pub data Cell { row: Size, column: Size, count: Int, mean: Reading }

// Each variance here is a multiple of one reading's. An effect's is for its difference from the
// mean of the other rows or columns, and is zero if there are none.
pub data MainEffect { value: Reading, variance: F64 }

// The share of a cell's mean that goes into that difference, for its row and for its column.
pub data Pull { row: F64 = 0.0, column: F64 = 0.0 }

pub data Solution {
  rows: List<MainEffect>,
  columns: List<MainEffect>,
  overall_variance: F64,      // of the rows' mean plus the columns' mean
  cell_variances: List<F64>,  // of each cell's fitted value
  pulls: List<Pull>,          // of each cell
}

// The part of a row's readings that's in one column.
type Share { cell: Size, column: Size, fraction: F64 }

type Row { count: F64, mean: Reading, shares: List<Share> }

pub fn solve(row_count: Size, column_count: Size, cells: [Cell]) -> Solution {
  if column_count <= row_count { return solve_tall(row_count, column_count, cells) }

  transposed = cells.map(cell => Cell { ..cell, row: cell.column, column: cell.row })
  solution = solve_tall(column_count, row_count, transposed)
  pulls = solution.pulls.map(pull => Pull { row: pull.column, column: pull.row })
  Solution { ..solution, rows: solution.columns, columns: solution.rows, pulls }
}

// A row's effect follows from the columns', so only the columns need a system of equations.
fn solve_tall(row_count: Size, column_count: Size, cells: [Cell]) -> Solution {
  rows = summarize_rows(row_count, cells)
  inverse = matrix.inverse(column_equations(column_count, rows))

  var excess = List.filled(column_count, Reading.zero())
  for cell in cells {
    excess[cell.column] += (cell.mean - rows[cell.row].mean) * F64(cell.count)
  }

  columns = inverse.map(weights => {
    var effect = Reading.zero()
    for column, weight in weights { effect += excess[column] * weight }
    effect
  })

  noise = Noise.of(rows, inverse)
  Solution {
    rows: rows.map(row => MainEffect { value: row.effect(columns), variance: noise.of_row(row) }),
    columns: List.filled_by(column_count, at => MainEffect {
      value: columns[at],
      variance: noise.of_column(at),
    }),
    overall_variance: noise.overall(),
    cell_variances: noise.of_cells(rows, cells.size),
    pulls: noise.pulls(rows, cells.size),
  }
}

fn summarize_rows(row_count: Size, cells: [Cell]) -> List<Row> {
  var rows = List.filled(row_count, Row { count: 0.0, mean: Reading.zero(), shares: [] })
  for cell in cells { rows[cell.row].count += F64(cell.count) }
  for at, cell in cells {
    edit row = rows[cell.row]
    fraction = F64(cell.count) / row.count
    row.mean += cell.mean * fraction
    row.shares.push(Share { cell: at, column: cell.column, fraction })
  }

  rows
}

// The normal equations, with the rows eliminated. Starting each entry at 1 picks the solution whose
// columns add up to zero, which makes the matrix invertible.
fn column_equations(column_count: Size, rows: [Row]) -> Matrix {
  var equations = List.filled(column_count, List.filled(column_count, 1.0))
  for row in rows {
    for share in row.shares {
      edit equation = equations[share.column]
      readings = row.count * share.fraction
      equation[share.column] += readings
      for other in row.shares { equation[other.column] -= readings * other.fraction }
    }
  }

  equations
}

fn Row.effect(self, columns: [Reading]) -> Reading {
  var effect = @mean
  for share in @shares { effect -= columns[share.column] * share.fraction }
  effect
}

// Works out how noise in the readings carries into the effects. The rows' means are independent of
// each other and of the columns' effects. Any weighted sum of those effects whose weights w add up
// to zero has the variance w·(inverse w).
type Noise {
  inverse: Matrix,
  row_count: F64,
  mean_reciprocal: F64,      // the mean of 1 / count over the rows
  mean_shares: List<F64>,    // each column's mean share of a row
  mean_response: List<F64>,  // the inverse times mean_shares
}

fn Noise.of(rows: [Row], take inverse: Matrix) -> Noise {
  row_count = F64(rows.size)
  var mean_reciprocal = 0.0, mean_shares = List.filled(inverse.size, 0.0)
  for row in rows {
    mean_reciprocal += 1.0 / row.count / row_count
    for share in row.shares { mean_shares[share.column] += share.fraction / row_count }
  }

  mean_response = matrix.times(inverse, mean_shares)
  Noise { inverse, row_count, mean_reciprocal, mean_shares, mean_response }
}

// Returns one entry of the inverse times the row's shares.
fn Noise.response(self, row: Row, column: Size) -> F64 {
  row.weighted(other => @inverse[column][other])
}

fn Noise.of_row(self, row: Row) -> F64 {
  from_means = (1.0 - 2.0 / @row_count) / row.count + @mean_reciprocal / @row_count
  from_columns = row.weighted(column => @response(row, column) - 2.0 * @mean_response[column])
    + matrix.dot(@mean_shares, @mean_response)
  against_others(from_means + from_columns, @row_count)
}

// Every row of the inverse adds up to 1 / count, because of the ones in the equations.
fn Noise.of_column(self, column: Size) -> F64 {
  count = F64(@inverse.size)
  against_others(@inverse[column][column] - 1.0 / (count * count), count)
}

fn Noise.overall(self) -> F64 {
  weights = @mean_shares.map(share => 1.0 / F64(@mean_shares.size) - share)
  @mean_reciprocal / @row_count + matrix.dot(weights, matrix.times(@inverse, weights))
}

fn Noise.of_cells(self, rows: [Row], cell_count: Size) -> List<F64> {
  var variances = List.filled(cell_count, 0.0)
  for row in rows {
    common = 1.0 / row.count + row.weighted(column => @response(row, column))
    for share in row.shares {
      variances[share.cell] =
        common + @inverse[share.column][share.column] - 2.0 * @response(row, share.column)
    }
  }

  variances
}

// A cell's pull is its count times the covariance of its fitted value and the effect.
fn Noise.pulls(self, rows: [Row], cell_count: Size) -> List<Pull> {
  var pulls = List.filled(cell_count, Pull {})
  for row in rows {
    common = (1.0 - 1.0 / @row_count) / row.count
      + row.weighted(column => @response(row, column) - @mean_response[column])
    for share in row.shares {
      (count, response) = (row.count * share.fraction, @response(row, share.column))
      pulls[share.cell] = Pull {
        row: count * (common - response + @mean_response[share.column]) * stretch(@row_count),
        column: count * (@inverse[share.column][share.column] - response)
          * stretch(F64(@inverse.size)),
      }
    }
  }

  pulls
}

fn Row.weighted(self, of_column: fn(Size) -> F64) -> F64 {
  var total = 0.0
  for share in @shares { total += share.fraction * of_column(share.column) }
  total
}

// Converts the variance of a difference from the mean of all to one from the mean of the others.
fn against_others(variance: F64, count: F64) -> F64 { variance * stretch(count).powi(2) }

// How many times as far one of these is from the mean of the others as from the mean of all.
fn stretch(count: F64) -> F64 {
  if count == 1.0 { 0.0 } else { count / (count - 1.0) }
}
