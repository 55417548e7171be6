// Least squares for a table in which each reading is its row's effect plus its column's.
//
// The table may have gaps, and any number of readings in a cell, but all its rows and columns have
// to be linked. Adding a constant to the rows and taking it from the columns fits just as well, so
// the caller has to decide how to split them.
import vectors { Vec3 }
import ./matrix { Matrix }

// Three axes that are fitted side by side.
pub type Reading = Vec3<F64>

pub data Cell { row: Size, column: Size, count: Int, mean: Reading }

pub data Solution { rows: List<Reading>, columns: List<Reading> }

// The part of a row's readings that's in one column.
type Share { column: Size, fraction: F64 }

type Row { count: F64, mean: Reading, shares: List<Share> }

pub fn solve(row_count: Size, column_count: Size, cells: [Cell]) -> Solution {
  if column_count <= row_count { return solve_tall(row_count, column_count, cells) }

  transposed = cells.map(cell => Cell { ..cell, row: cell.column, column: cell.row })
  solution = solve_tall(column_count, row_count, transposed)
  Solution { rows: solution.columns, columns: solution.rows }
}

// A row's effect follows from the columns', so only the columns need a system of equations.
fn solve_tall(row_count: Size, column_count: Size, cells: [Cell]) -> Solution {
  rows = summarize_rows(row_count, cells)
  inverse = matrix.inverse(column_equations(column_count, rows))

  var excess = List.filled(column_count, Reading.zero())
  for cell in cells {
    excess[cell.column] += (cell.mean - rows[cell.row].mean) * F64(cell.count)
  }

  columns = inverse.map(weights => {
    var effect = Reading.zero()
    for column, weight in weights { effect += excess[column] * weight }
    effect
  })

  Solution { rows: rows.map(row => row.effect(columns)), columns }
}

fn summarize_rows(row_count: Size, cells: [Cell]) -> List<Row> {
  var rows = List.filled(row_count, Row { count: 0.0, mean: Reading.zero(), shares: [] })
  for cell in cells { rows[cell.row].count += F64(cell.count) }
  for cell in cells {
    edit row = rows[cell.row]
    fraction = F64(cell.count) / row.count
    row.mean += cell.mean * fraction
    row.shares.push(Share { column: cell.column, fraction })
  }

  rows
}

// The normal equations, with the rows eliminated. Starting each entry at 1 picks the solution whose
// columns add up to zero, which makes the matrix invertible.
fn column_equations(column_count: Size, rows: [Row]) -> Matrix {
  var equations = List.filled(column_count, List.filled(column_count, 1.0))
  for row in rows {
    for share in row.shares {
      edit equation = equations[share.column]
      readings = row.count * share.fraction
      equation[share.column] += readings
      for other in row.shares { equation[other.column] -= readings * other.fraction }
    }
  }

  equations
}

fn Row.effect(self, columns: [Reading]) -> Reading {
  var effect = @mean
  for share in @shares { effect -= columns[share.column] * share.fraction }
  effect
}
