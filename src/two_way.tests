import vectors { vec3 }

type Count = Int where 1 <= it <= 5
type Drawn { row: u8, column: u8, count: Count, value: i8 }

// A staircase of cells links every row and column, and the drawn cells go on top of it.
fn linked_table(row_count: Count, column_count: Count, drawn: [Drawn]) -> List<Cell> {
  var cells = Map<(Int, Int), Cell>()
  for step in 0..row_count + column_count + 5 {
    (row, column) = (min(step / 2, row_count - 1), min((step + 1) / 2, column_count - 1))
    cells[(row, column)] = Cell { row, column, count: 1, mean: vec3(F64(step), 0.0, 1.0) }
  }

  for it in drawn {
    (row, column) = (Int(it.row) % row_count, Int(it.column) % column_count)
    mean = vec3(F64(it.value), F64(it.value) * F64(it.value), -1.0)
    cells[(row, column)] = Cell { row, column, count: it.count, mean }
  }

  cells.values()
}

test "a row that mostly met a bad column isn't mistaken for a bad row" {
  (good, bad) = (vec3(0.0, 0.0, 0.0), vec3(9.0, 0.0, 0.0))
  solution = solve(2, 2, [
    Cell { row: 0, column: 0, count: 50, mean: good },
    Cell { row: 1, column: 0, count: 1, mean: good },
    Cell { row: 1, column: 1, count: 50, mean: bad },
  ])
  expect (solution.rows[1].value - solution.rows[0].value).length() < 1e-9
  expect (solution.columns[1].value - solution.columns[0].value - bad).length() < 1e-9
}

// That's what it means to be a least-squares fit.
test "what's left over adds up to zero in each row and each column" (
  row_count: Count,
  column_count: Count,
  drawn: List<Drawn>,
) {
  cells = linked_table(row_count, column_count, drawn)
  solution = solve(row_count, column_count, cells)
  var totals = List.filled(row_count + column_count, Reading.zero())
  for cell in cells {
    left_over = cell.mean - solution.rows[cell.row].value - solution.columns[cell.column].value
    totals[cell.row] += left_over * F64(cell.count)
    totals[row_count + cell.column] += left_over * F64(cell.count)
  }

  expect totals.all(total => total.length() < 1e-6)
}

fn mean_of(effects: [MainEffect]) -> F64 {
  var total = 0.0
  for effect in effects { total += effect.value.x }
  total / F64(effects.size)
}

fn from_others(effects: [MainEffect], at: Int) -> F64 {
  if effects.size == 1 { return 0.0 }
  effects[at].value.x - mean_of(effects[..at] + effects[at + 1..])
}

// The fit is linear, so a figure's variance adds up from how far each cell's mean moves it.
test "each variance is what the noise in the cells would cause" (
  row_count: Count,
  column_count: Count,
  drawn: List<Drawn>,
) {
  cells = linked_table(row_count, column_count, drawn)
  solution = solve(row_count, column_count, cells)
  stated = (solution.rows + solution.columns).map(effect => effect.variance)
    + solution.cell_variances
    + [solution.overall_variance]

  var caused = List.filled(stated.size, 0.0)
  for at, cell in cells {
    var nudged = cells.map(it => Cell { ..it, mean: Reading.zero() })
    nudged[at].mean.x = 1.0
    moved = solve(row_count, column_count, nudged)
    figures = List.filled_by(row_count, row => from_others(moved.rows, row))
      + List.filled_by(column_count, column => from_others(moved.columns, column))
      + cells.map(it => moved.rows[it.row].value.x + moved.columns[it.column].value.x)
      + [mean_of(moved.rows) + mean_of(moved.columns)]
    for figure, amount in figures { caused[figure] += amount * amount / F64(cell.count) }
  }

  for figure, variance in stated { expect (variance - caused[figure]).abs() < 1e-9 }
}

test "each pull is how far a cell's mean moves its row and its column from the others" (
  row_count: Count,
  column_count: Count,
  drawn: List<Drawn>,
) {
  cells = linked_table(row_count, column_count, drawn)
  for at, pull in solve(row_count, column_count, cells).pulls {
    var nudged = cells.map(it => Cell { ..it, mean: Reading.zero() })
    nudged[at].mean.x = 1.0
    moved = solve(row_count, column_count, nudged)
    expect (from_others(moved.rows, cells[at].row) - pull.row).abs() < 1e-9
    expect (from_others(moved.columns, cells[at].column) - pull.column).abs() < 1e-9
  }
}
