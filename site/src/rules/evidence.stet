// What a verdict has to show. The search only proposes evidence, and the checks here decide,
// from nothing but the matrix's cells.
import ./matrix { Matrix }

// Some rows, and all of the columns that they touch, of which there are too few.
pub data Witness { rows: List<Size>, columns: List<Size> }

// A nonzero that a row has been given to solve for.
pub data Pivot { row: Size, column: Size }

pub type Verdict = singular(Witness) | full_rank(pivots: List<Pivot>)

pub spec fn is_justified(matrix: Matrix, verdict: Verdict) -> Bool {
  match verdict {
    :singular(witness) => is_witness(matrix, witness)
    :full_rank(pivots) => are_pivots(matrix, pivots)
  }
}

pub spec fn touches(matrix: Matrix, rows: [Size], column: Int) -> Bool {
  any cell in matrix.cells {
    cell.is_nonzero() and rows.has(cell.row) and cell.column == column
  }
}

// The rows of a tall matrix always outnumber its columns, so there the shortage has to be worse
// than its shape explains.
pub spec fn is_witness(matrix: Matrix, witness: Witness) -> Bool {
  Witness { rows, columns } = witness
  columns.size < rows.size
    and rows.size - columns.size > matrix.row_count - matrix.column_count
    and rows.all_distinct(row => row)
    and columns.all_distinct(column => column)
    and (every row in rows { row < matrix.row_count })
    and (every column in columns { touches(matrix, rows, column) })
    and (every cell in matrix.cells {
      if cell.is_nonzero() and rows.has(cell.row) { columns.has(cell.column) }
    })
}

pub spec fn are_pivots(matrix: Matrix, pivots: [Pivot]) -> Bool {
  pivots.size == min(matrix.row_count, matrix.column_count)
    and pivots.all_distinct(pivot => pivot.row)
    and pivots.all_distinct(pivot => pivot.column)
    and (every pivot in pivots { is_pivot(matrix, pivot) })
}

pub spec fn is_pivot(matrix: Matrix, pivot: Pivot) -> Bool {
  pivot.row < matrix.row_count
    and any cell in matrix.cells { cell.is_nonzero() and cell.is_at(pivot.row, pivot.column) }
}

// `is_chosen` has a place for each row.
pub fn check_witness(matrix: Matrix, is_chosen: [Bool]) -> Witness? {
  require is_chosen.size == matrix.row_count
  claim if result is some(witness) { is_witness(matrix, witness) }

  rows = chosen(is_chosen)
  columns = chosen(touched_columns(matrix, is_chosen))
  if rows.size - columns.size > matrix.spare_rows() { Witness { rows, columns } } else { none }
}

fn touched_columns(matrix: Matrix, is_chosen: [Bool]) -> List<Bool> {
  claim every cell in matrix.cells {
    if cell.is_nonzero() and is_chosen.get(cell.row) == true { result.get(cell.column) == true }
  }

  claim every column, is_touched in result {
    if is_touched {
      any cell in matrix.cells {
        cell.is_nonzero() and is_chosen.get(cell.row) == true and cell.column == column
      }
    }
  }

  var is_touched = List.filled(matrix.column_count, false)
  for cell in matrix.cells {
    if cell.is_nonzero() and is_chosen[cell.row] { is_touched[cell.column] = true }
  }

  is_touched
}

fn chosen(is_chosen: [Bool]) -> List<Size> {
  claim result.all_distinct(index => index)
  claim every index in result { index < is_chosen.size and is_chosen[index] }
  claim every index, is_in in is_chosen {
    if is_in { result.has(index) }
  }

  var indexes = List<Size>()
  for index, is_in in is_chosen {
    if is_in { indexes.push(index) }
  }

  indexes
}

pub fn check_pivots(matrix: Matrix, column_of: [Size?]) -> List<Pivot>? {
  claim if result is some(pivots) { are_pivots(matrix, pivots) }

  var pivots = List<Pivot>()
  var is_taken = List.filled(matrix.column_count, false)
  for cell in matrix.cells {
    invariant every pivot in pivots {
      is_taken.get(pivot.column) == true and column_of.get(pivot.row) == some(some(pivot.column))
    }

    is_matched = cell.row < matrix.row_count and column_of[cell.row] == cell.column
    if is_matched and cell.is_nonzero() and not is_taken[cell.column] {
      is_taken[cell.column] = true
      pivots.push(Pivot { row: cell.row, column: cell.column })
    }
  }

  if pivots.size == matrix.full_rank() { pivots } else { none }
}

// No matrix has both kinds of evidence. So one that has a full set of pivots is never called
// singular, and one that has a witness is never passed as sound.
pub proof fn verdicts_exclude_each_other(matrix: Matrix, witness: Witness, pivots: [Pivot]) {
  require is_witness(matrix, witness)
  claim not are_pivots(matrix, pivots)

  if are_pivots(matrix, pivots) {
    // The pivots in the witness's rows each need one of its columns.
    inside = pivots.filter(pivot => witness.rows.has(pivot.row))
    pigeonhole(inside, pivot => pivot.column, witness.columns)

    // The others each need one of the remaining rows.
    outside = pivots.filter(pivot => not witness.rows.has(pivot.row))
    pigeonhole_in_range(
      outside.map(pivot => pivot.row) + witness.rows,
      row => row,
      0,
      matrix.row_count,
    )
  }
}
