// What a verdict and a rank have to show. The search only proposes evidence, and the checks here
// decide, from nothing but the matrix's cells.
import ./matrix { Matrix }

part proofs/evidence

// Some rows, and all of the columns that they touch, of which there are too few.
pub data Witness { rows: List<Size>, columns: List<Size> }

// A nonzero that a row has been given to solve for.
pub data Pivot { row: Size, column: Size }

pub type Verdict = singular(Witness) | full_rank(pivots: List<Pivot>)

pub spec fn is_justified(matrix: Matrix, verdict: Verdict) -> Bool {
  match verdict {
    :singular(witness) => is_witness(matrix, witness)
    :full_rank(pivots) => are_pivots(matrix, pivots)
  }
}

pub spec fn touches(matrix: Matrix, rows: [Size], column: Int) -> Bool {
  any cell in matrix.cells {
    cell.is_nonzero() and rows.has(cell.row) and cell.column == column
  }
}

// These are different rows, and `columns` has each column that they touch, once.
pub spec fn are_columns_of(matrix: Matrix, rows: [Size], columns: [Size]) -> Bool {
  rows.all_distinct(row => row)
    and columns.all_distinct(column => column)
    and (every row in rows { row < matrix.row_count })
    and (every column in columns { touches(matrix, rows, column) })
    and (every cell in matrix.cells {
      if cell.is_nonzero() and rows.has(cell.row) { columns.has(cell.column) }
    })
}

// The rows of a tall matrix always outnumber its columns, so there the shortage has to be worse
// than its shape explains.
pub spec fn is_witness(matrix: Matrix, witness: Witness) -> Bool {
  Witness { rows, columns } = witness
  columns.size < rows.size
    and rows.size - columns.size > matrix.row_count - matrix.column_count
    and are_columns_of(matrix, rows, columns)
}

// Nonzeros, of which no two share a row or a column.
pub spec fn is_matching(matrix: Matrix, pivots: [Pivot]) -> Bool {
  pivots.all_distinct(pivot => pivot.row)
    and pivots.all_distinct(pivot => pivot.column)
    and (every pivot in pivots { is_pivot(matrix, pivot) })
}

pub spec fn are_pivots(matrix: Matrix, pivots: [Pivot]) -> Bool {
  pivots.size == min(matrix.row_count, matrix.column_count) and is_matching(matrix, pivots)
}

// The structural rank is the size of the largest matching that there is.
pub spec fn is_rank(matrix: Matrix, rank: Int) -> Bool {
  (any pivots: List<Pivot> { is_matching(matrix, pivots) and pivots.size == rank })
    and every pivots: List<Pivot> {
      if is_matching(matrix, pivots) { pivots.size <= rank }
    }
}

pub spec fn is_pivot(matrix: Matrix, pivot: Pivot) -> Bool {
  pivot.row < matrix.row_count
    and pivot.column < matrix.column_count
    and any cell in matrix.cells { cell.is_nonzero() and cell.is_at(pivot.row, pivot.column) }
}

// `is_chosen` has a place for each row.
pub fn check_witness(matrix: Matrix, is_chosen: [Bool]) -> Witness? {
  require is_chosen.size == matrix.row_count
  claim if result is some(witness) { is_witness(matrix, witness) }

  (rows, columns) = with_columns(matrix, is_chosen)
  if rows.size - columns.size > matrix.spare_rows() { Witness { rows, columns } } else { none }
}

// The chosen rows, and the columns that they touch.
fn with_columns(matrix: Matrix, is_chosen: [Bool]) -> (List<Size>, List<Size>) {
  require is_chosen.size == matrix.row_count
  claim are_columns_of(matrix, result.0, result.1)

  (chosen(is_chosen), chosen(touched_columns(matrix, is_chosen)))
}

fn touched_columns(matrix: Matrix, is_chosen: [Bool]) -> List<Bool> {
  claim every cell in matrix.cells {
    if cell.is_nonzero() and is_chosen.get(cell.row) == true { result.get(cell.column) == true }
  }

  claim every column, is_touched in result {
    if is_touched {
      any cell in matrix.cells {
        cell.is_nonzero() and is_chosen.get(cell.row) == true and cell.column == column
      }
    }
  }

  var is_touched = List.filled(matrix.column_count, false)
  for cell in matrix.cells {
    if cell.is_nonzero() and is_chosen[cell.row] { is_touched[cell.column] = true }
  }

  is_touched
}

fn chosen(is_chosen: [Bool]) -> List<Size> {
  claim result.all_distinct(index => index)
  claim every index in result { index < is_chosen.size and is_chosen[index] }
  claim every index, is_in in is_chosen {
    if is_in { result.has(index) }
  }

  var indexes = List<Size>()
  for index, is_in in is_chosen {
    if is_in { indexes.push(index) }
  }

  indexes
}

pub fn check_pivots(matrix: Matrix, column_of: [Size?]) -> List<Pivot>? {
  claim if result is some(pivots) { are_pivots(matrix, pivots) }

  pivots = sound_pivots(matrix, column_of)
  if pivots.size == matrix.full_rank() { pivots } else { none }
}

// A matching is the largest if some rows are short of a column for each row that it leaves out.
pub fn check_rank(matrix: Matrix, column_of: [Size?], is_chosen: [Bool]) -> Size? {
  require is_chosen.size == matrix.row_count
  claim if result is some(rank) { is_rank(matrix, rank) }

  pivots = sound_pivots(matrix, column_of)
  (rows, columns) = with_columns(matrix, is_chosen)
  if rows.size - columns.size != matrix.row_count - pivots.size { return none }
  prove every others: List<Pivot> {
    if is_matching(matrix, others) { others.size <= pivots.size }
  } by {
    shortage_limits_matching(matrix, rows, columns, others)
  }

  pivots.size
}

// Leaves out any proposed pivot that's a zero, or whose column is taken.
fn sound_pivots(matrix: Matrix, column_of: [Size?]) -> List<Pivot> {
  claim is_matching(matrix, result)

  var pivots = List<Pivot>()
  var is_taken = List.filled(matrix.column_count, false)
  for cell in matrix.cells {
    invariant every pivot in pivots {
      is_taken.get(pivot.column) == true and column_of.get(pivot.row) == some(some(pivot.column))
    }

    is_matched = cell.row < matrix.row_count and column_of[cell.row] == cell.column
    if is_matched and cell.is_nonzero() and not is_taken[cell.column] {
      is_taken[cell.column] = true
      pivots.push(Pivot { row: cell.row, column: cell.column })
    }
  }

  pivots
}

// No matrix has both kinds of evidence. So one that has a full set of pivots is never called
// singular, and one that has a witness is never passed as sound.
pub proof fn verdicts_exclude_each_other(matrix: Matrix, witness: Witness, pivots: [Pivot]) {
  require is_witness(matrix, witness)
  claim not are_pivots(matrix, pivots)

  if are_pivots(matrix, pivots) {
    shortage_limits_matching(matrix, witness.rows, witness.columns, pivots)
  }
}

// The verdict and the rank are checked apart, but they can't disagree.
pub proof fn verdict_agrees_with_rank(matrix: Matrix, verdict: Verdict, rank: Int) {
  require is_justified(matrix, verdict) and is_rank(matrix, rank)
  claim rank <= min(matrix.row_count, matrix.column_count)
  claim (verdict is :singular(_)) == (rank < min(matrix.row_count, matrix.column_count))

  prove every pivots: List<Pivot> {
    if is_matching(matrix, pivots) { pivots.size <= min(matrix.row_count, matrix.column_count) }
  } by {
    pigeonhole_in_range(pivots, pivot => pivot.row, 0, matrix.row_count)
    pigeonhole_in_range(pivots, pivot => pivot.column, 0, matrix.column_count)
  }

  if verdict is :singular(witness) {
    prove every pivots: List<Pivot> { not are_pivots(matrix, pivots) } by {
      verdicts_exclude_each_other(matrix, witness, pivots)
    }
  }
}
