// Whether the zeros that a file stores are to blame for its causes.
import ./causes { Cause }
import ./cells { Cell }
import ./evidence { is_rank }
import ./matching { Matching }
import ./matrix { Matrix }
import ./verdict { structural_rank }

// A nonzero here would have given the cause's members more to touch.
pub spec fn is_zero_of(cell: Cell, cause: Cause) -> Bool {
  not cell.is_nonzero()
    and cause.members.has(if cause.side == :rows { cell.row } else { cell.column })
    and not cause.touched.has(if cause.side == :rows { cell.column } else { cell.row })
}

// The indexes of a cause's zeros among `cells`, by row and then column.
pub fn zeros_of(cause: Cause, cells: [Cell]) -> List<Size> {
  claim result.all_distinct(index => index) and every index in result { index < cells.size }
  claim every index, cell in cells { result.has(index) == is_zero_of(cell, cause) }
  claim every later in 0..result.size {
    every earlier in 0..later {
      not cells[result[later]].is_before(cells[result[earlier]].row, cells[result[earlier]].column)
    }
  }

  (members, touched) = (Set.of(cause.members), Set.of(cause.touched))
  var zeros = List<Size>()
  for index, cell in cells {
    if cell.is_nonzero() or not members.has(cause.side.index_of(cell)) { continue }
    if not touched.has(cause.side.across(cell)) { zeros.push(index) }
  }

  zeros.sorted_by(index => (cells[index].row, cells[index].column))
}

// The rank that the matrix would have if every stored zero were a nonzero.
pub spec fn is_filled_rank(matrix: Matrix, rank: Int) -> Bool {
  any full: Matrix { is_filled(full, matrix) and is_rank(full, rank) }
}

pub spec fn is_filled(full: Matrix, matrix: Matrix) -> Bool {
  full.row_count == matrix.row_count
    and full.column_count == matrix.column_count
    and full.cells.size == matrix.cells.size
    and every i, cell in matrix.cells {
      full.cells[i].is_nonzero() and full.cells[i].is_at(cell.row, cell.column)
    }
}

pub fn filled_rank(matrix: Matrix) -> Size {
  claim is_filled_rank(matrix, result)

  full = Matrix {
    row_count: matrix.row_count,
    column_count: matrix.column_count,
    cells: matrix.cells.map(cell => Cell { ..cell, value: :present }),
  }

  pattern = full.pattern()
  structural_rank(full, pattern, Matching(pattern))
}
