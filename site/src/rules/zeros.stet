// Whether the zeros that a file stores are to blame for its causes.
import ./causes { Cause }
import ./cells { Cell }
import ./evidence { is_rank }
import ./growth { grow }
import ./matching { Matching }
import ./matrix { Matrix }
import ./verdict { structural_rank }

// A nonzero here would have given the cause's members more to touch.
pub spec fn is_zero_of(cell: Cell, cause: Cause) -> Bool {
  not cell.is_nonzero()
    and cause.members.has(if cause.side == :rows { cell.row } else { cell.column })
    and not cause.touched.has(if cause.side == :rows { cell.column } else { cell.row })
}

const max_listed = 5

// `first` has indexes among the matrix's cells.
pub data Zeros { count: Size, first: List<Size> }

// There may be millions, so only the first few are ever kept in order.
pub fn zeros_of(cause: Cause, matrix: Matrix) -> Zeros {
  claim result.count == matrix.cells.count(cell => is_zero_of(cell, cause))
  claim result.first.size == min(result.count, 5)
  claim are_first_zeros(result.first, cause, matrix.cells)

  (side, cells) = (cause.side, matrix.cells[..])
  is_member = side.mask(matrix, cause.members)
  is_touched = side.other().mask(matrix, cause.touched)
  var count = 0, first = List<Size>()
  for index, cell in cells {
    invariant first.size == min(count, max_listed)
    invariant first.all_distinct(kept => kept)
    invariant every kept in first { kept < index and is_zero_of(cells[kept], cause) }
    invariant every later in 0..first.size {
      every earlier in 0..later { not precedes(cells[first[later]], cells[first[earlier]]) }
    }

    invariant every other in 0..index {
      if is_zero_of(cells[other], cause) and not first.has(other) {
        first.size == max_listed and not precedes(cells[other], cells[first[max_listed - 1]])
      }
    }

    if not is_member[side.index_of(cell)] or is_touched[side.across(cell)] { continue }
    if cell.is_nonzero() { continue }
    count += 1
    place = first.partition_point(other => cells[other].is_before(cell.row, cell.column))
    first.insert(place, index)
    first.truncate(max_listed)
  }

  Zeros { count, first }
}

// These are different zeros of the cause, by row and then column, and no other comes before one.
pub spec fn are_first_zeros(first: [Size], cause: Cause, cells: [Cell]) -> Bool {
  first.all_distinct(index => index)
    and (every index in first { index < cells.size and is_zero_of(cells[index], cause) })
    and (every later in 0..first.size {
      every earlier in 0..later { not precedes(cells[first[later]], cells[first[earlier]]) }
    })
    and every other, cell in cells {
      if is_zero_of(cell, cause) and not first.has(other) {
        every index in first { not precedes(cell, cells[index]) }
      }
    }
}

pub spec fn precedes(one: Cell, other: Cell) -> Bool {
  one.row < other.row or (one.row == other.row and one.column < other.column)
}

// The rank that the matrix would have if every stored zero were a nonzero.
pub spec fn is_filled_rank(matrix: Matrix, rank: Int) -> Bool {
  any full: Matrix { is_filled(full, matrix) and is_rank(full, rank) }
}

pub spec fn is_filled(full: Matrix, matrix: Matrix) -> Bool {
  full.row_count == matrix.row_count
    and full.column_count == matrix.column_count
    and full.cells.size == matrix.cells.size
    and every i, cell in matrix.cells {
      full.cells[i].is_nonzero() and full.cells[i].is_at(cell.row, cell.column)
    }
}

// `matching` is one of the nonzeros alone.
pub fn filled_rank(matrix: Matrix, matching: Matching) -> Size {
  claim is_filled_rank(matrix, result)

  full = Matrix {
    row_count: matrix.row_count,
    column_count: matrix.column_count,
    cells: matrix.cells.map(cell => Cell { ..cell, value: :present }),
  }

  pattern = full.pattern()
  structural_rank(full, pattern, grow(matching, pattern))
}
