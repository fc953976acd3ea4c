// A file that claims a symmetry stores one triangle, and leaves its reader to fill in the other.
import ./cells { Cell, find, has_no_repeats, is_in_order }
import ./value { Value }

// `word` is how a Matrix Market header spells it.
pub table Symmetry | word: Str {
  general          | "general"
  symmetric        | "symmetric"
  skew             | "skew-symmetric"
  hermitian        | "hermitian"
}

// What this symmetry says is across the diagonal from `value`.
pub fn Symmetry.reflect(self, value: Value) -> Value {
  match self {
    :general | :symmetric => value
    :skew => value.negated()
    :hermitian => value.conjugate()
  }
}

// Adds the cells that the symmetry implies. Where the file stores both halves of a pair, both
// stay as they were written, so that a false claim can still be seen.
pub fn expand(stored: [Cell], symmetry: Symmetry) -> List<Cell> {
  proved require is_in_order(stored)

  // What's stored is untouched, and nothing that's added is on the diagonal or on a stored cell.
  claim result.size >= stored.size
  claim every i in 0..stored.size { identical(result[i], stored[i]) }
  claim every i in stored.size..result.size { result[i].row != result[i].column }
  claim every i in stored.size..result.size {
    every cell in stored { cell.row != result[i].row or cell.column != result[i].column }
  }

  // No position is counted twice, and all that's added is opposite something stored.
  claim has_no_repeats(result)
  claim every i in stored.size..result.size {
    any cell in stored {
      cell.row == result[i].column and cell.column == result[i].row
    }
  }

  // Every stored cell ends up with a partner, unless there's no symmetry.
  claim if symmetry == :general {
    result.size == stored.size
  } else {
    every cell in stored {
      any other in result { other.row == cell.column and other.column == cell.row }
    }
  }

  var cells = stored.list()
  if symmetry == :general { return cells }
  for cell in stored {
    // A cell on the diagonal finds itself here, which is why it's never mirrored.
    if find(stored, cell.column, cell.row) is none { cells.push(mirror(cell, symmetry)) }
  }

  cells
}

fn mirror(cell: Cell, symmetry: Symmetry) -> Cell {
  value = symmetry.reflect(cell.value)
  Cell { ..cell, row: cell.column, column: cell.row, value, is_mirrored: true }
}
