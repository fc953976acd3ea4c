// A file that claims a symmetry stores one triangle, and leaves its reader to fill in the other.
import ./cells { Cell, entries_in, find, has_no_repeats, is_in_order }
import ./value { Value }

// `word` is how a Matrix Market header spells it.
pub table Symmetry | word: Str {
  general          | "general"
  symmetric        | "symmetric"
  skew             | "skew-symmetric"
  hermitian        | "hermitian"
}

// The Matrix Market format's definition of each symmetry, part by part.
pub spec fn opposite(value: Value, symmetry: Symmetry) -> Value {
  match (value, symmetry) {
    (:number(real, imaginary), :skew) => :number(-real, -imaginary)
    (:number(real, imaginary), :hermitian) => :number(real, -imaginary)
    else => value
  }
}

pub spec fn is_mirror_of(image: Cell, cell: Cell, symmetry: Symmetry) -> Bool {
  image.is_mirrored
    and image.row == cell.column
    and image.column == cell.row
    and identical(image.value, opposite(cell.value, symmetry))
    and image.line == cell.line
    and image.copies == cell.copies
}

// What this symmetry says is across the diagonal from `value`.
pub fn Symmetry.reflect(self, value: Value) -> Value {
  claim identical(result, opposite(value, self))

  match self {
    :general | :symmetric => value
    :skew => value.negated()
    :hermitian => value.conjugate()
  }
}

// Adds the cells that the symmetry implies. Where the file stores both halves of a pair, both
// stay as they were written, so that a false claim can still be seen.
pub fn expand(stored: [Cell], symmetry: Symmetry) -> List<Cell> {
  proved require is_in_order(stored)

  // What's stored is untouched, and nothing that's added is on the diagonal or on a stored cell.
  claim result.size >= stored.size
  claim every i in 0..stored.size { identical(result[i], stored[i]) }
  claim every i in stored.size..result.size { result[i].row != result[i].column }
  claim every i in stored.size..result.size {
    every cell in stored { cell.row != result[i].row or cell.column != result[i].column }
  }

  // No position is counted twice, and all that's added is the mirror image of something stored.
  claim has_no_repeats(result)
  claim result.sum(entries_in) == stored.sum(entries_in)
  claim every i in stored.size..result.size {
    any cell in stored { is_mirror_of(result[i], cell, symmetry) }
  }

  // Every stored cell ends up with a partner, unless there's no symmetry.
  claim if symmetry == :general {
    result.size == stored.size
  } else {
    every cell in stored {
      any other in result { other.row == cell.column and other.column == cell.row }
    }
  }

  var cells = stored.list()
  if symmetry == :general { return cells }
  for cell in stored {
    // A cell on the diagonal finds itself here, which is why it's never mirrored.
    if find(stored, cell.column, cell.row) is none { cells.push(mirror(cell, symmetry)) }
  }

  cells
}

fn mirror(cell: Cell, symmetry: Symmetry) -> Cell {
  value = symmetry.reflect(cell.value)
  Cell { ..cell, row: cell.column, column: cell.row, value, is_mirrored: true }
}
