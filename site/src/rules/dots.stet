import ./cells { Cell }
import ./permutation { Permutation }

// A cell, which keeps its original coordinates, and where the new order puts it.
pub data Dot { cell: Cell, row_place: Size, column_place: Size }

pub fn reorder(cells: [Cell], rows: Permutation, columns: Permutation) -> List<Dot> {
  // No entry is added, lost or changed.
  claim result.size == cells.size
  claim every i, dot in result { identical(dot.cell, cells[i]) }

  // Each dot lands inside the matrix, where the axes' labels give its original coordinates.
  claim every dot in result {
    rows.original_at.get(dot.row_place) == dot.cell.row
      and columns.original_at.get(dot.column_place) == dot.cell.column
  }

  // No dot is moved on top of another, where it would be lost from sight.
  claim every a in result {
    every b in result {
      if a.row_place == b.row_place and a.column_place == b.column_place {
        a.cell.row == b.cell.row and a.cell.column == b.cell.column
      }
    }
  }

  cells.map(cell => Dot {
    cell,
    row_place: rows.place_of[cell.row],
    column_place: columns.place_of[cell.column],
  })
}
