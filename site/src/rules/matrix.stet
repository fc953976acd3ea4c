import ./cells { Cell }
import ./graph { Edges, Graph }

// A whole matrix, with its duplicates added up and its symmetry expanded.
pub data Matrix { row_count: Size, column_count: Size, cells: List<Cell> }

pub fn Matrix.is_square(self) -> Bool { @row_count == @column_count }

pub fn Matrix.full_rank(self) -> Size { min(@row_count, @column_count) }

pub fn Matrix.spare_rows(self) -> Size { @row_count - @full_rank() }

// Which rows and columns touch. A stored zero touches nothing.
pub data Pattern { columns_of: Graph, rows_of: Graph }

pub fn Matrix.pattern(self) -> Pattern {
  claim result.columns_of.size == @row_count and result.rows_of.size == @column_count

  var across = Edges(), down = Edges()
  for cell in @cells {
    if not cell.is_nonzero() { continue }
    across.add(cell.row, cell.column)
    down.add(cell.column, cell.row)
  }

  Pattern { columns_of: Graph(@row_count, across), rows_of: Graph(@column_count, down) }
}
