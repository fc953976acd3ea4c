// A file lists entries, and several of them may share a position. A matrix has one cell there.
import ./value { Value }

part proofs/cells

// Rows and columns count from 0 in all of the rules, whatever the file counts from.
pub data Entry { row: Size, column: Size, value: Value, line: Size }

pub data Cell {
  row: Size,
  column: Size,
  value: Value,
  line: Size,  // The first line of the file that gave this cell a value.
  copies: Size = 1,
  is_mirrored: Bool = false,
}

pub fn Cell.is_nonzero(self) -> Bool {
  claim result == (@value != :number(0.0, 0.0))

  not @value.is_zero()
}

pub fn Cell.is_diagonal(self) -> Bool { @row == @column }

pub fn Cell.is_at(self, row: Int, column: Int) -> Bool { @row == row and @column == column }

pub fn Cell.is_before(self, row: Int, column: Int) -> Bool {
  @row < row or (@row == row and @column < column)
}

// How many of the file's entries a cell stands for. A mirror image isn't another entry.
pub spec fn entries_in(cell: Cell) -> Int {
  if cell.is_mirrored { 0 } else { cell.copies }
}

// The cells go row by row, and no two share a position.
pub spec fn is_in_order(cells: [Cell]) -> Bool {
  every later in 0..cells.size {
    every earlier in 0..later {
      cells[earlier].is_before(cells[later].row, cells[later].column)
    }
  }
}

pub spec fn has_no_repeats(cells: [Cell]) -> Bool {
  every later in 0..cells.size {
    every earlier in 0..later {
      cells[earlier].row != cells[later].row or cells[earlier].column != cells[later].column
    }
  }
}

// Each entry comes from a later line than the one before it.
pub spec fn is_in_file_order(entries: [Entry]) -> Bool {
  every later in 0..entries.size {
    every earlier in 0..later { entries[earlier].line < entries[later].line }
  }
}

// The entries that are listed for one position, in the file's order.
pub spec fn listed_at(entries: [Entry], row: Int, column: Int) -> [Entry] {
  entries.filter(entry => entry.row == row and entry.column == column)
}

// Floats round, so the order matters. This adds from the first to the last.
pub spec fn total(entries: [Entry]) -> Value {
  last = entries.last() else return :number(0.0, 0.0)
  if entries.size == 1 { return last.value }
  match (total(entries[..entries.size - 1]), last.value) {
    (:number(a, b), :number(c, d)) => :number(a + c, b + d)
    else => :present
  }
}

// The cell stands for just these entries, of which there's at least one.
pub spec fn adds_up(cell: Cell, listed: [Entry]) -> Bool {
  listed.size > 0
    and identical(cell.value, total(listed))
    and cell.copies == listed.size
    and cell.line == listed[0].line
}

// Adds up the entries at each position, in the file's order, as most sparse libraries do.
pub fn merge(entries: [Entry]) -> List<Cell> {
  proved require is_in_file_order(entries)
  claim is_in_order(result)
  claim result.sum(entries_in) == entries.size
  claim every entry in entries {
    any cell in result { cell.is_at(entry.row, entry.column) }
  }

  claim every cell in result {
    any entry in entries { cell.is_at(entry.row, entry.column) }
  }

  // Each cell has the sum of the entries in its position, and of no others.
  claim every cell in result {
    not cell.is_mirrored and adds_up(cell, listed_at(entries, cell.row, cell.column))
  }

  sorted = entries.sorted_by(entry => (entry.row, entry.column))
  prove has_ties_in_file_order(sorted)

  var cells = List<Cell>()
  for i, entry in sorted {
    invariant is_in_order(cells)
    invariant if cells.last() is some(last) {
      i > 0 and last.is_at(sorted[i - 1].row, sorted[i - 1].column)
    }

    invariant every cell in cells {
      not cell.is_mirrored and adds_up(cell, listed_at(sorted[..i], cell.row, cell.column))
    }

    invariant every earlier in 0..i {
      any cell in cells { cell.is_at(sorted[earlier].row, sorted[earlier].column) }
    }

    proof listed_after(sorted, i)
    if edit cells.last() is some(cell) and cell.is_at(entry.row, entry.column) {
      cell.value = cell.value.plus(entry.value)
      cell.copies += 1
    } else {
      cells.push(Cell {
        row: entry.row,
        column: entry.column,
        value: entry.value,
        line: entry.line,
      })
    }
  }

  prove every cell in cells {
    identical(listed_at(sorted, cell.row, cell.column), listed_at(entries, cell.row, cell.column))
  } by {
    sorting_keeps_file_order(sorted, entries, cell.row, cell.column)
  }

  cells
}

pub fn find(cells: [Cell], row: Int, column: Int) -> Size? {
  proved require is_in_order(cells)
  claim if result is some(index) { index < cells.size and cells[index].is_at(row, column) }
  claim if result is none {
    every cell in cells { not cell.is_at(row, column) }
  }

  index = cells.partition_point(cell => cell.is_before(row, column))
  if index < cells.size and cells[index].is_at(row, column) { index } else { none }
}
