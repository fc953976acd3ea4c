// What a file's entries say is in the matrix.
import ./cells { Cell, Entry, adds_up, has_no_repeats, listed_at, total }
import ./symmetry { Symmetry, opposite }

// There's one cell for each position that's listed or mirrored, and no other.
pub spec fn are_cells_of(cells: [Cell], entries: [Entry], symmetry: Symmetry) -> Bool {
  has_no_repeats(cells)
    and (every cell in cells { is_from(cell, entries, symmetry) })
    and (every entry in entries {
      any cell in cells { cell.is_at(entry.row, entry.column) }
    })
    and (symmetry == :general or every entry in entries {
      any cell in cells { cell.is_at(entry.column, entry.row) }
    })
}

// What's listed for a position decides its value. Only where nothing is does the symmetry.
pub spec fn is_from(cell: Cell, entries: [Entry], symmetry: Symmetry) -> Bool {
  here = listed_at(entries, cell.row, cell.column)
  across = listed_at(entries, cell.column, cell.row)
  if not cell.is_mirrored { return adds_up(cell, here) }

  symmetry != :general
    and here.is_empty()
    and not across.is_empty()
    and identical(cell.value, opposite(total(across), symmetry))
    and cell.line == across[0].line
    and cell.copies == across.size
}
