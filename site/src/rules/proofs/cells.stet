// Why `merge` adds up each position's entries in the file's order.
part of cells

spec fn has_ties_in_file_order(sorted: [Entry]) -> Bool {
  every later in 0..sorted.size {
    every earlier in 0..later {
      if sorted[earlier].row == sorted[later].row
          and sorted[earlier].column == sorted[later].column {
        sorted[earlier].line < sorted[later].line
      }
    }
  }
}

// Both lists have a position's entries in the order of their lines.
proof fn sorting_keeps_file_order(sorted: [Entry], entries: [Entry], row: Int, column: Int) {
  require is_in_file_order(entries) and is_permutation(sorted, entries)
  require has_ties_in_file_order(sorted)
  claim identical(listed_at(sorted, row, column), listed_at(entries, row, column))

  prove is_in_file_order(listed_at(sorted, row, column))
  prove is_in_file_order(listed_at(entries, row, column))

  permutation_filter(sorted, entries, entry => entry.row == row and entry.column == column)

  // No two entries share a line, so there's only one way to put them in that order.
  permutation_sorted(
    listed_at(sorted, row, column),
    listed_at(entries, row, column),
    (a, b) => a.line < b.line,
  )
}

// One more entry joins the list of its own position, and leaves the others alone.
proof fn listed_after(entries: [Entry], i: Int) {
  require 0 <= i < entries.size
  claim every row: Size {
    every column: Size {
      identical(
        listed_at(entries[..i + 1], row, column),
        if entries[i].row == row and entries[i].column == column {
          listed_at(entries[..i], row, column) + [entries[i]]
        } else {
          listed_at(entries[..i], row, column)
        },
      )
    }
  }
}
