// What the reader makes of a file.
import ../cells { Entry, is_in_file_order }
import ../symmetry { Symmetry }
import ./header { Field }
import ./layout { Layout }

// What the reader had to assume, or noticed about the file as a whole.
pub type Note =
  | wrong_count(promised: Int)
  | header_counts_from_zero
  | size_from_entries
  | size_from_line(line: Size)
  | size_from_comments
  | entry_like_size(line: Size)
  | entry_like_small_size(line: Size, outside: Entry)  // `outside` keeps the file's own numbers.
  | order_from_titles(layout: Layout)

pub data Listing {
  row_count: Size,
  column_count: Size,
  entries: List<Entry>,
  field: Field = :real,
  symmetry: Symmetry = :general,
  first_index: Size = 1,  // What the file calls its first row and column.
  notes: List<Note> = [],
}

// No line gave two entries, and every entry is inside the matrix.
pub spec fn is_sound(listing: Listing) -> Bool {
  is_in_file_order(listing.entries) and every entry in listing.entries {
    entry.row < listing.row_count and entry.column < listing.column_count
  }
}
