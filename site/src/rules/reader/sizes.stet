// A matrix's size, and how its entries are fitted into it.
import ../cells { Entry, is_in_file_order }
import ./errors { ReadError, error_at }
import ./lines { Line, words_of }
import ./listing { Listing, is_sound }

// Every row and column takes memory even if it's empty, so one line mustn't ask for billions.
pub const max_side = 1_000_000

pub data SizeLine { row_count: Int, column_count: Int, entry_count: Int }

pub fn read_size(line: Line) -> SizeLine? {
  [rows, columns, count] = words_of(line) else return none
  SizeLine {
    row_count: try rows.to_int(),
    column_count: try columns.to_int(),
    entry_count: try count.to_int(),
  }
}

// A file counts from 0 if it has an entry to show that, and otherwise from 1.
pub fn first_index_of(entries: [Entry]) -> Size {
  if first_with_zero(entries) is none { 1 } else { 0 }
}

fn first_with_zero(entries: [Entry]) -> Entry? {
  entries.first_where(entry => entry.row == 0 or entry.column == 0)
}

pub fn SizeLine.first_outside(self, entries: [Entry], first_index: Size) -> Entry? {
  entries.first_where(entry => {
    entry.row - first_index >= @row_count or entry.column - first_index >= @column_count
  })
}

pub fn is_side(count: Int) -> Bool { 1 <= count <= max_side }

// Checks that the entries fit, and renumbers them from 0.
pub fn with_size(take entries: List<Entry>, size: SizeLine, size_line: Size?) -> Listing {
  proved require is_in_file_order(entries)
  claim if succeeds { is_sound(result) and result.entries.size == old entries.size }
  claim if succeeds {
    result.row_count == size.row_count and result.column_count == size.column_count
  }

  SizeLine { row_count, column_count, .. } = size
  if not (is_side(row_count) and is_side(column_count)) {
    message = "A matrix here can have from 1 to {max_side.with_commas()} rows and columns."
    fail ReadError { line: size_line, message }
  }

  first_index = first_index_of(entries)
  if size.first_outside(entries, first_index) is some(outside) {
    fail outside_error(outside, size, entries)
  }

  for edit entry in entries {
    entry.row -= first_index
    entry.column -= first_index
  }

  Listing { row_count, column_count, entries, first_index }
}

fn outside_error(entry: Entry, size: SizeLine, entries: [Entry]) -> ReadError {
  matrix = "the {size.row_count} × {size.column_count} matrix"
  counting = match first_with_zero(entries) {
    some(zero) => ", which counts from 0 since line {zero.line} has an index of 0"
    none => ""
  }

  error_at(entry.line, "({entry.row}, {entry.column}) is outside {matrix}{counting}.")
}
