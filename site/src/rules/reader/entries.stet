// Reads one line as an entry, which keeps the file's own numbers for its row and its column.
import ../cells { Entry }
import ../value { Value, read_number }
import ./errors { ReadError, error_at, quoted }
import ./layout { Layout }
import ./lines { Line, has_empty_field, words_of }
import ./sizes { max_side }

// What the entries have, where no header or titles say.
pub fn layout_like(entry: Line) -> Layout {
  Layout { field: if words_of(entry).size == 2 { :pattern } else { :real } }
}

pub fn read_entry(line: Line, layout: Layout) -> Entry {
  claim if succeeds { result.line == line.number }

  if empty_field_in(line) is some(fault) { fail fault }
  words = words_of(line)
  if words.size != layout.item_count() {
    fail error_at(
      line.number,
      "Expected {layout.shape()}, but found {words.size.with_noun("item", "items")}.",
    )
  }

  row = read_index(words[layout.row_at], line.number)
  column = read_index(words[layout.column_at], line.number)
  value: Value = match layout.field {
    :pattern => :present
    :real | :integer => Value.of(read_part(words[layout.value_at()], line.number))
    :complex => :number(read_part(words[2], line.number), read_part(words[3], line.number))
  }

  Entry { row, column, value, line: line.number }
}

// MATLAB and NumPy write whole numbers as "3.0000e+00" unless they're told otherwise.
fn read_index(word: Str, line: Size) -> Size {
  if word.to_float() is some(number) and number == number.floor() {
    if number.to_int(0, max_side) is some(index) { return index }
  }

  fail error_at(
    line,
    "{quoted(word)} isn't a row or column number from 0 to {max_side.with_commas()}.",
  )
}

fn read_part(word: Str, line: Size) -> F64 {
  read_number(word) else fail error_at(line, "{quoted(word)} isn't a number that fits in a double.")
}

pub fn empty_field_in(line: Line) -> ReadError? {
  if not has_empty_field(line) { return none }
  error_at(line.number, "A field is empty. Each needs a number, even if it's 0.")
}
