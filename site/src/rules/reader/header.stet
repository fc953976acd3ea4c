// The first line of a Matrix Market file, such as "%%MatrixMarket matrix coordinate real general".
import ../symmetry { Symmetry }
import ./errors { ReadError, quoted }

pub table Field | value_count: Int | shape: Str {
  real          | 1                | "a row, a column and a value"
  integer       | 1                | "a row, a column and a value"
  complex       | 2                | "a row, a column, a real part and an imaginary part"
  pattern       | 0                | "a row and a column"
}

pub data Header { field: Field, symmetry: Symmetry }

// A printf that wasn't told to escape "%%" writes a single "%", so that's accepted too.
pub fn is_header(line: Str) -> Bool {
  start = line.trim().first_bytes(14).lower_ascii()
  start.starts_with("%%matrixmarket") or start.starts_with("%matrixmarket")
}

// The symmetry after words such as "coordinate real", whatever else is on the line.
pub fn symmetry_named_in(line: Str) -> Symmetry? {
  lowered = line.lower_ascii()
  (_, after) = lowered.cut_text("coordinate")
  for piece in (try after).split_text("coordinate") {
    [field, rest, ..] = piece.words().list() else continue
    if Field.from_name(field) is none { continue }
    if Symmetry.all.first_where(it => rest.starts_with(it.word)) is some(named) { return named }
  }

  none
}

pub fn read_header(text: Str, line: Size) -> Header fails ReadError {
  lowered = text.lower_ascii()
  [_, "matrix", format, field_word, symmetry_word] = lowered.words().list() else {
    message = "A header should look like “%%MatrixMarket matrix coordinate real general”."
    fail ReadError { line, message }
  }

  if format != "coordinate" {
    message = "Only the “coordinate” format lists entries, and this is {quoted(format)}."
    fail ReadError { line, message }
  }

  field = Field.from_name(field_word) else {
    message = "{quoted(field_word)} should be real, integer, complex or pattern."
    fail ReadError { line, message }
  }

  symmetry = Symmetry.all.first_where(symmetry => symmetry.word == symmetry_word) else {
    message = "{quoted(symmetry_word)} should be general, symmetric, skew-symmetric or hermitian."
    fail ReadError { line, message }
  }

  Header { field, symmetry }
}

// What a file claims, even if its entries can't be read. It's none if its header can't be.
pub fn declared_symmetry(text: Str) -> Symmetry? {
  lines = text.lines()
  index = lines.find_where(line => is_header(line)) else return :general
  header = read_header(lines[index], index + 1) catch _ { return none }
  header.symmetry
}
