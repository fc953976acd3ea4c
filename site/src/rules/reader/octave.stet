// Octave's text format: a list of entries below comments such as "# rows: 3".
import ./blame { blame_entries }
import ./entries { layout_like, read_entry }
import ./errors { ReadError, quoted }
import ./header { is_header }
import ./layout { Layout }
import ./lines { Line, are_in_order }
import ./listing { Listing, Note, is_sound }
import ./sizes { SizeLine, is_side, with_size }

pub data Stated { number: Int, line: Size }
pub data OctaveSize { rows: Stated, columns: Stated, entry_count: Int? }

type Comment { line: Size, value: Str }

// Each variable has a "# type:", and the numbers of any type could pass for entries. In a file with
// a header, those are only comments.
pub fn refuse_second_variable(lines: [Str]) fails ReadError {
  second = comments(lines, "type").get(1) else return
  if lines.any(line => is_header(line)) { return }
  message = "This is a second variable, and the page takes one matrix at a time."
  fail ReadError { line: second.line, message }
}

// `lines` are all of a bare list's, and `first_entry` is the number of its first entry's line.
pub fn read_octave_size(lines: [Str], first_entry: Size?) -> OctaveSize? fails ReadError {
  top = if first_entry is some(line) { lines[..line - 1] } else { lines }
  if not comments(top, "type").any(comment => comment.value.starts_with("sparse")) { return none }
  (rows, columns) = (comments(top, "rows"), comments(top, "columns"))
  if rows.is_empty() or columns.is_empty() { return none }

  counts = comments(top, "nnz")
  OctaveSize {
    rows: read_stated(rows),
    columns: read_stated(columns),
    entry_count: if counts.is_empty() { none } else { read_stated(counts).number },
  }
}

pub fn read_octave(stated: OctaveSize, lines: [Line], titled: Layout?) -> Listing {
  proved require are_in_order(lines)
  claim if succeeds { is_sound(result) }
  claim if succeeds {
    result.row_count == stated.rows.number
      and result.column_count == stated.columns.number
      and result.entries.size == lines.size
  }

  OctaveSize { rows, columns, .. } = stated
  entry_count = stated.entry_count else lines.size
  size = SizeLine { row_count: rows.number, column_count: columns.number, entry_count }
  layout = titled else lines.first().map(first => layout_like(first)) else Layout { field: :real }
  entries = lines.map(line => read_entry(line, layout)) catch met {
    fail blame_entries(lines, titled, met)
  }

  var notes: List<Note> = [:size_from_comments]
  if entries.size != entry_count { notes.push(:wrong_count(entry_count)) }
  line_to_blame = if is_side(rows.number) { columns.line } else { rows.line }
  Listing { ..with_size(entries, size, line_to_blame), field: layout.field, notes }
}

// Each "# name: value" that has this name.
fn comments(lines: [Str], name: Str) -> List<Comment> {
  var found = List<Comment>()
  for index, line in lines {
    (label, some(value)) = (line.trim().strip_prefix("#") else continue).cut(':') else continue
    if label.trim() == name { found.push(Comment { line: index + 1, value: value.trim() }) }
  }

  found
}

// A comment may be repeated, so long as it says the same.
fn read_stated(alike: [Comment]) -> Stated {
  Comment { line, value } = alike[0]
  number = value.to_int()
    else fail ReadError { line, message: "{quoted(value)} isn't a whole number." }

  if alike.first_where(other => other.value.to_int() != number) is some(other) {
    fail ReadError { line: other.line, message: "This contradicts line {line}." }
  }

  Stated { number, line }
}
