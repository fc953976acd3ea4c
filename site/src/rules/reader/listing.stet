// Reads a Matrix Market file, or a bare list with a row, a column and a value on each line.
import ../cells { Entry, is_in_file_order }
import ../symmetry { Symmetry }
import ./entries { layout_like, read_entry, refuse_empty_field }
import ./errors { ReadError, error_at }
import ./header { Field, Header, is_header, read_header, symmetry_named_in }
import ./layout { Layout, read_titles }
import ./lines { Line, are_in_order, has_digit, has_empty_field, words_of }
import ./octave { OctaveSize, read_octave_size, refuse_second_variable }
import ./sizes { SizeLine, first_index_of, is_side, read_size, with_size }

// A million entries can take 1.2 GB, and a tab that runs out of memory just crashes.
const max_entries = 1_000_000

// What the reader had to assume, or noticed about the file as a whole.
pub type Note =
  | wrong_count(declared: Int)
  | header_counts_from_zero
  | size_from_entries
  | size_from_line(line: Size)
  | size_from_comments
  | entry_like_size(line: Size)
  | entry_like_small_size(line: Size, outside: Entry)  // `outside` keeps the file's own numbers.
  | order_from_titles(layout: Layout)

pub data Listing {
  row_count: Size,
  column_count: Size,
  entries: List<Entry>,
  field: Field = :real,
  symmetry: Symmetry = :general,
  first_index: Size = 1,  // What the file calls its first row and column.
  notes: List<Note> = [],
}

// No line gave two entries, and every entry is inside the matrix.
pub spec fn is_sound(listing: Listing) -> Bool {
  is_in_file_order(listing.entries) and every entry in listing.entries {
    entry.row < listing.row_count and entry.column < listing.column_count
  }
}

pub fn read_listing(text: Str, entry_limit: Size = max_entries) -> Listing fails ReadError {
  claim if succeeds { is_sound(result) }

  all_lines = text.lines()
  refuse_second_variable(all_lines)

  var header: Header? = none, lines = List<Line>()
  for index, whole in all_lines {
    line = whole.trim()
    if lines.is_empty() and header is none and is_header(line) {
      header = read_header(line, index + 1)
    } else if not (line.is_empty() or line.starts_with("%") or line.starts_with("#")) {
      lines.push(Line { number: index + 1, text: line })
    } else if not lines.is_empty() and is_header(line) {
      // To skip it as a comment would lose its symmetry, or take its size line for an entry.
      fail error_at(
        index + 1,
        "Only comments can come before a header, and line {lines[0].number} isn't one.",
      )
    } else if header is some(first) and is_header(line) {
      is_at_odds = symmetry_named_in(line) is some(named) and named != first.symmetry
      if is_at_odds {
        fail error_at(index + 1, "This header contradicts the one above it.")
      }
    }

    // One line more is allowed for the size.
    if lines.size > entry_limit + 1 {
      message = "It has more than the {entry_limit.with_commas()} entries that this page can take."
      fail ReadError { line: none, message }
    }
  }

  if header is some(found) { return read_market(found, lines) }
  refuse_lost_header(all_lines)

  has_titles = lines.first() is some(top) and not has_digit(top)
  body = lines[Int(has_titles)..]
  titled = if has_titles { read_titles(lines[0].text) } else { none }
  stated = read_octave_size(all_lines, body.first()?.number)
  var listing = {
    if stated is some(size) { read_octave(size, body, titled) } else { read_bare(body, titled) }
  } catch error {
    // Without titles, one entry set the layout for all, and it may have been the odd one out.
    if titled is none {
      refuse_mixture(if stated is none { without_size(body) } else { body })
    }

    fail error
  }

  if titled is some(layout) and not layout.is_usual() {
    listing.notes.push(:order_from_titles(layout))
  }

  listing
}

// With anything in front of it, a header would pass for a comment or for titles, and a triangle
// would be taken for the whole matrix.
fn refuse_lost_header(lines: [Str]) {
  for index, line in lines {
    if symmetry_named_in(line) is some(named) and named != :general {
      message = "This looks like a header, but a header's line begins with “%%MatrixMarket”."
      fail error_at(index + 1, message)
    }
  }
}

fn read_market(header: Header, lines: [Line]) -> Listing {
  proved require are_in_order(lines)
  claim if succeeds { is_sound(result) }

  first = lines.first() else fail ReadError { line: none, message: "The file ends at its header." }
  size = read_size(first) else fail error_at(
    first.number,
    "Expected the size here: the number of rows, columns and entries.",
  )

  entries = lines[1..].map(line => read_entry(line, Layout { field: header.field }))
  var listing = with_size(entries, size, first.number)
  listing.field = header.field
  listing.symmetry = header.symmetry
  if listing.first_index == 0 { listing.notes.push(:header_counts_from_zero) }
  if listing.entries.size != size.entry_count { listing.notes.push(:wrong_count(size.entry_count)) }
  listing
}

fn read_octave(stated: OctaveSize, lines: [Line], titled: Layout?) -> Listing {
  proved require are_in_order(lines)
  claim if succeeds { is_sound(result) }
  claim if succeeds {
    result.row_count == stated.rows.number
      and result.column_count == stated.columns.number
      and result.entries.size == lines.size
  }

  OctaveSize { rows, columns, .. } = stated
  entry_count = stated.entry_count else lines.size
  size = SizeLine { row_count: rows.number, column_count: columns.number, entry_count }
  layout = titled else lines.first().map(first => layout_like(first)) else Layout { field: :real }
  entries = lines.map(line => read_entry(line, layout))

  var notes: List<Note> = [:size_from_comments]
  if entries.size != entry_count { notes.push(:wrong_count(entry_count)) }
  line_to_blame = if is_side(rows.number) { columns.line } else { rows.line }
  Listing { ..with_size(entries, size, line_to_blame), field: layout.field, notes }
}

fn read_bare(lines: [Line], titled: Layout?) -> Listing {
  proved require are_in_order(lines)
  claim if succeeds { is_sound(result) }

  last = lines.last() else fail ReadError { line: none, message: "There are no entries in it." }

  // The first line may be a size, so the second is the first that's sure to be an entry.
  layout = titled else layout_like(lines.get(1) else last)
  field = layout.field
  (first, rest) = (lines[0], lines[1..])
  var entries = rest.map(line => read_entry(line, layout)) catch error {
    // Though the first line is read last, it may be the first with a field at fault.
    refuse_empty_field(first)
    if titled is not none and not may_be_size(first, rest, layout) { _ = read_entry(first, layout) }
    fail error
  }

  if read_size(first) is some(size) and describes(size, entries) {
    sized = with_size(entries, size, first.number)
    return Listing { ..sized, field, notes: [:size_from_line(first.number)] }
  }

  top_entry = read_entry(first, layout)
  var notes: List<Note> = [:size_from_entries]
  if is_like_size(first, entries) { notes.push(:entry_like_size(first.number)) }
  if first_outside(first, entries) is some(outside) {
    notes.push(:entry_like_small_size(first.number, outside))
  }

  entries.insert(0, top_entry)
  side =
    (entries.map(entry => max(entry.row, entry.column)).max() else 0) + 1 - first_index_of(entries)
  square = SizeLine { row_count: side, column_count: side, entry_count: entries.size }
  Listing { ..with_size(entries, square, none), field, notes }
}

// If there are entries of both two and three items, the commoner sort is taken to be right. Prose
// has no say in that, and nor does an entry whose empty field hides an item.
fn refuse_mixture(entries: [Line]) {
  counts = entries
    .filter(line => has_digit(line) and not has_empty_field(line))
    .map(line => words_of(line).size)

  (pairs, triples) = (counts.count(count => count == 2), counts.count(count => count == 3))
  if pairs == 0 or triples == 0 { return }
  layout = Layout { field: if pairs > triples { :pattern } else { :real } }
  for line in entries { _ = read_entry(line, layout) }
}

// The entries of a list that has no titles to give their order, and can't be read as it is.
fn without_size(lines: [Line]) -> [Line] {
  first = lines.first() else return lines
  rest = lines[1..]
  first_index = if rest.any(line => has_index_of_zero(line)) { 0 } else { 1 }
  if may_be_size(first, rest, Layout { field: :real }, first_index: first_index) {
    rest
  } else {
    lines
  }
}

fn has_index_of_zero(line: Line) -> Bool {
  not has_empty_field(line) and words_of(line).first_items(2).any(word => word.to_float() == 0.0)
}

// Whether a bare list's first line gives the size of the rest, and so isn't an entry itself.
fn describes(size: SizeLine, entries: [Entry]) -> Bool {
  first_index = first_index_of(entries)
  size.entry_count == entries.size
    and not entries.is_empty()
    and entries.all(entry => size.holds(entry, first_index))
}

// The same question, of lines that can't all be read as entries.
fn may_be_size(first: Line, rest: [Line], layout: Layout, first_index: Size = 1) -> Bool {
  size = read_size(first) else return false
  size.entry_count == rest.size and rest.all(line => {
    words = words_of(line)
    is_outside = exceeds(words.get(layout.row_at), size.row_count, first_index)
      or exceeds(words.get(layout.column_at), size.column_count, first_index)
    has_empty_field(line) or not is_outside
  })
}

fn exceeds(word: Str?, count: Int, first_index: Size) -> Bool {
  word is some(text)
    and text.to_float() is some(index)
    and index + F64(1 - first_index) > F64(count)
}

// It would be the size of the rest, but for its count or the way that it's written.
fn is_like_size(line: Line, rest: [Entry]) -> Bool {
  // Whatever the titles say, a size is in the usual order.
  top = read_entry(line, Layout { field: :real }) catch _ { return false }
  :number(count, _) = top.value else return false
  size = SizeLine { row_count: top.row, column_count: top.column, entry_count: rest.size }
  count >= 1.0 and count == count.floor() and describes(size, rest)
}

// The first entry that keeps a line from being the size of the rest, if it has their count and room
// for that many. Without the room, it's an ordinary entry such as "1 1 2".
fn first_outside(line: Line, rest: [Entry]) -> Entry? {
  size = try read_size(line)
  room = i128(size.row_count) * i128(size.column_count)
  if size.entry_count != rest.size or size.entry_count > room { return none }
  first_index = first_index_of(rest)
  rest.first_where(entry => not size.holds(entry, first_index))
}
