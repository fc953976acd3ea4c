// A list of entries with no header, and no comments that give its size.
import ../cells { Entry }
import ./entries { layout_like, read_entry, refuse_empty_field }
import ./errors { ReadError }
import ./layout { Layout }
import ./lines { Line, are_in_order, has_digit, has_empty_field, words_of }
import ./listing { Listing, Note, is_sound }
import ./sizes { SizeLine, first_index_of, read_size, with_size }

pub fn read_bare(lines: [Line], titled: Layout?) -> Listing {
  proved require are_in_order(lines)
  claim if succeeds { is_sound(result) }

  last = lines.last() else fail ReadError { line: none, message: "There are no entries in it." }

  // The first line may be a size, so the second is the first that's sure to be an entry.
  layout = titled else layout_like(lines.get(1) else last)
  field = layout.field
  (first, rest) = (lines[0], lines[1..])
  var entries = rest.map(line => read_entry(line, layout)) catch error {
    // Though the first line is read last, it may be the first with a field at fault.
    refuse_empty_field(first)
    if titled is not none and not may_be_size(first, rest, layout) { _ = read_entry(first, layout) }
    fail error
  }

  if read_size(first) is some(size) and describes(size, entries) {
    sized = with_size(entries, size, first.number)
    return Listing { ..sized, field, notes: [:size_from_line(first.number)] }
  }

  top_entry = read_entry(first, layout)
  var notes: List<Note> = [:size_from_entries]
  if is_like_size(first, entries) { notes.push(:entry_like_size(first.number)) }
  if first_outside(first, entries) is some(outside) {
    notes.push(:entry_like_small_size(first.number, outside))
  }

  entries.insert(0, top_entry)
  side =
    (entries.map(entry => max(entry.row, entry.column)).max() else 0) + 1 - first_index_of(entries)
  square = SizeLine { row_count: side, column_count: side, entry_count: entries.size }
  Listing { ..with_size(entries, square, none), field, notes }
}

// If there are entries of both two and three items, the commoner sort is taken to be right. Prose
// has no say in that, and nor does an entry whose empty field hides an item.
pub fn refuse_mixture(entries: [Line]) {
  counts = entries
    .filter(line => has_digit(line) and not has_empty_field(line))
    .map(line => words_of(line).size)

  (pairs, triples) = (counts.count(count => count == 2), counts.count(count => count == 3))
  if pairs == 0 or triples == 0 { return }
  layout = Layout { field: if pairs > triples { :pattern } else { :real } }
  for line in entries { _ = read_entry(line, layout) }
}

// The entries of a list that has no titles to give their order, and can't be read as it is.
pub fn without_size(lines: [Line]) -> [Line] {
  first = lines.first() else return lines
  rest = lines[1..]
  first_index = if rest.any(line => has_index_of_zero(line)) { 0 } else { 1 }
  if may_be_size(first, rest, Layout { field: :real }, first_index: first_index) {
    rest
  } else {
    lines
  }
}

fn has_index_of_zero(line: Line) -> Bool {
  not has_empty_field(line) and words_of(line).first_items(2).any(word => word.to_float() == 0.0)
}

// Whether a bare list's first line gives the size of the rest, and so isn't an entry itself.
fn describes(size: SizeLine, entries: [Entry]) -> Bool {
  first_index = first_index_of(entries)
  size.entry_count == entries.size
    and not entries.is_empty()
    and entries.all(entry => size.holds(entry, first_index))
}

// The same question, of lines that can't all be read as entries.
fn may_be_size(first: Line, rest: [Line], layout: Layout, first_index: Size = 1) -> Bool {
  size = read_size(first) else return false
  size.entry_count == rest.size and rest.all(line => {
    words = words_of(line)
    is_outside = exceeds(words.get(layout.row_at), size.row_count, first_index)
      or exceeds(words.get(layout.column_at), size.column_count, first_index)
    has_empty_field(line) or not is_outside
  })
}

fn exceeds(word: Str?, count: Int, first_index: Size) -> Bool {
  word is some(text)
    and text.to_float() is some(index)
    and index + F64(1 - first_index) > F64(count)
}

// It would be the size of the rest, but for its count or the way that it's written.
fn is_like_size(line: Line, rest: [Entry]) -> Bool {
  // Whatever the titles say, a size is in the usual order.
  top = read_entry(line, Layout { field: :real }) catch _ { return false }
  :number(count, _) = top.value else return false
  size = SizeLine { row_count: top.row, column_count: top.column, entry_count: rest.size }
  count >= 1.0 and count == count.floor() and describes(size, rest)
}

// The first entry that keeps a line from being the size of the rest, if it has their count and room
// for that many. Without the room, it's an ordinary entry such as "1 1 2".
fn first_outside(line: Line, rest: [Entry]) -> Entry? {
  size = try read_size(line)
  room = i128(size.row_count) * i128(size.column_count)
  if size.entry_count != rest.size or size.entry_count > room { return none }
  first_index = first_index_of(rest)
  rest.first_where(entry => not size.holds(entry, first_index))
}
