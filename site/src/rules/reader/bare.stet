// A list of entries with no header, and no comments that give its size.
import ./entries { layout_like, read_entry, refuse_empty_field }
import ./errors { ReadError }
import ./layout { Layout }
import ./lines { Line, are_in_order, has_digit, has_empty_field, words_of }
import ./listing { Listing, Note, is_sound }
import ./opening { may_be_size, read_opening }
import ./sizes { SizeLine, first_index_of, with_size }

pub fn read_bare(lines: [Line], titled: Layout?) -> Listing {
  proved require are_in_order(lines)
  claim if succeeds { is_sound(result) }

  last = lines.last() else fail ReadError { line: none, message: "There are no entries in it." }

  // The first line may be a size, so the second is the first that's sure to be an entry.
  layout = titled else layout_like(lines.get(1) else last)
  field = layout.field
  (first, rest) = (lines[0], lines[1..])
  var entries = rest.map(line => read_entry(line, layout)) catch error {
    // Though the first line is read last, it may be the first with a field at fault.
    refuse_empty_field(first)
    if titled is not none and not may_be_size(first, rest, titled) { _ = read_entry(first, layout) }
    fail error
  }

  var notes: List<Note> = [:size_from_entries]
  match read_opening(first, entries) {
    :size(size) => {
      sized = with_size(entries, size, first.number)
      return Listing { ..sized, field, notes: [:size_from_line(first.number)] }
    }
    :entry(doubt) => if doubt is some(note) { notes.push(note) }
  }

  entries.insert(0, read_entry(first, layout))
  side =
    (entries.map(entry => max(entry.row, entry.column)).max() else 0) + 1 - first_index_of(entries)
  square = SizeLine { row_count: side, column_count: side, entry_count: entries.size }
  Listing { ..with_size(entries, square, none), field, notes }
}

// If there are entries of both two and three items, the commoner sort is taken to be right. Prose
// has no say in that, and nor does an entry whose empty field hides an item.
pub fn refuse_mixture(entries: [Line]) {
  counts = entries
    .filter(line => has_digit(line) and not has_empty_field(line))
    .map(line => words_of(line).size)

  (pairs, triples) = (counts.count(count => count == 2), counts.count(count => count == 3))
  if pairs == 0 or triples == 0 { return }
  layout = Layout { field: if pairs > triples { :pattern } else { :real } }
  for line in entries { _ = read_entry(line, layout) }
}

// The entries of a list that has no titles to give their order, and can't be read as it is.
pub fn without_size(lines: [Line]) -> [Line] {
  first = lines.first() else return lines
  rest = lines[1..]
  if may_be_size(first, rest, none) { rest } else { lines }
}
