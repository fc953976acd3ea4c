// Chooses the line to refuse a list at, where there's no header to say what an entry should have.
//
// A list is read in the layout of its titles, or else of one entry at its top. `met` is the first
// fault that this came to. A better line to blame can only be at the top: the first line, which is
// read last in case it's the size, or the entry that set the layout, if that's the odd one out.
import ./entries { empty_field_in, read_entry }
import ./errors { ReadError }
import ./layout { Layout }
import ./lines { Line, has_digit, has_empty_field, words_of }
import ./opening { may_be_size }

// For lines that are all meant as entries.
pub fn blame_entries(entries: [Line], titled: Layout?, met: ReadError) -> ReadError {
  layout = titled else commoner_layout(entries) else return met
  fault_at_top(entries, layout) else met
}

// For a list whose first line hasn't been read yet, and may be its size.
pub fn blame_list(lines: [Line], titled: Layout?, met: ReadError) -> ReadError {
  proved require not lines.is_empty()

  (first, rest) = (lines[0], lines[1..])

  // An empty field in the first line is blamed even if that's the size, except in a mixed list.
  empty_field = empty_field_in(first)
  if titled is not none and empty_field is some(fault) { return fault }

  entries = if may_be_size(first, rest, titled) { rest } else { lines }
  layout = titled else commoner_layout(entries) else return empty_field else met
  fault_at_top(entries, layout) else met
}

// If there are entries of both two and three items, the commoner sort is taken to be right. Prose
// has no say in that, and nor does an entry whose empty field hides an item.
fn commoner_layout(entries: [Line]) -> Layout? {
  counts = entries
    .filter(line => has_digit(line) and not has_empty_field(line))
    .map(line => words_of(line).size)

  (pairs, triples) = (counts.count(count => count == 2), counts.count(count => count == 3))
  if pairs == 0 or triples == 0 { return none }
  Layout { field: if pairs > triples { :pattern } else { :real } }
}

fn fault_at_top(entries: [Line], layout: Layout) -> ReadError? {
  for line in entries.first_items(2) {
    _ = read_entry(line, layout) catch fault { return fault }
  }

  none
}
