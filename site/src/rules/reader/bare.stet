// A list of entries with no header, and no comments that give its size.
import ../cells { Entry }
import ./blame { blame_entries, blame_list }
import ./entries { layout_like, read_entry }
import ./errors { ReadError }
import ./layout { Layout }
import ./lines { Line, are_in_order }
import ./listing { Listing, Note, is_sound }
import ./opening { read_opening }
import ./sizes { SizeLine, first_index_of, with_size }

pub fn read_bare(lines: [Line], titled: Layout?) -> Listing {
  proved require are_in_order(lines)
  claim if succeeds { is_sound(result) }

  first = lines.first() else fail ReadError { line: none, message: "There are no entries in it." }

  // The first line may be a size, so the second is the first that's sure to be an entry.
  layout = titled else layout_like(lines.get(1) else first)
  var entries = lines[1..].map(line => read_entry(line, layout)) catch met {
    fail blame_list(lines, titled, met)
  }

  match read_opening(first, entries) {
    :size(size) => {
      sized = with_size(entries, size, first.number)
      Listing { ..sized, field: layout.field, notes: [:size_from_line(first.number)] }
    }
    :entry(doubt) => {
      top = read_entry(first, layout) catch met { fail blame_entries(lines, titled, met) }
      entries.insert(0, top)
      var notes: List<Note> = [:size_from_entries]
      if doubt is some(note) { notes.push(note) }
      square = smallest_square(entries)
      Listing { ..with_size(entries, square, none), field: layout.field, notes }
    }
  }
}

fn smallest_square(entries: [Entry]) -> SizeLine {
  last_index = entries.map(entry => max(entry.row, entry.column)).max() else 0
  side = last_index + 1 - first_index_of(entries)
  SizeLine { row_count: side, column_count: side, entry_count: entries.size }
}
