// Decides which of the three formats a file is in, and reads it.
import ./bare { read_bare }
import ./errors { ReadError }
import ./layout { read_titles }
import ./lines { has_digit }
import ./listing { Listing, is_sound }
import ./market { read_market }
import ./octave { read_octave, read_octave_size, refuse_second_variable }
import ./scan { scan }

// A million entries can take 1.2 GB, and a tab that runs out of memory just crashes.
const max_entries = 1_000_000

pub fn read_listing(text: Str, entry_limit: Size = max_entries) -> Listing fails ReadError {
  claim if succeeds { is_sound(result) }

  all_lines = text.lines()
  refuse_second_variable(all_lines)
  (header, lines) = scan(all_lines, entry_limit)
  if header is some(found) { return read_market(found, lines) }

  has_titles = lines.first() is some(top) and not has_digit(top)
  body = lines[Int(has_titles)..]
  titled = if has_titles { read_titles(lines[0].text) } else { none }
  var listing = match read_octave_size(all_lines, body.first()?.number) {
    some(stated) => read_octave(stated, body, titled)
    none => read_bare(body, titled)
  }

  if titled is some(layout) and not layout.is_usual() {
    listing.notes.push(:order_from_titles(layout))
  }

  listing
}
