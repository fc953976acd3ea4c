// Finds a file's header, and the lines that aren't blank or comments.
import ./errors { ReadError, error_at }
import ./header { Header, is_header, read_header, symmetry_named_in }
import ./lines { Line }

pub fn scan(all_lines: [Str], entry_limit: Size) -> (Header?, List<Line>) fails ReadError {
  var header: Header? = none, lines = List<Line>()
  for index, whole in all_lines {
    line = whole.trim()
    if lines.is_empty() and header is none and is_header(line) {
      header = read_header(line, index + 1)
    } else if not (line.is_empty() or line.starts_with("%") or line.starts_with("#")) {
      lines.push(Line { number: index + 1, text: line })
    } else if not lines.is_empty() and is_header(line) {
      // To skip it as a comment would lose its symmetry, or take its size line for an entry.
      fail error_at(
        index + 1,
        "Only comments can come before a header, and line {lines[0].number} isn't one.",
      )
    } else if header is some(first) and is_header(line) {
      is_at_odds = symmetry_named_in(line) is some(named) and named != first.symmetry
      if is_at_odds {
        fail error_at(index + 1, "This header contradicts the one above it.")
      }
    }

    // One line more is allowed for the size.
    if lines.size > entry_limit + 1 {
      message = "It has more than the {entry_limit.with_commas()} entries that this page can take."
      fail ReadError { line: none, message }
    }
  }

  if header is none { refuse_lost_header(all_lines) }
  (header, lines)
}

// With anything in front of it, a header would pass for a comment or for titles, and a triangle
// would be taken for the whole matrix.
fn refuse_lost_header(lines: [Str]) {
  for index, line in lines {
    if symmetry_named_in(line) is some(named) and named != :general {
      message = "This looks like a header, but a header's line begins with “%%MatrixMarket”."
      fail error_at(index + 1, message)
    }
  }
}
