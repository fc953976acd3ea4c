// A line that isn't blank or a comment, and how it splits into words.

pub data Line { number: Size, text: Str }

pub spec fn are_in_order(lines: [Line]) -> Bool {
  every later in 0..lines.size {
    every earlier in 0..later { lines[earlier].number < lines[later].number }
  }
}

// With the brackets, this reads what MATLAB and SciPy print: "(2, 3)  0.5".
const separators = ascii_set(" \t,;()")

pub fn words_of(line: Line) -> List<Str> {
  var words = List<Str>(), start = line.text.bytes.skip(0, separators)
  while start < line.text.size {
    end = start + line.text.bytes[start..].find_in_or_end(separators)
    words.push(line.text[start..end])
    start = line.text.bytes.skip(end, separators)
  }

  words
}

pub fn has_digit(line: Line) -> Bool { line.text.bytes.any(byte => byte.is_digit()) }

// Whether there are only blanks before the first comma or semicolon, or between two.
pub fn has_empty_field(line: Line) -> Bool {
  var is_empty = true
  for byte in line.text.bytes {
    is_mark = byte is ',' | ';'
    if is_mark and is_empty { return true }
    if not byte.is_space() { is_empty = is_mark }
  }

  false
}
