// Why a file is refused.

// `line` is none if the problem is with the file as a whole.
pub data ReadError { line: Size?, message: Text }

pub fn error_at(line: Size, message: Str) -> ReadError { ReadError { line, message } }

// A word from the file, cut to fit in a message.
pub fn quoted(word: Str) -> Text {
  if word.size > 30 { "“{word.first_bytes(30)}…”" } else { "“{word}”" }
}
