import ../cells { Entry }
import ../value { Value }
import ./readings { general, summary }

test "a Matrix Market file keeps its size, its symmetry and each entry's line" {
  text = "%%MatrixMarket MATRIX coordinate Complex Hermitian\r\n% note\r\n\r\n3 4 1\r\n 2\t1 5 -6"
  expect summary(text) == "3x4 from 1: 1,0=5-6i"
  listing = read_listing(text)
  expect listing.symmetry == :hermitian and listing.entries[0].line == 5
  expect listing.notes.is_empty()
}

expect summary("%MatrixMarket matrix coordinate pattern general\n2 2 1\n2 1")
  == "2x2 from 1: 1,0=nonzero"

expect summary("{general}2 3 0") == "2x3 from 1: "

test "a count that's wrong, or an index of 0, is noted" {
  expect read_listing("{general}2 2 3\n1 1 1").notes == [:wrong_count(3)]
  expect read_listing("{general}2 2 1\n1 0 1").notes == [:header_counts_from_zero]
}

test "a bare list is square, in whichever way it's punctuated" {
  expect summary("1 1 2\n3 2 4") == "3x3 from 1: 0,0=2 2,1=4"
  expect summary("row,col,value\n1,1,2\n2,3,4") == "3x3 from 1: 0,0=2 1,2=4"
  expect summary("  (0, 1)\t2.0\n  (2, 2)\t4.0") == "3x3 from 0: 0,1=2 2,2=4"
  expect summary("# saved by NumPy\n1.0e+00 2.0e+00 5.0e-01") == "2x2 from 1: 0,1=0.5"
  expect summary("1 2\n2 1") == "2x2 from 1: 0,1=nonzero 1,0=nonzero"
}

test "a mistake is reported with its line" {
  expect summary("") == "0: There are no entries in it."
  expect summary(general) == "0: The file ends at its header."
  expect summary("{general}2 2").starts_with("2: Expected the size here")
  expect summary("{general}2 2 1\n1 1")
    == "3: Expected a row, a column and a value, but found 2 items."
  expect summary("{general}2 2 1\n1 1 é") == "3: “é” isn't a number that fits in a double."
  expect summary("{general}2 2 1\n1 3 1") == "3: (1, 3) is outside the 2 × 2 matrix."
  expect summary("{general}2 2 2\n2 2 1\n0 1 1").ends_with("since line 4 has an index of 0.")
  expect summary("1 1 1\n-1 2 1").starts_with("2: “-1” isn't a row or column number")
  expect summary("1.5 1 1").starts_with("1: “1.5” isn't a row or column number")
  expect summary("1;2;3,5").starts_with("1: Expected a row, a column and a value")
}

test "a size is limited before anything is made that large" {
  limit = "2: A matrix here can have from 1 to 1,000,000 rows and columns."
  expect summary("{general}1000000 1000000 0") == "1000000x1000000 from 1: "
  expect summary("{general}{each("1000001 1", "1 9000000000000", "0 0", "-2 2")} 0") == limit
}

test "the number of entries is limited" {
  text = "{general}2 2 2\n1 1 1\n2 2 1\n"
  expect read_listing(text, entry_limit: 2).entries.size == 2
  expect read_listing(text, entry_limit: 1) fails errors.ReadError { line: none, .. }
}

type Word = Int where -1 <= it <= 4

test "whatever is read lies inside its matrix" (has_header: Bool, lines: List<(Word, Word, Word)>) {
  body = lines.map(((a, b, c)) => "{a} {b} {c}").join("\n")
  listing = read_listing(if has_header { general + body } else { body }) catch _ { return }
  expect listing.entries.size >= lines.size - 1
  for entry in listing.entries {
    expect entry.row < listing.row_count and entry.column < listing.column_count
  }
}

test "no text makes the reader panic" (text: Text) {
  _ = summary(text)
  _ = summary(general + text)
}

type Punctuation = spaces | tabs | commas | semicolons | brackets | floats
type Filler = nothing | blank | percent | hash
type Place = Int where 0 <= it <= 11
data Written { row: Place, column: Place, eighths: i16, punctuation: Punctuation, above: Filler }

fn Written.line(self, first_index: Int, has_value: Bool) -> Text {
  (row, column) = (@row + first_index, @column + first_index)
  (place, gap) = match @punctuation {
    :spaces => ("  {row}   {column}", " ")
    :tabs => ("{row}\t{column}", "\t")
    :commas => ("{row},{column}", ",")
    :semicolons => ("{row}; {column}", "; ")
    :brackets => ("({row}, {column})", "\t")
    :floats => ("{row}.0e+00 {column}.00", " ")
  }

  if has_value { "{place}{gap}{F64(@eighths) / 8.0}" } else { place }
}

test "a bare list gives an entry for each of its lines, however it's written" (
  written: List<Written>,
  has_values: Bool,
  has_titles: Bool,
  has_size: Bool,
  is_from_zero: Bool,
  is_from_windows: Bool,
  starts_with_count: Bool,
) {
  // The entry in the corner shows where the list counts from.
  var all =
    written + [Written { row: 0, column: 0, eighths: 1, punctuation: :spaces, above: :nothing }]
  if starts_with_count { all[0].eighths = i16(8 * written.size) }
  first_index = 1 - Int(is_from_zero)
  var lines = List<Text>(), expected = List<Entry>()
  if has_titles {
    lines.push(if has_values { "row, column, value" } else { "row, column" })
  }

  if has_size { lines.push("12 13 {all.size}") }
  for item in all {
    if item.above != :nothing { lines.push(["", " ", "% 1 1 1", "# 1 1 1"][Int(item.above)]) }
    lines.push(item.line(first_index, has_values))
    value: Value = if has_values { Value.of(F64(item.eighths) / 8.0) } else { :present }
    expected.push(Entry { row: item.row, column: item.column, value, line: lines.size })
  }

  listing =
    read_listing(if is_from_windows { "\u{feff}" + lines.join("\r\n") } else { lines.join("\n") })
  side = 1 + (all.map(item => Int(max(item.row, item.column))).max() else 0)
  var size = if has_size { (12, 13) } else { (side, side) }

  // A first entry of three whole numbers may happen to describe the rest, and is then their size.
  (height, width) = (all[0].row + first_index, all[0].column + first_index)
  is_like_size = has_values and all[0].punctuation != :floats and all[0].eighths == 8 * written.size
  fits = all.size > 1 and all[1..].all(item => item.row < height and item.column < width)
  if not has_size and is_like_size and fits {
    expect listing.notes == [:size_from_line(expected[0].line)]
    expected.remove(0)
    size = (height, width)
  }

  expect listing.entries == expected and listing.first_index == first_index
  expect (Int(listing.row_count), Int(listing.column_count)) == size
}
