import random
import ../cells { Entry }
import ../helpers { market, slashed }
import ../symmetry { Symmetry }
import ../value { Value }
import ./errors
import ./header { Field, declared_symmetry }

const general = market("real general/")
const sparse = "# type: sparse matrix"

fn summary(text: Str) -> Text {
  listing = read_listing(text) catch e { return "{e.line else 0}: {e.message}" }
  entries = listing.entries.map(entry => "{entry.row},{entry.column}={entry.value.written()}")
  "{listing.row_count}x{listing.column_count} from {listing.first_index}: {entries.join(" ")}"
}

test "a Matrix Market file keeps its size, its symmetry and each entry's line" {
  text = "%%MatrixMarket MATRIX coordinate Complex Hermitian\r\n% note\r\n\r\n3 4 1\r\n 2\t1 5 -6"
  expect summary(text) == "3x4 from 1: 1,0=5-6i"
  listing = read_listing(text)
  expect listing.symmetry == :hermitian and listing.entries[0].line == 5
  expect listing.notes.is_empty()
}

expect summary("%MatrixMarket matrix coordinate pattern general\n2 2 1\n2 1")
  == "2x2 from 1: 1,0=nonzero"

expect summary("{general}2 3 0") == "2x3 from 1: "

test "a count that's wrong, or an index of 0, is noted" {
  expect read_listing("{general}2 2 3\n1 1 1").notes == [:wrong_count(3)]
  expect read_listing("{general}2 2 1\n1 0 1").notes == [:header_counts_from_zero]
}

test "a bare list is square, in whichever way it's punctuated" {
  expect summary("1 1 2\n3 2 4") == "3x3 from 1: 0,0=2 2,1=4"
  expect summary("row,col,value\n1,1,2\n2,3,4") == "3x3 from 1: 0,0=2 1,2=4"
  expect summary("  (0, 1)\t2.0\n  (2, 2)\t4.0") == "3x3 from 0: 0,1=2 2,2=4"
  expect summary("# saved by NumPy\n1.0e+00 2.0e+00 5.0e-01") == "2x2 from 1: 0,1=0.5"
  expect summary("1 2\n2 1") == "2x2 from 1: 0,1=nonzero 1,0=nonzero"
}

test "a bare list's first line is its size only if it fits the rest" {
  expect summary("2 5 2\n1 1 7\n2 4 8") == "2x5 from 1: 0,0=7 1,3=8"
  expect read_listing("2 5 2\n1 1 7\n2 4 8").notes == [:size_from_line(1)]
  expect summary("2 5 3\n1 1 7\n2 4 8") == "5x5 from 1: 1,4=3 0,0=7 1,3=8"
  expect summary("2 5 2.0\n1 1 7\n2 4 8") == "5x5 from 1: 1,4=2 0,0=7 1,3=8"
  expect summary("1 1 1\n2 2 1") == "2x2 from 1: 0,0=1 1,1=1"
  expect summary("1 1 2\n1 1 0\n1 1 5") == "1x1 from 1: 0,0=0 0,0=5"
  expect summary("1 1 0") == "1x1 from 1: 0,0=0"
}

test "a mistake is reported with its line" {
  expect summary("") == "0: There are no entries in it."
  expect summary(general) == "0: The file ends at its header."
  expect summary("{general}2 2").starts_with("2: Expected the size here")
  expect summary("{general}2 2 1\n1 1")
    == "3: Expected a row, a column and a value, but found 2 items."
  expect summary("{general}2 2 1\n1 1 é") == "3: “é” isn't a number that fits in a double."
  expect summary("{general}2 2 1\n1 3 1") == "3: (1, 3) is outside the 2 × 2 matrix."
  expect summary("{general}2 2 2\n2 2 1\n0 1 1").ends_with("since line 4 has an index of 0.")
  expect summary("1 1 1\n-1 2 1").starts_with("2: “-1” isn't a row or column number")
  expect summary("1.5 1 1").starts_with("1: “1.5” isn't a row or column number")
  expect summary("1;2;3,5").starts_with("1: Expected a row, a column and a value")
}

test "a header that can't be used is refused" {
  expect summary("%%MatrixMarket matrix array real general").contains("this is “array”")
  expect summary(market("bool general")).contains("“bool” should be")
  expect summary(market("real upper")).contains("“upper” should be")
  expect summary("%%MatrixMarket matrix").starts_with("1: A header should look like")
}

test "a header that comes late isn't skipped as a comment" {
  symmetric = market("real symmetric/2 2 1/2 1 5/")
  expect summary("Here it is:\n{symmetric}")
    == "2: Only comments can come before a header, and line 1 isn't one."
  expect summary(symmetric + symmetric)
    == "4: Only comments can come before a header, and line 2 isn't one."
  expect summary("% Here it is:\n{symmetric}% The end") == "2x2 from 1: 1,0=5"
}

test "a header with something in front of it isn't skipped, as a comment or as titles" {
  start = each("Here it is: %%", "%% ", "%%%%", "# %%", "\u{a0}%%", "")
  expect summary("{start}MatrixMarket matrix coordinate real symmetric\n2 2 1\n2 1 5")
    == "1: This looks like a header, but a header's line begins with “%%MatrixMarket”."
}

test "a second header that contradicts the first isn't skipped" {
  expect summary(general + market("real symmetric/2 2 1/2 1 5"))
    == "2: This header contradicts the one above it."
}

test "a size is limited before anything is made that large" {
  limit = "2: A matrix here can have from 1 to 1,000,000 rows and columns."
  expect summary("{general}1000000 1000000 0") == "1000000x1000000 from 1: "
  expect summary("{general}{each("1000001 1", "1 9000000000000", "0 0", "-2 2")} 0") == limit
}

test "the number of entries is limited" {
  text = "{general}2 2 2\n1 1 1\n2 2 1\n"
  expect read_listing(text, entry_limit: 2).entries.size == 2
  expect read_listing(text, entry_limit: 1) fails errors.ReadError { line: none, .. }
}

type Word = Int where -1 <= it <= 4

test "whatever is read lies inside its matrix" (has_header: Bool, lines: List<(Word, Word, Word)>) {
  body = lines.map(((a, b, c)) => "{a} {b} {c}").join("\n")
  listing = read_listing(if has_header { general + body } else { body }) catch _ { return }
  expect listing.entries.size >= lines.size - 1
  for entry in listing.entries {
    expect entry.row < listing.row_count and entry.column < listing.column_count
  }
}

test "no text makes the reader panic" (text: Text) {
  _ = summary(text)
  _ = summary(general + text)
}

type Punctuation = spaces | tabs | commas | semicolons | brackets | floats
type Filler = nothing | blank | percent | hash
type Place = Int where 0 <= it <= 11
data Written { row: Place, column: Place, eighths: i16, punctuation: Punctuation, above: Filler }

fn Written.line(self, first_index: Int, has_value: Bool) -> Text {
  (row, column) = (@row + first_index, @column + first_index)
  (place, gap) = match @punctuation {
    :spaces => ("  {row}   {column}", " ")
    :tabs => ("{row}\t{column}", "\t")
    :commas => ("{row},{column}", ",")
    :semicolons => ("{row}; {column}", "; ")
    :brackets => ("({row}, {column})", "\t")
    :floats => ("{row}.0e+00 {column}.00", " ")
  }

  if has_value { "{place}{gap}{F64(@eighths) / 8.0}" } else { place }
}

test "a bare list gives an entry for each of its lines, however it's written" (
  written: List<Written>,
  has_values: Bool,
  has_titles: Bool,
  has_size: Bool,
  is_from_zero: Bool,
  is_from_windows: Bool,
  starts_with_count: Bool,
) {
  // The entry in the corner shows where the list counts from.
  var all =
    written + [Written { row: 0, column: 0, eighths: 1, punctuation: :spaces, above: :nothing }]
  if starts_with_count { all[0].eighths = i16(8 * written.size) }
  first_index = 1 - Int(is_from_zero)
  var lines = List<Text>(), expected = List<Entry>()
  if has_titles {
    lines.push(if has_values { "row, column, value" } else { "row, column" })
  }

  if has_size { lines.push("12 13 {all.size}") }
  for item in all {
    if item.above != :nothing { lines.push(["", " ", "% 1 1 1", "# 1 1 1"][Int(item.above)]) }
    lines.push(item.line(first_index, has_values))
    value: Value = if has_values { Value.of(F64(item.eighths) / 8.0) } else { :present }
    expected.push(Entry { row: item.row, column: item.column, value, line: lines.size })
  }

  listing =
    read_listing(if is_from_windows { "\u{feff}" + lines.join("\r\n") } else { lines.join("\n") })
  side = 1 + (all.map(item => Int(max(item.row, item.column))).max() else 0)
  var size = if has_size { (12, 13) } else { (side, side) }

  // A first entry of three whole numbers may happen to describe the rest, and is then their size.
  (height, width) = (all[0].row + first_index, all[0].column + first_index)
  is_like_size = has_values and all[0].punctuation != :floats and all[0].eighths == 8 * written.size
  fits = all.size > 1 and all[1..].all(item => item.row < height and item.column < width)
  if not has_size and is_like_size and fits {
    expect listing.notes == [:size_from_line(expected[0].line)]
    expected.remove(0)
    size = (height, width)
  }

  expect listing.entries == expected and listing.first_index == first_index
  expect (Int(listing.row_count), Int(listing.column_count)) == size
}

type Clutter = percent | hash | space | no_break_space | byte_order_mark | quote | prose

fn clutter_text(pieces: [Clutter]) -> Text {
  pieces
    .map(piece => match piece {
      :percent => "%"
      :hash => "#"
      :space => " "
      :no_break_space => "\u{a0}"
      :byte_order_mark => "\u{feff}"
      :quote => "\""
      :prose => "It's in coordinate form:"
    })
    .join("")
}

// A few pieces, since a file with many is sure to be refused.
type Litter = List<Clutter> where it.size <= 3

test "a file whose header has a symmetry is read with it, or else refused" (
  before: Litter,
  after: Litter,
  field: Field,
  symmetry: Symmetry,
  has_percents: Bool,
  follows_general: Bool,
) {
  if symmetry == :general { return }
  start = if has_percents { "%%" } else { "" }
  header = "{start}MatrixMarket matrix coordinate {field.name} {symmetry.word}"
  body = "2 2 1\n2 1{" 5".repeat(field.value_count)}"
  above = if follows_general { general } else { clutter_text(before) }
  text = "{above}{header}{clutter_text(after)}\n{body}"
  listing = read_listing(text) catch _ {
    expect not (has_percents and above.is_empty() and after.is_empty())
    return
  }

  expect listing.symmetry == symmetry and declared_symmetry(text) == symmetry
}

test declared_symmetry {
  "% Expanded from coordinate real symmetric\n{general}2 2 0" => :general
  market("real hermitian/no size") => :hermitian
  market("real symetric/2 2 0")    => none
  "2 1 5"                          => :general
}

test "a comment may still speak of a header or a symmetry" {
  comment = each(
    "% Expanded from MatrixMarket matrix coordinate real symmetric",
    "%MatrixMarket file, written by hand",
    general.trim(),
  )

  expect summary("{general}{comment}\n2 2 1\n2 1 5") == "2x2 from 1: 1,0=5"
  expect summary("# A symmetric matrix in coordinate form\n2 1 5") == "2x2 from 1: 1,0=5"
  expect summary("# {general}2 2 1\n2 1 5") == "2x2 from 1: 1,0=5"
}

test "Octave's comments give the size, and no line of numbers does" {
  expect summary(slashed("{sparse}/# nnz: 2/# rows: 3/# columns: 3/1 1 4/2 2 5"))
    == "3x3 from 1: 0,0=4 1,1=5"
  expect summary(slashed("{sparse}/# rows: 3/# columns: 2/1 1 4/3 1 1/2 2 5"))
    == "3x2 from 1: 0,0=4 2,0=1 1,1=5"
  expect summary(slashed("{sparse}/# rows: 2/# columns: 2/2 2 1/1 1 4"))
    == "2x2 from 1: 1,1=1 0,0=4"
  expect summary(slashed("{sparse}/# nnz: 0/# rows: 2/# columns: 3")) == "2x3 from 1: "
}

test "an Octave file is refused at an entry outside its size, or at a second variable" {
  expect summary(slashed("{sparse}/# rows: 2/# columns: 2/3 1 4"))
    == "4: (3, 1) is outside the 2 × 2 matrix."
  several = "This is a second variable, and the page takes one matrix at a time."
  expect summary(
    slashed("{sparse}/# rows: 2/# columns: 2/1 1 4/{sparse}/# rows: 2/# columns: 2/2 2 4")
  ) == "5: {several}"
  expect summary(slashed("{sparse}/# rows: 2/# columns: 2/1 1 4/# type: scalar/7"))
    == "5: {several}"
  expect summary(
    slashed("# type: matrix/# rows: 0/# columns: 0/{sparse}/# rows: 1/# columns: 1/1 1 4")
  ) == "4: {several}"
}

const triangles = "# name: T/# type: matrix/# rows: 2/# columns: 3/1 2 3/2 4 3"
const stiffness = "# name: A/{sparse}/# nnz: 4/# rows: 4/# columns: 4/2 1 5/2 2 5/3 3 5/4 4 5"

test "a second variable is refused, whatever the first one's type" {
  (text, line) = each(
    ("{triangles}/{stiffness}", 8),
    ("{triangles}/{triangles}", 8),
    ("# type: range/# base, limit, increment/1 4 1/{stiffness}", 5),
    ("{stiffness}/{triangles}", 11),
    ("{sparse}/# rows: three/1 1 4/{sparse}/2 2 5", 4),
    ("# type: matrix/# rows: 3/# columns: 3/1 1 4/{sparse}/# rows: 3/# columns: 3/2 2 5", 5),
  )

  expect summary(slashed(text))
    == "{line}: This is a second variable, and the page takes one matrix at a time."
}

test "two variables are refused as such, even if together they have too many entries" {
  text = slashed("{triangles}/{stiffness}")
  expect read_listing(text, entry_limit: 4) fails errors.ReadError { line: some(8), .. }
}

test "an Octave file whose size can't be used is refused at that comment" {
  limit = "A matrix here can have from 1 to 1,000,000 rows and columns."
  side = each("0", "-1", "1000001")
  expect summary(slashed("{sparse}/# rows: {side}/# columns: 2/1 1 4")) == "2: {limit}"
  expect summary(slashed("{sparse}/# rows: 2/# columns: {side}/1 1 4")) == "3: {limit}"
  expect summary(slashed("{sparse}/# rows: two/# columns: 2/1 1 4"))
    == "2: “two” isn't a whole number."
  expect summary(slashed("{sparse}/# nnz: 1.5/# rows: 2/# columns: 2"))
    == "2: “1.5” isn't a whole number."
  expect summary(slashed("{sparse}/# rows: 2/# columns: 2/# rows: 3/1 1 4"))
    == "4: This contradicts line 2."
}

test "anywhere else, Octave's comments are only comments" {
  text = each(
    "# type: matrix/# nnz: 2/# rows: 3/# columns: 3/1 1 4/2 2 5",
    "# rows: 3/# columns: 3/1 1 4/2 2 5",
    "{sparse}/# rows: three/1 1 4/2 2 5",
    "{sparse}/# rows: 3/1 1 4/# columns: 3/2 2 5",
    "# type: matrix/# rows: 2/# columns: 3/1 1 4/2 2 5",
    "1 1 4/{sparse}/# rows: 3/# columns: 3/2 2 5",
    "{general}# type: a/# type: b/2 2 2/1 1 4/2 2 5",
    "{sparse}/# rows: 3/# columns: 3/{general}2 2 2/1 1 4/{sparse}/2 2 5",
  )

  expect summary(slashed(text)) == "2x2 from 1: 0,0=4 1,1=5"
}

// These are few and whole, so that an entry often looks like a size line.
type Small = Int where 1 <= it <= 4
type Triples = List<(Small, Small, Small)> where it.size <= 5
type Statement = under_header | in_comments

test "a file that states its size is read with it, or refused at the first entry outside it" (
  statement: Statement,
  height: Small,
  width: Small,
  count: Place?,
  triples: Triples,
  has_values: Bool,
  seed: u32,
) {
  var lines: List<Text> = match statement {
    :under_header => [
      market("{if has_values { "real" } else { "pattern" }} general"),
      "{height} {width} {count else triples.size}",
    ]
    :in_comments => {
      var top: List<Text> = ["# name: A", "", "a b c", "# type: sparse bool matrix"]
      top.append(["# rows: {height}", " #  columns:{width} "])
      if count is some(nnz) { top.push("# nnz: {nnz}") }
      var dice = random.new(seed)
      dice.shuffle(edit top)
      top
    }
  }

  var expected = List<Entry>()
  for (row, column, number) in triples {
    lines.push(if has_values { "{row} {column} {number}" } else { "{row} {column}" })
    value: Value = if has_values { Value.of(F64(number)) } else { :present }
    expected.push(Entry { row: row - 1, column: column - 1, value, line: lines.size })
    lines.push("# rows: 9")
  }

  outside = expected.first_where(entry => entry.row >= height or entry.column >= width)
  listing = read_listing(lines.join("\n")) catch error {
    expect outside is some(entry) and error.line == entry.line
    return
  }

  expect (Int(listing.row_count), Int(listing.column_count)) == (Int(height), Int(width))
  expect listing.entries == expected
  expect listing.notes.any(note => note is :wrong_count(_))
    == (count is some(nnz) and nnz != triples.size)
}

table Saved      | comments: Str {
  sparse_sized   | "{sparse}/# rows: 4/# columns: 4"
  sparse_unsized | sparse
  global_sparse  | "# type: global sparse matrix/# rows: 4/# columns: 4"
  dense          | "# type: matrix/# rows: 2/# columns: 3"
  range          | " #type :range/# base, limit, increment"
  untyped        | "# type:"
}

data Variable { saved: Saved, has_name: Bool, triples: Triples }
type Variables = List<Variable> where 1 <= it.size <= 3

test "a file is refused at its second variable, and one alone is read" (
  variables: Variables,
  has_titles: Bool,
) {
  var lines = List<Text>(), type_lines = List<Int>()
  if has_titles { lines.push("row,col,value") }
  for variable in variables {
    if variable.has_name { lines.append(["", "# name: type"]) }
    type_lines.push(lines.size + 1)
    for comment in slashed(variable.saved.comments).lines() { lines.push(comment) }
    for (row, column, number) in variable.triples { lines.push("{row} {column} {number}") }
  }

  said = summary(lines.join("\n"))
  if type_lines.get(1) is some(second) {
    expect said.starts_with("{second}: This is a second variable")
  } else if not variables[0].triples.is_empty() {
    expect said.contains(" from 1: ")
  }
}

test "titles give the order of a row, a column and a value" {
  expect summary(slashed(`"Value","Row","Col"/4,1,1/3,2,2`)) == "2x2 from 1: 0,0=4 1,1=3"
  expect summary(slashed("col,row,value/1,1,4/1,2,3")) == "2x2 from 1: 0,0=4 1,0=3"
  expect summary(slashed("j,i/1,1/1,2")) == "2x2 from 1: 0,0=nonzero 1,0=nonzero"
  expect summary(slashed("{sparse}/# rows: 3/# columns: 2/j,i,x/1,3,4")) == "3x2 from 1: 2,0=4"
}

test "titles are punctuated as entries are, and the value's may have several words" {
  titles = each(
    "(J, I)  value",
    "\u{feff}column; row; value;",
    "col,row,stiffness (kN per m)",
    "col\trow\tthe value",
    `"col" "row" "the value"`,
    `col,row,"value, rounded"`,
  )

  expect summary(slashed("{titles}/1,1,4/1,2,3")) == "2x2 from 1: 0,0=4 1,0=3"
}

test "any other titles are skipped" {
  titles = each("a,b,c", "col,b,c", "j,i,row", "j,col,i", "j,i,value,unit", "cols,rows,values", "j")
  expect summary(slashed("{titles}/1,1,4/1,2,3")) == "2x2 from 1: 0,0=4 0,1=3"
}

test "a size line under titles is still rows, columns and entries" {
  expect summary(slashed("value,col,row/3,2,1/0.5,2,3")) == "3x2 from 1: 2,1=0.5"
  expect summary(slashed("j,i/3,2,1/2,3")) == "3x2 from 1: 2,1=nonzero"
  expect read_listing(slashed("col,row,value/3,2,7/2,3,0.5")).notes.has(:entry_like_size(2))
  expect not read_listing(slashed("col,row,value/2,3,7/2,3,0.5")).notes.has(:entry_like_size(2))
}

test "an entry has as many items as there are titles that give the order" {
  expect summary(slashed("value,row,col/4,1,1/2,2"))
    == "3: Expected a value, a row and a column, but found 2 items."
  expect summary(slashed("j,i/1,1,4")) == "2: Expected a column and a row, but found 3 items."
  expect summary(slashed(",row,col/0,1,1")) == "2: Expected a row and a column, but found 3 items."
}

test "an entry with an empty field is refused, at the first such line" {
  empty = "A field is empty. Each needs a number, even if it's 0."
  expect summary(slashed("1,,2/2,,1")) == "1: {empty}"
  expect summary(slashed("1,1,4/2; \t;1/3,3,3/,4,4")) == "2: {empty}"
  expect summary(slashed(" ,1,2")) == "1: {empty}"
  expect summary(slashed("1,1,4,,")) == "1: {empty}"
  expect summary(slashed("1,,1,1/2,,2,1")) == "1: {empty}"
  expect summary(slashed("{general}2 2 1/1,,1,4")) == "3: {empty}"
  expect summary(slashed("{sparse}/# rows: 2/# columns: 2/1,,2")) == "4: {empty}"
}

test "under titles, the first entry with a field missing or to spare is refused" {
  expect summary(slashed("row,col,value/1,1,4/2,2,")).starts_with("3: Expected")
  expect summary(slashed("row,col,value/1,1,/2,2,")).starts_with("2: Expected")
  expect summary(slashed("row,col/1,1,1/2,2,1")).starts_with("2: Expected")

  // A size line has three items, however many titles there are.
  expect summary(slashed("row,col/2,2,2/1,1,7/2,2")).starts_with("3: Expected")
  expect summary(slashed("row,col/2,2,2/1,1,4/2,2,5")).starts_with("3: Expected")
  expect summary(slashed("row,col/2,3,2/1,1/,3")).starts_with("4: A field is empty")
}

test "under titles, a first line is spared as the size only if the rest fit it, counting from 1" {
  extra = "Expected a row and a column, but found 3 items."
  expect summary(slashed("row,col/2,2,2/0,0,1/2,2")) == "3: {extra}"
  expect summary(slashed("row,col/2,2,2/0,0,1/3,3")) == "2: {extra}"
}

test "a comma after a complete entry isn't an empty field, and only entries are checked for one" {
  text =
    each("(1, 1, 4),/(2, 2, 5),", "row,col,value/1,1,4,/2;2;5; ", "a,,b/2,,2,2/1,1,4/#,,/2,2,5")
  expect summary(slashed(text)) == "2x2 from 1: 0,0=4 1,1=5"
}

test "where entries of two and three items are mixed, the first of the rarer sort is refused" {
  (text, line, found) = each(
    ("1 1 4/2 2/3 3 1/4 4 1", 2, 2),
    ("1,1,4/2,2,", 2, 2),
    ("3 3 3/1 1/2 2 5/3 3 1", 2, 2),
    ("{sparse}/# rows: 3/# columns: 3/1 1/2 2 4/3 3 1", 4, 2),
    ("1 1 4/2 2/3 3/4 4/5 5 1", 1, 3),
    ("3 3 3/1 1/2 2/3 3 1", 4, 3),
    ("3 3 3/0 0/1 1/3 3 1", 2, 2),  // Counting from 0, (3, 3) is outside, so line 1 is an entry.
  )

  shape = if found == 2 { "a row, a column and a value" } else { "a row and a column" }
  expect summary(slashed(text)) == "{line}: Expected {shape}, but found {found} items."
}

test "titles that give the order, or a header, outweigh the entries, and a size line isn't one" {
  expect summary(slashed("row,col/1,1/2,2,5/3,3,1")).starts_with("3: Expected a row and a column")
  expect summary(slashed("{general}3 3 3/1 1 4/2 2/3 3")).starts_with("4: Expected a row, a column")
  expect summary(slashed("3 3 3/1 1/2 2/3 3")) == "3x3 from 1: 0,0=nonzero 1,1=nonzero 2,2=nonzero"
}

test "prose and empty fields don't outnumber a sound entry, and an earlier fault still comes first" {
  expect summary(slashed("1 1 4/The end/Many thanks")).starts_with("2: “The” isn't")
  expect summary(slashed("1,1,4/2,,5/3,,1")).starts_with("2: A field is empty")
  expect summary(slashed("1 1 4/2 x 5/3 3/4 4 1")).starts_with("2: “x” isn't")
  expect summary(slashed("1 1 4/2 2 5/3 3/4 x 1")).starts_with("3: Expected")
}

type Above = nothing | other_titles | size | octave
type Sorts = List<Bool> where 1 <= it.size <= 7

test "a list is refused at its first entry of the rarer sort, and is read if it has only one sort" (
  above: Above,
  has_value: Sorts,
  is_from_zero: Bool,
  has_commas: Bool,
) {
  var lines: List<Text> = match above {
    :nothing => []
    :other_titles => ["a,b,c"]
    :size => [" {has_value.size}".repeat(3)]
    :octave => [sparse, "# rows: 9", "# columns: 9"]
  }

  var pairs = List<Int>(), triples = List<Int>()
  for i, is_triple in has_value {
    index = i + 1 - Int(is_from_zero)
    value = if is_triple { "0.5" } else { "" }
    lines.append(["% 1 1", ["{index}", "{index}", value].join(if has_commas { "," } else { " " })])
    if is_triple { triples.push(lines.size) } else { pairs.push(lines.size) }
  }

  rarer = if triples.size < pairs.size { triples } else { pairs }
  text = lines.join("\n")
  match rarer.first() {
    some(line) => expect summary(text).starts_with("{line}: Expected")
    none => expect read_listing(text).entries.size == has_value.size
  }
}

type Top = nothing | other_titles | titles | titles_and_size | octave | header
type Damage = intact | trailing_mark | first_emptied | second_emptied | item_lost | item_added
type Damages = List<Damage> where 1 <= it.size <= 4

test "a file is refused at its first entry with a field at fault, and is otherwise read whole" (
  top: Top,
  damages: Damages,
  has_values: Bool,
  has_semicolons: Bool,
  has_blanks: Bool,
) {
  titles = if has_values { "col,row,value" } else { "col,row" }
  field = if has_values { "real" } else { "pattern" }
  size = " {damages.size}".repeat(3)
  var lines: List<Text> = match top {
    :nothing => []
    :other_titles => ["a,b,c"]
    :titles => [titles]
    :titles_and_size => [titles, size]
    :octave => [sparse, "# rows: 9", "# columns: 9"]
    :header => [market("{field} general"), size]
  }

  // With nothing to say how many items there should be, a miscount is left to the test above.
  is_counted = top is :titles | :titles_and_size | :header
  mark = (if has_semicolons { ";" } else { "," }) + (if has_blanks { " \t" } else { "" })
  var at_fault = List<(Int, Bool)>()
  for i, damage in damages {
    var fields: List<Text> = ["{i + 1}", "{i + 1}"]
    if has_values { fields.push("1") }
    is_emptied = damage is :first_emptied | :second_emptied
    is_miscounted = is_counted and damage is :item_lost | :item_added
    if is_emptied and not has_values { fields.push("1") }
    match damage {
      :trailing_mark => fields.push("")
      :first_emptied => fields[0] = ""
      :second_emptied => fields[1] = ""
      :item_lost if is_counted => fields[fields.size - 1] = ""
      :item_added if is_counted => fields.push("7")
      else => {}
    }

    lines.push(fields.join(mark))
    if is_emptied or is_miscounted { at_fault.push((lines.size, is_emptied)) }
  }

  listing = read_listing(lines.join("\n")) catch error {
    (line, is_emptied) = at_fault.first() else panic("a sound file was refused: {error.message}")
    expect error.line == line and error.message.starts_with("A field is empty") == is_emptied
    return
  }

  expect at_fault.is_empty() and listing.entries.size == damages.size
}
