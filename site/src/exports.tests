import random
import ./rules/analysis { analyze }
import ./rules/drafts { Draft, DraftLine, Listed, are_alike }
import ./rules/helpers { Sketch, file_of, has_nonzero, market, paired, read_ranges, slow_rank }
import ./rules/symmetry { Symmetry }
import ./rules/value { read_number }
import ./samples { Sample }

test "a reordered file has the same entries, at the places that the ordering gives" {
  var texts = Sample.all.map(sample => sample.source())
  texts.push(market("complex hermitian/2 2 2/1 1 3 0/2 1 4 5"))
  texts.push("1 2\n2 1")
  for text in texts {
    found = analyze(text)
    back = analyze(reordered_file(found))
    (rows, columns) = (found.ordering.rows.original_at, found.ordering.columns.original_at)
    before = found.matrix.cells.map(cell => (cell.row, cell.column, cell.value.written()))
    after =
      back.matrix.cells.map(cell => (rows[cell.row], columns[cell.column], cell.value.written()))
    expect after.sorted() == before.sorted() and back.notes.is_empty()
  }
}

test "a report counts the findings that it leaves out" {
  text = report(analyze(List.filled_by(7, i => "{i + 1} 1 0\n").join("")))
  expect text.contains("**Explicit zero: 7**") and text.ends_with("- and 2 more")
}

test "a report says when the size was a guess" {
  // As the 2 × 3 matrix that it may well be, this has full rank.
  text = report(analyze("1 1 1\n1 2 1\n2 2 1\n2 3 1"))
  expect text.starts_with("**Structurally singular.**") and text.contains("No size is given")
  expect report(analyze("2 2 2\n1 1 4\n1 2 3")).contains("Line 1 is read as the size")
}

type Skipped = Int where 0 <= it <= 2

test "a report has everything that the page says about how the file was read" (
  draft: Draft,
  skipped: Skipped,
  chosen: Symmetry?,
) {
  // Without its header and then its size, the file is a bare list.
  found = analyze(draft.text().lines()[skipped..].join("\n"), chosen) catch _ { return }
  lines = report(found).lines().map(line => Text(line))
  for notice in notices(found) { expect lines.has("- {notice.text}") }
}

// What follows `start`, on each line that begins with it.
fn after(start: Str, text: Str) -> List<Text> {
  text.lines().filter_map(line => line.strip_prefix(start).map(rest => Text(rest)))
}

test "the rows in a report can be checked against the file" (sketch: Sketch, is_from_zero: Bool) {
  (matrix, first_index) = (sketch.matrix(), 1 - Int(is_from_zero))
  text = report(analyze(file_of(matrix, first_index)))
  rank = slow_rank(matrix)
  expect after("- Structural rank ", text)[0].starts_with("{rank}, ")

  is_singular = rank < min(matrix.row_count, matrix.column_count)
  expect text.starts_with("**Structurally singular.**") == is_singular
  expect after("- The rows: ", text).size == Int(is_singular)
  if not is_singular { return }

  rows = read_ranges(after("- The rows: ", text)[0]).map(row => row - first_index)
  columns = read_ranges(after("- Their columns: ", text)[0]).map(column => column - first_index)
  touched = List
    .filled_by(matrix.column_count, column => column)
    .filter(column => rows.any(row => has_nonzero(matrix, row, column)))
  expect columns == touched and columns.size < Set.of(rows).size
  expect rows.all(row => 0 <= row < matrix.row_count)
  expect text.contains(".** {rows.size} row")
  expect text.contains(
    if columns.is_empty() { " no columns" } else { " only {columns.size} column" }
  )
}

test "a report has the first ten causes, and counts the rest" {
  text = report(analyze(paired(20_000)))
  listed = after("- Cause ", text)
  expect text.contains("**Causes: 10,001**") and listed.size == 10
  expect listed[0]
    == "1 is short by 10,000: columns 2, 4, 6, 8, 10, 12, 14, 16, 18, 20, 22, 24, … "
      + "touch no rows (10,000 columns, 0 rows)."
  expect listed[9] == "10 is short by 1: rows 17, 18 touch column 17 (2 rows, 1 column)."
  expect text.ends_with("\n- 9,991 more causes were left out.")
  expect report(analyze(paired(20))).ends_with("\n- 1 more cause was left out.")
  expect not report(analyze(paired(18))).contains("left out")
}

test "a report counts a cause's zeros, and gives the first five by row and then column" {
  text = report(analyze(market("real symmetric/3 3 5/3 3 0/3 1 0/2 1 0/1 1 4/3 2 0")))
  expect after("- Cause ", text) == [
    "1 is short by 2: rows 2, 3 touch no columns (2 rows, 0 columns). It has 5 stored zeros: "
      + "(2, 1) on line 5, (2, 3) mirrored from line 7, (3, 1) on line 4, (3, 2) on line 7, "
      + "(3, 3) on line 3.",
    "2 is short by 2: columns 2, 3 touch no rows (2 columns, 0 rows). It has 5 stored zeros: "
      + "(1, 2) mirrored from line 5, (1, 3) mirrored from line 4, (2, 3) mirrored from line 7, "
      + "(3, 2) on line 7, (3, 3) on line 3.",
  ]

  more = after("- Cause ", report(analyze(List.filled_by(6, i => "{i} 0 0\n").join(""))))[0]
  expect more.contains("rows 0–5 touch no columns") and more.contains("6 stored zeros: (0, 0) on")
  expect more.ends_with("(4, 0) on line 5, …")
}

test "the report of a matrix with no causes says nothing of them, even if it stores a zero" {
  expect report(analyze(market("real general/3 2 4/1 1 1/2 1 1/3 2 1/3 1 0"))).lines()[1..] == [
    "",
    "- 3 × 2 · real · 4 entries listed, read as general, counting from 1",
    "- Structural rank 2, with 2 blocks in 2 independent groups",
    "",
    "**Explicit zero: 1**",
    "- (3, 1): A zero is stored here, and links nothing.",
  ]
}

// An entry of a download, with the row and column that the comments say it came from.
type Restored { row: Int, column: Int, parts: List<F64> }

fn whole_numbers(line: Str) -> List<Int> {
  line.words().list().map(word => word.to_int() else panic("{word} isn't a whole number"))
}

// The last word of a download's header.
fn symmetry_of(download: Str) -> Text { download.lines()[0].words().list()[4] }

// Undoes the short form and the reordering from the text alone, as whoever is sent it would.
fn restored(download: Str, row_count: Int, column_count: Int, first_index: Int) -> List<Restored> {
  rows = after("% Original rows: ", download).flat_map(line => whole_numbers(line))
  columns = after("% Original columns: ", download).flat_map(line => whole_numbers(line))
  expect rows.sorted() == List.filled_by(row_count, i => i + first_index)
  expect columns.sorted() == List.filled_by(column_count, i => i + first_index)

  // Matrix Market allows 1,024 characters on a line.
  expect download.lines().all(line => line.size <= 1_024)
  lines = download.lines().filter(line => not line.starts_with("%"))
  expect whole_numbers(lines[0]) == [row_count, column_count, lines.size - 1]
  symmetry = symmetry_of(download)
  var entries = List<Restored>()
  for line in lines[1..] {
    words = line.words().list()
    places = whole_numbers(words[..2].join(" "))
    (row, column) = (places[0] - 1, places[1] - 1)
    parts = words[2..].map(word => read_number(word) else panic("{word} isn't a number"))
    entries.push(Restored { row: rows[row], column: columns[column], parts })
    if symmetry == "general" or row == column { continue }
    expect row > column
    entries.push(Restored {
      row: rows[column],
      column: columns[row],
      parts: image(parts, symmetry),
    })
  }

  entries
}

fn image(parts: [F64], symmetry: Str) -> List<F64> {
  List.filled_by(parts.size, i => {
    is_negated = symmetry == "skew-symmetric" or (symmetry == "hermitian" and i == 1)
    if is_negated { -parts[i] } else { parts[i] }
  })
}

fn parts_at(draft: Draft, row: Int, column: Int) -> List<F64>? {
  value = try (draft.sum(row, column) else draft.implied(row, column))
  [value.real, value.imaginary][..draft.field.value_count].list()
}

// Whether the dense matrix has the draft's symmetry once its rows and columns are in these orders.
fn keeps_symmetry(draft: Draft, rows: [Size], columns: [Size]) -> Bool {
  if not draft.is_mirrored() { return false }
  for down, row in rows {
    for along, column in columns {
      if down == along and row == column { continue }
      here = parts_at(draft, row, column) else continue
      across = parts_at(draft, rows[along], columns[down]) else return false
      for i, part in image(across, draft.symmetry.word) {
        if not are_alike(part, here[i]) { return false }
      }

      is_zero = not here.is_empty() and here.all(part => part == 0.0)
      if down == along and draft.symmetry == :skew and not is_zero { return false }
    }
  }

  true
}

test "a download of any kind of file gives back each of its values, once" (draft: Draft) {
  check_download(draft)
}

// A long file is nearly sure to have a false pair, which would hide what the order does.
test "so does that of a short file, or of one with no false pair" (
  drawn: Draft,
  kept: Kept,
  has_full_diagonal: Bool,
) {
  var lines = drawn.lines.first_items(kept).list()
  if has_full_diagonal {
    lines.retain(line => line.row > line.column)
    for i in 0..=3 {
      lines.push(DraftLine { row: i, column: i, real: :one, imaginary: :zero })
    }
  }

  draft = Draft { ..drawn, form: :square, lines }
  check_download(draft)
  if has_full_diagonal {
    expect symmetry_of(reordered_file(analyze(draft.text()))) == draft.symmetry.word
  }
}

fn check_download(draft: Draft) {
  found = analyze(draft.text())
  download = reordered_file(found)
  field = if draft.field == :integer { "real" } else { draft.field.name }
  (rows, columns) = (found.ordering.rows.original_at, found.ordering.columns.original_at)
  symmetry = if keeps_symmetry(draft, rows, columns) { draft.symmetry.word } else { "general" }
  expect download.starts_with("%%MatrixMarket matrix coordinate {field} {symmetry}\n")
  expect download.contains("expanded") == (symmetry == "general")
  expect download.contains("written as general") == (symmetry != draft.symmetry.word)

  first_index = draft.first_index()
  entries = restored(download, draft.row_count(), draft.column_count(), first_index)
  for row in 0..draft.row_count() {
    for column in 0..draft.column_count() {
      here = entries.filter(it => it.row == row + first_index and it.column == column + first_index)
      expected = draft.sum(row, column) else draft.implied(row, column) else {
        expect here.is_empty()
        continue
      }

      expect here.size == 1 and here[0].parts.size == draft.field.value_count
      for i, part in here[0].parts {
        expect are_alike(part, [expected.real, expected.imaginary][i])
      }
    }
  }
}

fn comments_of(file: Str) -> List<Text> { after("% ", reordered_file(analyze(market(file)))) }

// The download without its comments, and with its entries in order. Both are in `market`'s
// notation.
fn brief(file: Str, chosen: Symmetry? = none) -> Text {
  download = reordered_file(analyze(market(file), chosen))
  lines = download.lines().filter(line => not line.starts_with("%"))
  header = after("%%MatrixMarket matrix coordinate ", download)[0]
  "{header}/{lines[0]}/{lines[1..].sorted().join("/")}"
}

const chain = "real symmetric/3 3 5/1 1 4/2 1 -1/2 2 4/3 2 -1/3 3 4"

test "a symmetric matrix downloads in its short form, in block order" {
  expect brief(chain) == chain
  pattern = "pattern symmetric/2 2 3/1 1/2 1/2 2"
  expect brief(pattern) == pattern

  woven = "real symmetric/4 4 6/1 1 4/2 2 5/3 1 1/3 3 6/4 2 2/4 4 7"
  expect brief(woven) == "real symmetric/4 4 6/1 1 4/2 1 1/2 2 6/3 3 5/4 3 2/4 4 7"
  expect comments_of(woven) == [
    "In block order, with duplicates added up.",
    "Original rows: 1 3 2 4",
    "Original columns: 1 3 2 4",
  ]
}

test "the short form is the lower triangle, with its zeros, and with duplicates added up" {
  expect brief("complex hermitian/2 2 3/1 1 2 0/1 2 1 3/2 2 5 0")
    == "complex hermitian/2 2 3/1 1 2 0/2 1 1 -3/2 2 5 0"
  expect brief("integer symmetric/3 3 6/1 1 4/2 1 1/2 1 2/2 2 5/3 2 0/3 3 6")
    == "real symmetric/3 3 5/1 1 4/2 1 3/2 2 5/3 2 0/3 3 6"
}

test "a download's symmetry is the one that the matrix is read with" {
  whole = "real general/2 2 4/1 1 4/1 2 1/2 1 1/2 2 5"
  expect brief(whole) == whole
  expect comments_of(whole)[0]
    == "In block order, with duplicates added up and any symmetry expanded."
  expect brief(whole, :symmetric) == "real symmetric/2 2 3/1 1 4/2 1 1/2 2 5"
  expect brief(chain, :general) == chain.replace("symmetric", "general")
  expect brief(chain, :skew) == chain.replace("symmetric", "skew-symmetric")
}

test "a download is general if a stored pair is false, or the matrix isn't square" {
  entries = each(
    "2 2 4/1 1 4/1 2 7/2 1 1/2 2 5",
    "2 2 4/1 1 4/1 2 0/2 1 1/2 2 5",
    "3 2 3/1 1 4/2 1 1/2 2 5",
  )

  expect brief("real symmetric/{entries}") == "real general/{entries}"
}

test "a download is general if block order takes the symmetry away, and says so" {
  saddle = "real symmetric/2 2 2/1 1 4/2 1 1"
  expect brief(saddle) == "real general/2 2 3/1 1 1/2 1 4/2 2 1"
  expect comments_of(saddle)[1]
    == "It's written as general, since it isn't symmetric in this order."

  // Nothing is above the diagonal in these, but what's been moved onto it would belie the header.
  expect brief("real skew-symmetric/2 2 1/2 1 5") == "real general/2 2 2/1 1 -5/2 2 5"
  expect brief("pattern skew-symmetric/2 2 1/2 1") == "pattern general/2 2 2/1 1/2 2"
  expect brief("complex hermitian/2 2 1/2 1 1 3") == "complex general/2 2 2/1 1 1 -3/2 2 1 3"

  // Its rows and columns are in different orders too, but it's still symmetric.
  expect brief("real symmetric/2 2 1/2 1 5") == "real symmetric/2 2 2/1 1 5/2 2 5"
}

test "a download's comments undo its order where they take several lines, and from 0" {
  (height, width) = each((12, 13), (25, 24), (400, 400))
  first_index = each(0, 1)

  // Each entry has a value of its own, so none can stand in for another.
  var dice = random.new(5), places = Set.of([(first_index, first_index)])
  for _ in 0..2 * height {
    places.add((dice.below(height) + first_index, dice.below(width) + first_index))
  }

  entries = List.filled_by(places.size, i => {
    (row, column) = places.keys()[i]
    Restored { row, column, parts: [F64(i) + 0.5] }
  })

  lines = entries.map(entry => "{entry.row} {entry.column} {entry.parts[0]}")
  download = reordered_file(analyze("{height} {width} {lines.size}\n{lines.join("\n")}"))
  expect after("% Original columns: ", download).size > 1
  expect restored(download, height, width, first_index).sorted_by(entry => entry.parts[0])
    == entries
}

// A long file is nearly sure to have a false pair, whose warning would hide the lack of another.
type Kept = Int where 0 <= it <= 6

test "a file with nonzeros in both triangles is never mirrored in silence" (
  drawn: Draft,
  kept: Kept,
  is_chosen: Bool,
) {
  draft = Draft { ..drawn, lines: drawn.lines.first_items(kept).list() }
  var has_lower = false, has_upper = false, mirrored = List<Listed>()
  for row in 0..draft.row_count() {
    for column in 0..draft.column_count() {
      if draft.sum(row, column) is some(stored) {
        if row > column and not stored.is_zero() { has_lower = true }
        if row < column and not stored.is_zero() { has_upper = true }
      } else if draft.implied(row, column) is some(image) {
        mirrored.push(image)
      }
    }
  }

  found = if is_chosen {
    analyze(Draft { ..draft, symmetry: :general }.text(), draft.symmetry)
  } else {
    analyze(draft.text())
  }

  warnings = notices(found).filter(it => it.is_warning).map(it => it.text)
  is_in_doubt = has_lower and has_upper and mirrored.any(image => not image.is_zero())
  is_called_false = warnings.any(text => text.contains(" is false"))
  expect warnings.count(text => text.contains(" may be false"))
    == Int(is_in_doubt and not is_called_false)
  if is_in_doubt {
    count = "The verdict includes {mirrored.size} mirrored entr"
    expect warnings.count(text => text.contains(count)) == 1 and report(found).contains(count)
  }
}
