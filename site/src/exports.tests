import ./rules/analysis { analyze }
import ./rules/helpers { Sketch, file_of, has_nonzero, read_ranges, slow_rank }
import ./samples { Sample }

test "a reordered file has the same entries, at the places that the ordering gives" {
  var texts = Sample.all.map(sample => sample.source())
  texts.push("%%MatrixMarket matrix coordinate complex hermitian\n2 2 2\n1 1 3 0\n2 1 4 5")
  texts.push("1 2\n2 1")
  for text in texts {
    found = analyze(text)
    back = analyze(reordered_file(found))
    (rows, columns) = (found.ordering.rows.original_at, found.ordering.columns.original_at)
    before = found.matrix.cells.map(cell => (cell.row, cell.column, cell.value.written()))
    after =
      back.matrix.cells.map(cell => (rows[cell.row], columns[cell.column], cell.value.written()))
    expect after.sorted() == before.sorted() and back.notes.is_empty()
  }
}

test "a report counts the findings that it leaves out" {
  text = report(analyze(List.filled_by(7, i => "{i + 1} 1 0\n").join("")))
  expect text.contains("**Explicit zero: 7**") and text.ends_with("- and 2 more")
}

// What follows `start`, on each line that begins with it.
fn after(start: Str, text: Str) -> List<Text> {
  text.lines().filter_map(line => line.strip_prefix(start).map(rest => Text(rest)))
}

test "the rows in a report can be checked against the file" (sketch: Sketch, is_from_zero: Bool) {
  (matrix, first_index) = (sketch.matrix(), 1 - Int(is_from_zero))
  text = report(analyze(file_of(matrix, first_index)))
  rank = slow_rank(matrix)
  expect after("- Structural rank ", text)[0].starts_with("{rank}, ")

  is_singular = rank < min(matrix.row_count, matrix.column_count)
  expect text.starts_with("**Structurally singular.**") == is_singular
  expect after("- The rows: ", text).size == Int(is_singular)
  if not is_singular { return }

  rows = read_ranges(after("- The rows: ", text)[0]).map(row => row - first_index)
  columns = read_ranges(after("- Their columns: ", text)[0]).map(column => column - first_index)
  touched = List
    .filled_by(matrix.column_count, column => column)
    .filter(column => rows.any(row => has_nonzero(matrix, row, column)))
  expect columns == touched and columns.size < Set.of(rows).size
  expect rows.all(row => 0 <= row < matrix.row_count)
  expect text.contains(".** {rows.size} row")
  expect text.contains(
    if columns.is_empty() { " no columns" } else { " only {columns.size} column" }
  )
}
