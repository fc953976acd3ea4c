import ./rules/analysis { analyze }
import ./samples { Sample }

test "a reordered file has the same entries, at the places that the ordering gives" {
  var texts = Sample.all.map(sample => sample.source())
  texts.push("%%MatrixMarket matrix coordinate complex hermitian\n2 2 2\n1 1 3 0\n2 1 4 5")
  texts.push("1 2\n2 1")
  for text in texts {
    found = analyze(text)
    back = analyze(reordered_file(found))
    (rows, columns) = (found.ordering.rows.original_at, found.ordering.columns.original_at)
    before = found.matrix.cells.map(cell => (cell.row, cell.column, cell.value.written()))
    after =
      back.matrix.cells.map(cell => (rows[cell.row], columns[cell.column], cell.value.written()))
    expect after.sorted() == before.sorted() and back.notes.is_empty()
  }
}

test "a report counts the findings that it leaves out" {
  text = report(analyze(List.filled_by(7, i => "{i + 1} 1 0\n").join("")))
  expect text.contains("**Explicit zero: 7**") and text.ends_with("- and 2 more")
}
