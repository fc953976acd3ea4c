type Index = Int where 0 <= it <= 3

fn entries_of(triples: [(Index, Index, i8)]) -> List<Entry> {
  List.filled_by(triples.size, i => {
    (row, column, number) = triples[i]
    Entry { row, column, value: Value.of(F64(number)), line: i + 1 }
  })
}

test "each position has the sum of its entries" (triples: List<(Index, Index, i8)>) {
  cells = merge(entries_of(triples))
  for row in 0..4 {
    for column in 0..4 {
      here = triples.filter(triple => triple.0 == row and triple.1 == column)
      found = find(cells, row, column)
      expect (found is none) == here.is_empty()
      cell = cells[found else continue]
      expect cell.copies == here.size
      expect cell.value == Value.of(F64(here.sum(triple => Int(triple.2))))
      expect cell.line - 1 == triples.find(here[0])
    }
  }
}

test "duplicates are added in the file's order, even where that rounds one away" {
  parts = [1e17, 1.0, -1e17, 0.5].list()
  cells = merge(List.filled_by(8, i => {
    Entry { row: 1 - i % 2, column: 0, value: :number(parts[i / 2], parts[3 - i / 2]), line: i + 1 }
  }))

  expect cells.map(cell => cell.value.written()) == ["0.5", "0.5"]
}
