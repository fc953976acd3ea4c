import ./cells { Entry, merge }

fn expanded(triples: [(Size, Size, Value)], symmetry: Symmetry) -> List<Text> {
  entries = List.filled_by(triples.size, i => {
    (row, column, value) = triples[i]
    Entry { row, column, value, line: i + 1 }
  })

  expand(merge(entries), symmetry).map(cell => "{cell.row} {cell.column} {cell.value.written()}")
}

test "each symmetry mirrors in its own way, and none touches the diagonal" {
  stored: List<(Size, Size, Value)> = [(0, 0, Value.of(4.0)), (1, 0, :number(2.0, 3.0))]
  expect expanded(stored, :general) == ["0 0 4", "1 0 2+3i"]
  expect expanded(stored, :symmetric) == ["0 0 4", "1 0 2+3i", "0 1 2+3i"]
  expect expanded(stored, :skew) == ["0 0 4", "1 0 2+3i", "0 1 -2-3i"]
  expect expanded(stored, :hermitian) == ["0 0 4", "1 0 2+3i", "0 1 2-3i"]
}

test "a pair that's stored on both sides is left as it was written" {
  expect expanded([(1, 0, Value.of(2.0)), (0, 1, Value.of(5.0))], :symmetric) == ["0 1 5", "1 0 2"]
}

expect expanded([(0, 2, Value.of(7.0))], :symmetric) == ["0 2 7", "2 0 7"]
expect expanded([], :symmetric).is_empty()
