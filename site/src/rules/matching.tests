import ./cells { Cell }
import ./helpers { Sketch, drawn, has_nonzero, pair_count, slow_rank }
import ./matrix { Matrix }

fn rank_of(picture: Str) -> Int { pair_count(Matching(drawn(picture).pattern())) }

expect rank_of("xx/x.") == 2
expect rank_of("x0/x.") == 1
expect rank_of("../..") == 0

test "the matching uses only nonzeros, and no other is larger" (sketch: Sketch) {
  matrix = sketch.matrix()
  matching = Matching(matrix.pattern())
  expect pair_count(matching) == slow_rank(matrix)
  expect matching.row_of.count(row => row is not none) == pair_count(matching)
  for row, partner in matching.column_of {
    column = partner else continue
    expect has_nonzero(matrix, row, column) and matching.row_of[column] == row
  }
}

test "the parts with too many rows and too many columns are found" {
  pattern = drawn("x.../x.../xx../.xxx").pattern()
  matching = Matching(pattern)
  over = matching.overdetermined(pattern)
  under = matching.underdetermined(pattern)
  expect over.rows.sorted() == [0, 1] and over.columns == [0]
  expect under.rows == [3] and under.columns.sorted() == [2, 3]
}

test "one row can displace a hundred thousand others" {
  size = 100_000
  var cells = List<Cell>()
  for row in 0..size - 1 {
    for column in row..=row + 1 { cells.push(Cell { row, column, value: :present, line: 1 }) }
  }

  cells.push(Cell { row: size - 1, column: 0, value: :present, line: 1 })
  expect pair_count(Matching(Matrix { row_count: size, column_count: size, cells }.pattern()))
    == size
}
