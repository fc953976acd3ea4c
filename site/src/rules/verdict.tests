import ./evidence { Witness }
import ./helpers { Sketch, drawn, has_nonzero, slow_rank }

fn witness_of(matrix: Matrix) -> Witness? {
  pattern = matrix.pattern()
  :singular(witness) = decide(matrix, pattern, Matching(pattern)) else return none
  witness
}

expect witness_of(drawn("xx/x.")) is none
expect witness_of(drawn("xxx/x../x0.")) == Witness { rows: [1, 2], columns: [0] }

test "the smaller of two shortages is the one that's shown" {
  expect witness_of(drawn("xx.../xx.../xx.../..x../..x.."))
    == Witness { rows: [3, 4], columns: [2] }
  expect witness_of(drawn("x../x../0..")) == Witness { rows: [2], columns: [] }
}

test "a matrix isn't singular just for being tall or wide" {
  expect witness_of(drawn("x./x./.x")) is none
  expect witness_of(drawn("xx./x..")) is none
  expect witness_of(drawn("x./x./x.")) == Witness { rows: [0, 1, 2], columns: [0] }
}

test "the checks refuse evidence that's wrong" {
  expect check_witness(drawn("xx/x."), [true, true]) is none
  expect check_witness(drawn("xx/x."), [false, false]) is none
  expect check_pivots(drawn("x./x0"), [some(0), some(1)]) is none
  expect check_pivots(drawn("x./x."), [some(0), some(0)]) is none
}

test "there's a witness exactly when the rank is short" (sketch: Sketch) {
  matrix = sketch.matrix()
  found = witness_of(matrix)
  expect (found is none) == (slow_rank(matrix) == min(matrix.row_count, matrix.column_count))
  witness = found else return
  expect witness.columns.size < witness.rows.size
  expect witness.rows.is_sorted() and witness.columns.is_sorted()
  for column in 0..matrix.column_count {
    expect witness.columns.has(column) == witness.rows.any(row => has_nonzero(matrix, row, column))
  }
}

test "a rank is refused unless the matching and the shortage meet" {
  expect check_rank(drawn("xx/x."), [some(1), some(0)], [false, false]) == 2
  expect check_rank(drawn("x./x0"), [some(0), none], [true, true]) == 1
  expect check_rank(drawn("xx/x."), [some(0), none], [each(true, false), each(true, false)]) is none
  expect check_rank(drawn("x./x0"), [some(0), some(1)], [false, false]) is none
}

test "the rank is the most rows that can each be given a column" (sketch: Sketch) {
  matrix = sketch.matrix()
  pattern = matrix.pattern()
  expect structural_rank(matrix, pattern, Matching(pattern)) == slow_rank(matrix)
}
