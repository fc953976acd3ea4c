import ./analysis { Analysis, analyze }
import ./helpers { Sketch, file_of, market, slow_rank, without_column_418 }
import ./symmetry { Symmetry }
import ./value { Value }

// Each cause's zeros, as a row, a column and a line.
fn zeros_in(found: Analysis) -> List<List<(Int, Int, Int)>> {
  cells = found.matrix.cells
  found.causes.map(cause => {
    zeros_of(cause, found.matrix).first
      .map(i => (found.name(cells[i].row), found.name(cells[i].column), Int(cells[i].line)))
  })
}

test "a mirrored zero counts, and has the line of the one that's stored" {
  found = analyze(market("real symmetric/2 2 2/1 1 4/2 1 0"))
  expect found.causes.map(cause => (cause.side, cause.members)) == [(:rows, [1]), (:columns, [1])]
  expect zeros_in(found) == [[(2, 1, 4)], [(1, 2, 4)]]
  expect found.rank == 1 and found.second_rank == 2
}

test "canceled duplicates count, and a zero outside the members doesn't" {
  found = analyze(market("real general/3 3 5/1 1 4/1 2 0/2 2 5/3 3 2/3 3 -2"))
  expect found.causes.map(cause => (cause.side, cause.members)) == [(:rows, [2]), (:columns, [2])]
  expect zeros_in(found) == [[(3, 3, 6)], [(3, 3, 6)]] and found.second_rank == 3
}

test "a cause's zero may not help, or not help enough" {
  found = analyze(market("real general/4 4 6/1 1 1/2 1 1/2 2 0/3 2 1/4 3 1/4 4 1"))
  expect found.causes.map(cause => (cause.members, cause.touched)) == [([0, 1], [0]), ([2, 3], [3])]
  expect zeros_in(found) == [[(2, 2, 5)], []] and found.rank == 3 and found.second_rank == 3

  partly = analyze(market("real general/3 3 2/1 1 4/2 2 0"))
  expect partly.rank == 1 and partly.second_rank == 2
}

test "there's a second rank only with both a cause and a stored zero" {
  expect analyze(without_column_418()).second_rank is none
  expect analyze(market("real general/2 2 3/1 1 4/1 2 0/2 2 1")).second_rank is none
  expect analyze(market("real general/2 1 2/1 1 4/2 1 0")).second_rank is none

  // A zero among duplicates that add up to something else leaves no zero in the matrix.
  expect analyze(market("real general/2 2 2/1 1 4/1 1 0")).second_rank is none
}

test "a cause's zeros are those that a dense reader finds, row by row" (
  sketch: Sketch,
  symmetry: Symmetry,
  is_mostly_zeros: Bool,
) {
  var matrix = sketch.matrix()
  for i, edit cell in matrix.cells {
    if is_mostly_zeros and i % 4 != 0 { cell.value = Value.of(0.0) }
  }

  found = analyze(file_of(matrix, 1), symmetry)
  for cause in found.causes {
    var expected = List<Size>()
    for row in 0..found.matrix.row_count {
      for column in 0..found.matrix.column_count {
        index = found.matrix.cells.find_where(cell => cell.is_at(row, column)) else continue
        (own, other) = if cause.side == :rows { (row, column) } else { (column, row) }
        is_outside = cause.members.has(own) and not cause.touched.has(other)
        if is_outside and found.matrix.cells[index].value == Value.of(0.0) { expected.push(index) }
      }
    }

    expect zeros_of(cause, found.matrix)
      == Zeros { count: expected.size, first: expected.first_items(5).list() }
  }
}

test "the second rank is the rank with a 1 for each stored zero" (
  sketch: Sketch,
  symmetry: Symmetry,
) {
  found = analyze(file_of(sketch.matrix(), 1), symmetry)
  matrix = found.matrix
  has_zero = matrix.cells.any(cell => cell.value == Value.of(0.0))
  if has_zero and slow_rank(matrix) < matrix.column_count {
    ones = matrix.cells.map(cell => Cell { ..cell, value: Value.of(1.0) })
    expect found.second_rank == slow_rank(Matrix { ..matrix, cells: ones })
  } else {
    expect found.second_rank is none
  }
}
