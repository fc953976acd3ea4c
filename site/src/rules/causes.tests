import ./analysis { Analysis, analyze }
import ./helpers { Sketch, file_of, has_nonzero, market, paired, slow_rank, without_column_418 }

// A cause's side, its members and what it touches, in the file's own numbers.
type Named = (Side, List<Int>, List<Int>)

fn named(found: Analysis) -> List<Named> {
  found.causes.map(
    cause => (
      cause.side,
      cause.members.map(index => found.name(index)),
      cause.touched.map(index => found.name(index)),
    )
  )
}

fn numbers(first: Int, last: Int) -> List<Int> { List.filled_by(last - first + 1, i => first + i) }

test "an empty column comes before the rows that it leaves short" {
  found = analyze(without_column_418())
  expect named(found)
    == [(:columns, [418], []), (:rows, numbers(1, 900), numbers(1, 417) + numbers(419, 900))]
  expect found.causes.map(cause => cause.shortage()) == [1, 1]
}

test "each doubled constraint is a cause, and mirrored nonzeros count" {
  text = market("real symmetric/6 6 7/1 1 4/2 1 1/2 2 4/3 1 1/4 1 1/5 2 1/6 2 1")
  expect analyze(text).rank == 4
    and named(analyze(text)) == [
      (:rows, [3, 4], [1]),
      (:rows, [5, 6], [2]),
      (:columns, [3, 4], [1]),
      (:columns, [5, 6], [2]),
    ]

  general = analyze(text, chosen: :general)
  expect named(general) == [(:columns, [3, 4, 5, 6], []), (:rows, numbers(1, 6), [1, 2])]
  expect general.rank == 2 and general.causes.map(cause => cause.shortage()) == [4, 4]
}

test "the empty rows are one cause, though each is a block" {
  found = analyze("(0, 0) 1\n(2, 2) 1\n(4, 4) 1")
  expect named(found) == [(:rows, [1, 3], []), (:columns, [1, 3], [])]
  expect found.ordering.blocks.size == 7
}

fn named_in(lines: Str) -> List<Named> { named(analyze(market("real general/{lines}"))) }

test "there are causes just when the rank is less than the number of columns" {
  expect named_in("2 3 3/1 1 1/2 2 1/2 3 1") == [(:columns, [2, 3], [2])]
  expect named_in("3 2 3/1 1 1/2 1 1/3 2 1").is_empty()
  expect named_in("2 2 2/1 2 1/2 1 1").is_empty()
  expect named_in("3 2 3/1 1 1/2 1 1/3 1 1") == [(:columns, [2], []), (:rows, [1, 2, 3], [1])]
  expect named_in("2 1 0") == [(:rows, [1, 2], []), (:columns, [1], [])]
}

test "none of ten thousand causes is left out" {
  causes = named(analyze(paired(20_000)))
  expect causes.size == 10_001
  expect causes[0] == (:columns, numbers(1, 10_000).map(n => 2 * n), [])
  for n in 1..=10_000 { expect causes[n] == (:rows, [2 * n - 1, 2 * n], [2 * n - 1]) }
}

// The causes that rows make, straight from their definition: the members, and what they touch.
fn slow_causes(matrix: Matrix) -> List<(List<Int>, List<Int>)> {
  rank = slow_rank(matrix)
  columns_of = numbers(0, matrix.row_count - 1).map(row => {
    numbers(0, matrix.column_count - 1).filter(column => has_nonzero(matrix, row, column))
  })

  loose = numbers(0, matrix.row_count - 1).filter(row => {
    slow_rank(Matrix { ..matrix, cells: matrix.cells.filter(cell => cell.row != row) }) == rank
  })

  var causes = List<(List<Int>, List<Int>)>()
  for first in loose {
    var members = loose.filter(row => columns_of[row] == columns_of[first])
    for _ in loose {
      reached = members.flat_map(row => columns_of[row])
      members = loose.filter(row => members.has(row) or columns_of[row].any(it => reached.has(it)))
    }

    touched = Set.of(members.flat_map(row => columns_of[row])).keys().sorted()
    if members[0] == first { causes.push((members, touched)) }
  }

  causes
}

test "the causes are those that deleting each row and column finds" (sketch: Sketch) {
  matrix = sketch.matrix()
  transposed = Matrix {
    row_count: matrix.column_count,
    column_count: matrix.row_count,
    cells: matrix.cells.map(cell => Cell { ..cell, row: cell.column, column: cell.row }),
  }

  var expected = List<Named>()
  if slow_rank(matrix) < matrix.column_count {
    both = [(Side.rows, slow_causes(matrix)), (Side.columns, slow_causes(transposed))]
    for count in 0..=7 {
      for (side, causes) in both {
        for (members, touched) in causes.filter(cause => cause.1.size == count) {
          expected.push((side, members.map(it => it + 1), touched.map(it => it + 1)))
        }
      }
    }
  }

  expect named(analyze(file_of(matrix, 1))) == expected
}
