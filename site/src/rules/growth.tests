import random
import ./cells { Cell }
import ./helpers { Sketch, has_nonzero, pair_count, slow_rank }
import ./matrix { Matrix }

// Starts from a matching of every other cell.
fn grown(matrix: Matrix) -> Matching {
  half = matrix.cells.chunks(2).list().map(pair => pair[0])
  grow(Matching(Matrix { ..matrix, cells: half }.pattern()), matrix.pattern())
}

test "a grown matching is as large as any" (sketch: Sketch) {
  matrix = sketch.matrix()
  matching = grown(matrix)
  expect pair_count(matching) == slow_rank(matrix)
  expect matching.row_of.count(row => row is not none) == pair_count(matching)
  for row, partner in matching.column_of {
    column = partner else continue
    expect has_nonzero(matrix, row, column) and matching.row_of[column] == row
  }
}

test "it's as large as Hopcroft and Karp's, where many rows have to move" (seed: u32) {
  var dice = random.new(seed)
  (row_count, column_count) = (200 + dice.below(30), 200 + dice.below(30))
  reach = [3, 20, 200][dice.below(3)]
  cells = List.filled_by(400 + dice.below(600), _ => {
    row = dice.below(row_count)
    Cell { row, column: (row + dice.below(reach)) % column_count, value: :present, line: 1 }
  })

  matrix = Matrix { row_count, column_count, cells }
  expect pair_count(grown(matrix)) == pair_count(Matching(matrix.pattern()))
}

test "a chain that passes through every column is followed to its end" {
  // Each row but the last starts with the column of the row after it.
  size = 5_000
  cells = List.filled_by(2 * size - 1, i => {
    Cell { row: i / 2, column: (i + 1) / 2, value: :present, line: 1 }
  })

  matrix = Matrix { row_count: size, column_count: size, cells }
  start =
    Matching(Matrix { ..matrix, cells: cells.filter(cell => not cell.is_diagonal()) }.pattern())
  expect pair_count(start) == size - 1 and pair_count(grow(start, matrix.pattern())) == size
}
