import random
import ./cells { Cell }
import ./matching { Matching }
import ./matrix { Matrix }
import ./value { Value }

// Reads a picture such as "x0/.x", where x is a nonzero, 0 is a stored zero and / ends a row.
pub fn drawn(picture: Str) -> Matrix {
  rows = picture.split('/').list()
  var cells = List<Cell>()
  for row, marks in rows {
    for column, mark in marks.bytes {
      value = Value.of(if mark == 'x' { 1.0 } else { 0.0 })
      if mark != '.' { cells.push(Cell { row, column, value, line: 1 }) }
    }
  }

  Matrix { row_count: rows.size, column_count: rows[0].size, cells }
}

pub type Side = Int where 1 <= it <= 7

// What a test generates to get a small matrix.
pub data Sketch { height: Side, width: Side, is_square: Bool, seed: u32 }

pub fn Sketch.matrix(self) -> Matrix {
  var dice = random.new(@seed)
  marks = "0xxx" + ".".repeat(2 + dice.below(9))
  width = if @is_square { @height } else { @width }
  rows = List.filled_by(@height, _ => {
    List.filled_by(width, _ => marks[dice.below(marks.size)]).into_text_lossy()
  })

  drawn(rows.join("/"))
}

pub fn has_nonzero(matrix: Matrix, row: Int, column: Int) -> Bool {
  matrix.cells.any(
    cell => cell.row == row and cell.column == column and cell.value != Value.of(0.0)
  )
}

// The most rows that can each be given a different column, found by trying every way.
pub fn slow_rank(matrix: Matrix, row: Int = 0, taken: [Int] = []) -> Int {
  if row == matrix.row_count { return 0 }
  var best = slow_rank(matrix, row + 1, taken)
  for column in 0..matrix.column_count {
    if has_nonzero(matrix, row, column) and not taken.has(column) {
      best = max(best, 1 + slow_rank(matrix, row + 1, taken + [column]))
    }
  }

  best
}

pub fn pair_count(matching: Matching) -> Int {
  matching.column_of.count(column => column is not none)
}

// Reads a list such as "1–4, 7, 8", and panics at anything else.
pub fn read_ranges(text: Str) -> List<Int> {
  if text == "none" { return [] }
  text.split_text(", ").list().flat_map(run => {
    ends = run.split_text("–").list().map(end => end.to_int() else panic("{end} isn't a number"))
    List.filled_by(ends[ends.size - 1] - ends[0] + 1, i => ends[0] + i)
  })
}

// A file whose `lines` are separated by slashes.
pub fn slashed(lines: Str) -> Text { lines.replace("/", "\n") }

// The same, but the first line is the end of a Matrix Market header: "real general/2 2 1/1 1 4".
pub fn market(lines: Str) -> Text { "%%MatrixMarket matrix coordinate {slashed(lines)}" }

// The matrix as a Matrix Market file. One that counts from 0 shows that by a zero in its corner.
pub fn file_of(matrix: Matrix, first_index: Int) -> Text {
  var lines = matrix.cells.map(cell => {
    "{cell.row + first_index} {cell.column + first_index} {cell.value.written()}"
  })

  if first_index == 0 { lines.push("0 0 0") }
  market("real general/{matrix.row_count} {matrix.column_count} {lines.size}/{lines.join("/")}")
}

// The 900 × 900 tridiagonal matrix, less the three entries of one column.
pub fn without_column_418() -> Text {
  var lines = List<Text>()
  for row in 1..=900 {
    for column in max(row - 1, 1)..=min(row + 1, 900) {
      if column != 418 { lines.push("{row} {column} 1") }
    }
  }

  market("real general/900 900 {lines.size}/{lines.join("/")}")
}

// Each odd column has a 1 on the diagonal and another below it, and the even ones are empty.
pub fn paired(size: Size) -> Text {
  lines = List.filled_by(size, i => "{i + 1} {i - i % 2 + 1} 1")
  market("real general/{size} {size} {size}/{lines.join("/")}")
}
