import ./drafts { Draft, are_alike }
import ./evidence { Witness }
import ./helpers { market }
import ./value { Value }

test "the verdict is about the matrix after its symmetry is expanded" {
  text = market("real symmetric/2 2 1/2 1 5")
  expect analyze(text).verdict is :full_rank(_)
  expect analyze(text, chosen: :general).verdict is :singular(_)
}

test "duplicates that cancel can make a matrix singular" {
  found = analyze("1 1 1\n2 1 1\n2 2 0.5\n2 2 -0.5")
  expect found.verdict == :singular(Witness { rows: [0, 1], columns: [0] })
  expect found.entry_count == 4 and found.dots.size == 3 and found.nonzero_count() == 2
}

test "a matrix that isn't square is never mirrored" {
  expect analyze(market("real symmetric/3 1 1/3 1 5")).dots.size == 1
}

test "both halves of a false pair are flagged, by the most serious finding" {
  found = analyze(market("real symmetric/2 2 4/1 1 1/1 2 3/2 1 3/2 1 1"))
  expect found.findings.map(finding => finding.kind) == [:false_symmetry, :duplicate]
  expect found.flags == [none, some(:false_symmetry), some(:false_symmetry)]
}

type Index = Int where 1 <= it <= 4

test "a file gives the matrix that a dense reader would" (
  symmetry: Symmetry,
  lines: List<(Index, Index, i8)>,
) {
  body = lines.map(((row, column, number)) => "{row} {column} {number}\n").join("")
  found = analyze(market("real symmetric/4 4 {lines.size}/{body}"), chosen: symmetry)
  for row in 1..=4 {
    for column in 1..=4 {
      var numbers = numbers_at(lines, row, column)
      if numbers.is_empty() and symmetry != :general {
        numbers = numbers_at(lines, column, row).map(n => if symmetry == :skew { -n } else { n })
      }

      here = found.dots.filter(dot => dot.cell.row == row - 1 and dot.cell.column == column - 1)
      expect here.size == min(numbers.size, 1)
      expect here.all(dot => dot.cell.value == Value.of(F64(numbers.sum())))
    }
  }
}

fn numbers_at(lines: [(Index, Index, i8)], row: Int, column: Int) -> List<Int> {
  lines.filter(line => line.0 == row and line.1 == column).map(line => Int(line.2))
}

test "so does a file of any field and shape, with numbers that round or aren't finite" (
  draft: Draft,
) {
  found = analyze(draft.text())
  expect (Int(found.matrix.row_count), Int(found.matrix.column_count))
    == (draft.row_count(), draft.column_count())
  expect found.first_index == draft.first_index() and found.entry_count == draft.lines.size
  var dot_count = 0, nonzero_count = 0
  for row in 0..draft.row_count() {
    for column in 0..draft.column_count() {
      stored = draft.sum(row, column)
      expected = stored else draft.implied(row, column) else continue
      dot = found.dots.first_where(dot => dot.cell.row == row and dot.cell.column == column)
        else panic("no dot")
      expect dot.cell.is_mirrored == (stored is none) and dot.cell.line == expected.line
      expect match dot.cell.value {
        :present => draft.field == :pattern
        :number(real, imaginary) => draft.field != :pattern
          and are_alike(real, expected.real)
          and are_alike(imaginary, expected.imaginary)
      }

      dot_count += 1
      if not expected.is_zero() { nonzero_count += 1 }
    }
  }

  expect found.dots.size == dot_count and found.nonzero_count() == nonzero_count
}
