import ./evidence { Verdict, check_pivots, check_rank, check_witness, is_justified, is_rank }
import ./matching { Matching }
import ./matrix { Matrix, Pattern }

// Each try may walk the whole matrix.
const max_tries = 32

pub fn decide(matrix: Matrix, pattern: Pattern, matching: Matching) -> Verdict {
  claim is_justified(matrix, result)

  if check_pivots(matrix, matching.column_of) is some(pivots) { return :full_rank(pivots) }

  is_chosen = marked(crowded_rows(matrix, pattern, matching), matrix.row_count)
  :singular(check_witness(matrix, is_chosen) else panic("the crowded rows have enough columns"))
}

pub fn structural_rank(matrix: Matrix, pattern: Pattern, matching: Matching) -> Size {
  claim is_rank(matrix, result)

  is_chosen = marked(matching.overdetermined(pattern).rows, matrix.row_count)
  check_rank(matrix, matching.column_of, is_chosen) else panic("the matching isn't the largest")
}

fn marked(rows: [Size], row_count: Size) -> List<Bool> {
  var is_chosen = List.filled(row_count, false)
  for row in rows { is_chosen[row] = true }
  is_chosen
}

// A free row and its rivals are one column short. A small set is the easiest to check by eye, so
// this tries several, starting with the rows that have the fewest nonzeros.
fn crowded_rows(matrix: Matrix, pattern: Pattern, matching: Matching) -> List<Size> {
  free_rows = matching.free_rows().sorted_by(row => pattern.columns_of.neighbors(row).size)
  shortage = matrix.spare_rows() + 1
  tries = List.filled_by(min(free_rows.size - shortage + 1, max_tries), first => {
    matching.rivals_of(free_rows[first..first + shortage], pattern).rows
  })

  tries.min_by(rows => rows.size) else panic("a matrix that lacks a pivot has a free row")
}
