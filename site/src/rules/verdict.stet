import ./evidence { Verdict, check_pivots, check_witness, is_justified }
import ./matching { Matching }
import ./matrix { Matrix, Pattern }

// Each try may walk the whole matrix.
const max_tries = 32

pub fn decide(matrix: Matrix, pattern: Pattern, matching: Matching) -> Verdict {
  claim is_justified(matrix, result)

  if check_pivots(matrix, matching.column_of) is some(pivots) { return :full_rank(pivots) }

  var is_chosen = List.filled(matrix.row_count, false)
  for row in crowded_rows(matrix, pattern, matching) { is_chosen[row] = true }
  :singular(check_witness(matrix, is_chosen) else panic("the crowded rows have enough columns"))
}

// A free row and its rivals are one column short. A small set is the easiest to check by eye, so
// this tries several, starting with the rows that have the fewest nonzeros.
fn crowded_rows(matrix: Matrix, pattern: Pattern, matching: Matching) -> List<Size> {
  free_rows = matching.free_rows().sorted_by(row => pattern.columns_of.neighbors(row).size)
  shortage = matrix.spare_rows() + 1
  tries = List.filled_by(min(free_rows.size - shortage + 1, max_tries), first => {
    matching.rivals_of(free_rows[first..first + shortage], pattern).rows
  })

  tries.min_by(rows => rows.size) else panic("a matrix that lacks a pivot has a free row")
}
