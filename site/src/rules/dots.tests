import ./helpers { drawn }

test "rows and columns each move by their own order, and stored zeros move too" {
  dots = reorder(
    drawn("x../.0./..x").cells,
    Permutation.sorting([2, 0, 1]),
    Permutation.sorting([1, 2, 0]),
  )
  expect dots.map(dot => (dot.row_place, dot.column_place)) == [(2, 1), (0, 2), (1, 0)]
  expect dots.map(dot => (dot.cell.row, dot.cell.column)) == [(0, 0), (1, 1), (2, 2)]
}
