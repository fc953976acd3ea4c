// The counting argument behind both the verdict and the rank.
part of evidence

// Any matching leaves out a row for each column that some rows are short of.
proof fn shortage_limits_matching(matrix: Matrix, rows: [Size], columns: [Size], pivots: [Pivot]) {
  require are_columns_of(matrix, rows, columns) and is_matching(matrix, pivots)
  claim pivots.size <= matrix.row_count - (rows.size - columns.size)

  // The pivots in those rows each need one of their columns.
  inside = pivots.filter(pivot => rows.has(pivot.row))
  pigeonhole(inside, pivot => pivot.column, columns)

  // The others each need one of the remaining rows.
  outside = pivots.filter(pivot => not rows.has(pivot.row))
  pigeonhole_in_range(outside.map(pivot => pivot.row) + rows, row => row, 0, matrix.row_count)
}
