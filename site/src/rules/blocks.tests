import ./helpers { Sketch, drawn, has_nonzero, slow_rank }
import ./matrix { Matrix }

fn ordering_of(matrix: Matrix) -> Ordering {
  pattern = matrix.pattern()
  Ordering(pattern, Matching(pattern))
}

// Each block as its group, its rows and its columns.
fn blocks_of(picture: Str) -> List<Text> {
  ordering = ordering_of(drawn(picture))
  ordering.blocks.map(block => {
    rows = ordering.rows_in(block).map(row => "{row}").join("")
    columns = ordering.columns_in(block).map(column => "{column}").join("")
    "{block.group}: {rows}/{columns}"
  })
}

expect blocks_of("xxx/.xx/..x") == ["0: 2/2", "0: 1/1", "0: 0/0"]
expect blocks_of("x.x/.x./x.x") == ["0: 02/02", "1: 1/1"]
expect blocks_of("x0/0x") == ["0: 0/0", "1: 1/1"]
expect blocks_of(".xxx/xx../x.../x...") == ["0: 23/0", "0: 1/1", "0: 0/23"]
expect blocks_of("x./..") == ["0: 0/0", "1: 1/", "2: /1"]

test "the blocks cover the matrix, and can be solved in turn" (sketch: Sketch) {
  matrix = sketch.matrix()
  ordering = ordering_of(matrix)
  var corner = (0, 0)
  for block in ordering.blocks {
    expect (Int(block.rows.start), Int(block.columns.start)) == corner
    corner = (block.rows.end(), block.columns.end())
  }

  expect corner == (Int(matrix.row_count), Int(matrix.column_count))
  for cell in matrix.cells.filter(cell => cell.is_nonzero()) {
    (own, needed) = (ordering.block_of_row(cell.row), ordering.block_of_column(cell.column))
    expect needed <= own and ordering.blocks[needed].group == ordering.blocks[own].group
  }
}

test "each block's diagonal is nonzero, and together they reach the rank" (sketch: Sketch) {
  matrix = sketch.matrix()
  ordering = ordering_of(matrix)
  var pivot_count = 0
  for block in ordering.blocks {
    for step in 0..min(block.rows.size, block.columns.size) {
      row = ordering.rows.original_at[block.rows.start + step]
      expect has_nonzero(matrix, row, ordering.columns.original_at[block.columns.start + step])
      pivot_count += 1
    }
  }

  expect pivot_count == slow_rank(matrix)
}

test "no square block has a part that could be solved first" (sketch: Sketch) {
  matrix = sketch.matrix()
  ordering = ordering_of(matrix)
  for block in ordering.blocks.filter(block => block.shape() == :square) {
    (rows, columns) = (ordering.rows_in(block), ordering.columns_in(block))
    for part in proper_subsets(rows) {
      expect columns.count(column => part.any(row => has_nonzero(matrix, row, column))) > part.size
    }
  }
}

test "no group could be split into two independent ones" (sketch: Sketch) {
  matrix = sketch.matrix()
  ordering = ordering_of(matrix)
  links = matrix.cells
    .filter(cell => cell.is_nonzero())
    .map(cell => (ordering.block_of_row(cell.row), ordering.block_of_column(cell.column)))

  expect ordering.blocks.is_sorted_by(block => block.group)
  for group in 0..ordering.group_count {
    members = List
      .filled_by(ordering.blocks.size, i => Size(i))
      .filter(i => ordering.blocks[i].group == group)
    expect not members.is_empty()
    for part in proper_subsets(members) {
      expect links.any(((own, needed)) => part.has(own) != part.has(needed))
    }
  }
}

fn proper_subsets(items: [Size]) -> List<List<Size>> {
  var subsets: List<List<Size>> = [[]]
  for item in items { subsets.append(subsets.map(subset => subset + [item])) }
  subsets.filter(subset => 0 < subset.size < items.size)
}
