import ./dots { reorder }
import ./helpers { drawn }
import ./permutation { Permutation }

// Each block is its numbers of rows and of columns, and its group. Nothing is moved.
fn passes(picture: Str, shapes: [(Size, Size, Size)], group_count: Size, rank: Size) -> Bool {
  var blocks = List<Block>(), row = 0, column = 0
  for (height, width, group) in shapes {
    blocks.push(Block {
      rows: Span { start: row, size: height },
      columns: Span { start: column, size: width },
      group,
    })

    row += height
    column += width
  }

  passes_with(picture, blocks, group_count, rank)
}

fn passes_with(picture: Str, blocks: [Block], group_count: Size, rank: Size) -> Bool {
  matrix = drawn(picture)
  rows = Permutation.sorting(List.filled(matrix.row_count, 0))
  columns = Permutation.sorting(List.filled(matrix.column_count, 0))
  check_turns(
    Ordering { rows, columns, blocks, group_count },
    reorder(matrix.cells, rows, columns),
    rank,
  )
}

test "a block may need an earlier one in its group, and no other" {
  expect passes("x./xx", [(1, 1, 0), (1, 1, 0)], 1, 2)
  expect not passes("xx/.x", [(1, 1, 0), (1, 1, 0)], 1, 2)
  expect not passes("x./xx", [(1, 1, 0), (1, 1, 1)], 2, 2)
  expect passes("x0/0x", [(1, 1, 0), (1, 1, 1)], 2, 2)
}

test "the blocks' diagonals have to be nonzero, and to add up to the rank" {
  expect passes("x../x../.xx", [(2, 1, 0), (1, 2, 1)], 2, 2)
  expect not passes("xx/x0", [(2, 2, 0)], 1, 2)
  expect not passes("x../.x./..x", [(1, 2, 0), (2, 1, 0)], 1, 3)
  expect not passes("x./.x", [(0, 2, 0), (2, 0, 0)], 1, 2)
}

test "no row or column may be left out, or be in two blocks" {
  expect passes("x./..", [(1, 1, 0), (1, 0, 1), (0, 1, 2)], 3, 1)
  expect not passes("x./..", [(1, 1, 0), each((1, 0, 1), (0, 1, 1), (2, 1, 1))], 2, 1)
  first = Span { start: 0, size: 1 }
  corner = Block { rows: first, columns: first, group: 0 }
  expect not passes_with("x./..", [corner, corner], 1, 2)
}

test "the groups have to be counted rightly, and no block may be empty" {
  expect not passes("x./.x", [(1, 1, 0), (1, 1, 1)], each(1, 3), 2)
  expect not passes("x./.x", [(1, 1, 0), (1, 1, 2)], 3, 2)
  expect not passes("x../.x./..x", [(1, 1, 0), (1, 1, 1), (1, 1, 0)], 2, 3)
  expect not passes("x", [(1, 1, 0), (0, 0, 0)], 1, 1)
}
