// The Dulmage–Mendelsohn decomposition: the smallest blocks that can be solved in turn.
import ./components { strong_components }
import ./graph { Edges, Graph }
import ./matching { Matching }
import ./matrix { Pattern }
import ./permutation { Permutation }
import ./turns { is_tiled }

// A run of places in the new order.
pub data Span { start: Size, size: Size }

pub fn Span.end(self) -> Int { @start + @size }

pub fn Span.has(self, place: Int) -> Bool { @start <= place < @end() }

// No nonzero links the blocks of one `group` to those of another.
pub data Block { rows: Span, columns: Span, group: Size }

pub fn Block.diagonal_size(self) -> Int { min(@rows.size, @columns.size) }

pub table Shape   | label: Str {
  square          | "Square"
  overdetermined  | "Too many rows"
  underdetermined | "Too few rows"
}

pub fn Block.shape(self) -> Shape {
  if @rows.size == @columns.size { return :square }
  if @rows.size > @columns.size { :overdetermined } else { :underdetermined }
}

// A block's rows touch only its own columns and those of earlier blocks in its group.
pub data Ordering {
  rows: Permutation,
  columns: Permutation,
  blocks: List<Block>,
  group_count: Size,
}

pub fn Ordering.new(pattern: Pattern, matching: Matching) -> Ordering {
  claim result.rows.original_at.size == pattern.columns_of.size
  claim result.columns.original_at.size == pattern.rows_of.size

  row_count = pattern.columns_of.size
  groups = strong_components(link(pattern, (_, _) => true))
  pieces = strong_components(dependencies(pattern, matching))

  // The pieces are already in an order that can be solved, and the sort keeps that in each group.
  var group_of = List.filled(pieces.count, 0)
  for node, piece in pieces.of_node { group_of[piece] = groups.of_node[node] }
  turns = Permutation.sorting(group_of)
  block_of = pieces.of_node.map(piece => Int(turns.place_of[piece]))

  (row_blocks, column_blocks) = (block_of[..row_count], block_of[row_count..])
  rows = order_side(row_blocks, row => matching.column_of[row])
  columns = order_side(column_blocks, column => matching.row_of[column].map(_ => Size(column)))
  blocks = measure(row_blocks, column_blocks, group_of.sorted())
  Ordering { rows, columns, blocks, group_count: groups.count }
}

// A graph of the rows and then the columns, in which each row leads to the columns it touches.
fn link(pattern: Pattern, leads_back: fn(Size, Size) -> Bool) -> Graph {
  row_count = pattern.columns_of.size
  var edges = Edges()
  for row in 0..row_count {
    for column in pattern.columns_of.neighbors(row) {
      edges.add(row, row_count + column)
      if leads_back(row, column) { edges.add(row_count + column, row) }
    }
  }

  Graph(row_count + pattern.rows_of.size, edges)
}

// A row needs the columns that it touches, and a column needs the row that solves for it. In a
// part that isn't square, no one row has that job, so a column needs all of its rows there.
fn dependencies(pattern: Pattern, matching: Matching) -> Graph {
  over = Set.of(matching.overdetermined(pattern).rows)
  under = Set.of(matching.underdetermined(pattern).columns)
  link(
    pattern,
    (row, column) => matching.row_of[column] == row or over.has(row) or under.has(column),
  )
}

// In each block, both sides go by their pivot's column, which puts the pivots on its diagonal.
// What has no pivot goes last.
fn order_side(blocks: [Int], pivot_column: fn(Int) -> Size?) -> Permutation {
  keys = List.filled_by(blocks.size, i => {
    column = pivot_column(i)
    (blocks[i], column is none, column else 0)
  })

  Permutation.sorting(keys)
}

fn measure(row_blocks: [Int], column_blocks: [Int], groups: [Int]) -> List<Block> {
  (rows, columns) = (spans(row_blocks, groups.size), spans(column_blocks, groups.size))
  List.filled_by(groups.size, i => Block { rows: rows[i], columns: columns[i], group: groups[i] })
}

fn spans(blocks: [Int], block_count: Size) -> List<Span> {
  var found = List.filled(block_count, Span { start: 0, size: 0 })
  for block in blocks { found[block].size += 1 }
  for block in 1..block_count { found[block].start = found[block - 1].end() }
  found
}

pub fn Ordering.block_of_row(self, row: Int) -> Size {
  claim if is_tiled(self) and 0 <= row < @rows.place_of.size {
    result < @blocks.size and @blocks[result].rows.has(@rows.place_of[row])
  }

  @blocks.partition_point(block => block.rows.end() <= @rows.place_of[row])
}

pub fn Ordering.block_of_column(self, column: Int) -> Size {
  claim if is_tiled(self) and 0 <= column < @columns.place_of.size {
    result < @blocks.size and @blocks[result].columns.has(@columns.place_of[column])
  }

  @blocks.partition_point(block => block.columns.end() <= @columns.place_of[column])
}

pub fn Ordering.rows_in(self, block: Block) -> List<Size> {
  claim are_members(result, block.rows, @rows) and result.is_sorted()

  members(block.rows, @rows)
}

pub fn Ordering.columns_in(self, block: Block) -> List<Size> {
  claim are_members(result, block.columns, @columns) and result.is_sorted()

  members(block.columns, @columns)
}

// These are just the rows or columns that the order puts in this span.
pub spec fn are_members(indexes: [Size], span: Span, order: Permutation) -> Bool {
  indexes.size == span.size
    and (every index in indexes { index < order.place_of.size })
    and every index, place in order.place_of { indexes.has(index) == span.has(place) }
}

fn members(span: Span, order: Permutation) -> List<Size> {
  claim are_members(result, span, order) and result.is_sorted()

  order.original_at[span.start..span.end()].sorted()
}
