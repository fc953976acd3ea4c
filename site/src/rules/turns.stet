// What it means that blocks can be solved in turn. The search only proposes an ordering, and the
// check here decides, from the dots as they're drawn.
import ./blocks { Block, Ordering, Span }
import ./dots { Dot }

// Along this side, the blocks follow one another, and each place up to `count` is in just one.
pub spec fn tile(blocks: [Block], side: fn(Block) -> Span, count: Int) -> Bool {
  blocks.sum(block => side(block).size) == count
    and (every block in blocks { side(block).end() <= count })
    and (every place in 0..count {
      any block in blocks { side(block).has(place) }
    })
    and every later in 0..blocks.size {
      every earlier in 0..later { side(blocks[earlier]).end() <= side(blocks[later]).start }
    }
}

pub spec fn is_tiled(ordering: Ordering) -> Bool {
  tile(ordering.blocks, rows_of, ordering.rows.original_at.size)
    and tile(ordering.blocks, columns_of, ordering.columns.original_at.size)
}

pub fn rows_of(block: Block) -> Span { block.rows }

pub fn columns_of(block: Block) -> Span { block.columns }

// No block or group is empty, and a group's blocks are together.
pub spec fn are_grouped(blocks: [Block], group_count: Int) -> Bool {
  (every block in blocks {
    block.rows.size + block.columns.size > 0 and block.group < group_count
  })
    and (every group in 0..group_count {
      any block in blocks { block.group == group }
    })
    and every later in 0..blocks.size {
      every earlier in 0..later { blocks[earlier].group <= blocks[later].group }
    }
}

// No block needs a later one, or one in another group.
pub spec fn go_in_turn(blocks: [Block], dots: [Dot]) -> Bool {
  every dot in dots {
    every own in 0..blocks.size {
      every needed in 0..blocks.size {
        if dot.cell.is_nonzero()
            and blocks[own].rows.has(dot.row_place)
            and blocks[needed].columns.has(dot.column_place) {
          needed <= own and blocks[needed].group == blocks[own].group
        }
      }
    }
  }
}

// From its top left corner, the block's diagonal is all nonzeros.
pub spec fn has_diagonal(block: Block, dots: [Dot]) -> Bool {
  every place in block.rows.start..block.rows.start + block.diagonal_size() {
    is_pivot_at(place, block, dots)
  }
}

pub spec fn is_pivot_at(row_place: Int, block: Block, dots: [Dot]) -> Bool {
  column_place = block.columns.start + row_place - block.rows.start
  any dot in dots {
    dot.cell.is_nonzero() and dot.row_place == row_place and dot.column_place == column_place
  }
}

pub spec fn is_solved_in_turn(ordering: Ordering, dots: [Dot], rank: Int) -> Bool {
  blocks = ordering.blocks
  is_tiled(ordering)
    and are_grouped(blocks, ordering.group_count)
    and go_in_turn(blocks, dots)
    and (every block in blocks { has_diagonal(block, dots) })
    and blocks.sum(block => block.diagonal_size()) == rank
}

pub fn check_turns(ordering: Ordering, dots: [Dot], rank: Size) -> Bool {
  claim if result { is_solved_in_turn(ordering, dots, rank) }

  blocks = ordering.blocks
  row_owners = owners(blocks, rows_of, ordering.rows.original_at.size) else return false
  column_owners = owners(blocks, columns_of, ordering.columns.original_at.size) else return false
  check_groups(blocks, ordering.group_count)
    and check_links(blocks, dots, row_owners, column_owners)
    and check_diagonals(blocks, dots, row_owners)
    and blocks.sum(block => block.diagonal_size()) == rank
}

// Which block has each place along this side, unless they leave a gap or overlap.
fn owners(blocks: [Block], side: fn(Block) -> Span, count: Size) -> List<Size>? {
  claim if result is some(found) {
    tile(blocks, side, count) and found.size == count and every index, block in blocks {
      every place in side(block).start..side(block).end() { found[place] == index }
    }
  }

  var found = List<Size>()
  for index, block in blocks {
    invariant every earlier in 0..index {
      side(blocks[earlier]).end() <= found.size
        and every place in side(blocks[earlier]).start..side(blocks[earlier]).end() {
          found[place] == earlier
        }
    }

    invariant every place, owner in found { owner < index and side(blocks[owner]).has(place) }

    span = side(block)
    if span.start != found.size or span.end() > count { return none }
    found.grow_by(span.size, index)
  }

  if found.size == count { found } else { none }
}

fn check_groups(blocks: [Block], group_count: Size) -> Bool {
  claim if result { are_grouped(blocks, group_count) }

  var seen = 0
  for index, block in blocks {
    invariant every earlier in 0..index { blocks[earlier].group < seen }
    invariant every group in 0..seen {
      any other in blocks { other.group == group }
    }

    if block.group == seen { seen += 1 }
    if block.group != seen - 1 or block.rows.size + block.columns.size == 0 { return false }
  }

  seen == group_count
}

fn check_links(blocks: [Block], dots: [Dot], row_owners: [Size], column_owners: [Size]) -> Bool {
  proved require every index, block in blocks {
    (every place in block.rows.start..block.rows.end() { row_owners.get(place) == index })
      and every place in block.columns.start..block.columns.end() {
        column_owners.get(place) == index
      }
  }

  claim if result { go_in_turn(blocks, dots) }

  for dot in dots {
    if not dot.cell.is_nonzero() { continue }
    (own, needed) = (row_owners[dot.row_place], column_owners[dot.column_place])
    if needed > own or blocks[needed].group != blocks[own].group { return false }
  }

  true
}

fn check_diagonals(blocks: [Block], dots: [Dot], row_owners: [Size]) -> Bool {
  proved require every index, block in blocks {
    every place in block.rows.start..block.rows.end() { row_owners.get(place) == index }
  }

  claim if result {
    every block in blocks { has_diagonal(block, dots) }
  }

  var has_pivot = List.filled(row_owners.size, false)
  for dot in dots {
    invariant every place, is_set in has_pivot {
      if is_set {
        row_owners[place] < blocks.size and is_pivot_at(place, blocks[row_owners[place]], dots)
      }
    }

    block = blocks[row_owners[dot.row_place]]
    is_on_diagonal = dot.column_place - block.columns.start == dot.row_place - block.rows.start
    if is_on_diagonal and dot.cell.is_nonzero() { has_pivot[dot.row_place] = true }
  }

  for block in blocks {
    for place in block.rows.start..block.rows.start + block.diagonal_size() {
      if not has_pivot[place] { return false }
    }
  }

  true
}
