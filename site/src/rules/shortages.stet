// What a matrix's causes have to show. The search only proposes them, and the check here decides,
// from nothing but the cells and the rank.
import ./causes { Cause, Side }
import ./cells { Cell }
import ./matrix { Matrix }

// `touched` has just what the members' nonzeros touch, and that's too few for them.
pub spec fn is_cause(matrix: Matrix, cause: Cause) -> Bool {
  Cause { side, members, touched } = cause
  members.size > touched.size
    and members.all_distinct(index => index)
    and touched.all_distinct(index => index)
    and (every index in members {
      index < if side == :rows { matrix.row_count } else { matrix.column_count }
    })
    and (every index in touched {
      any cell in matrix.cells {
        cell.is_nonzero() and members.has(near(cell, side)) and far(cell, side) == index
      }
    })
    and every cell in matrix.cells {
      if cell.is_nonzero() and members.has(near(cell, side)) { touched.has(far(cell, side)) }
    }
}

// A cell's index on the members' side, and on the other.
pub spec fn near(cell: Cell, side: Side) -> Size {
  if side == :rows { cell.row } else { cell.column }
}

pub spec fn far(cell: Cell, side: Side) -> Size {
  if side == :rows { cell.column } else { cell.row }
}

// No two on this side share a member, or anything that they touch.
pub spec fn are_apart(causes: [Cause], side: Side) -> Bool {
  every i, one in causes {
    every j, other in causes {
      if i != j and one.side == side and other.side == side {
        (every index in one.members { not other.members.has(index) })
          and every index in one.touched { not other.touched.has(index) }
      }
    }
  }
}

pub spec fn total_shortage(causes: [Cause], side: Side) -> Int {
  causes.sum(cause => if cause.side == side { cause.members.size - cause.touched.size } else { 0 })
}

// Where there are causes, they account for all that the rank is short by, so none is left out.
pub spec fn are_causes(matrix: Matrix, rank: Int, causes: [Cause]) -> Bool {
  if rank >= matrix.column_count { return causes.is_empty() }

  (every cause in causes { is_cause(matrix, cause) })
    and are_apart(causes, :rows)
    and are_apart(causes, :columns)
    and total_shortage(causes, :rows) == matrix.row_count - rank
    and total_shortage(causes, :columns) == matrix.column_count - rank
}

pub fn check_causes(matrix: Matrix, rank: Size, causes: [Cause]) -> Bool {
  claim if result { are_causes(matrix, rank, causes) }

  if rank >= matrix.column_count { return causes.is_empty() }
  check_side(matrix, rank, causes, :rows) and check_side(matrix, rank, causes, :columns)
}

fn check_side(matrix: Matrix, rank: Size, causes: [Cause], side: Side) -> Bool {
  claim if result {
    every cause in causes {
      if cause.side == side { is_cause(matrix, cause) }
    }
  }

  claim if result { are_apart(causes, side) }
  claim if result { total_shortage(causes, side) == side.count_in(matrix) - rank }

  count = side.count_in(matrix)
  member_of = owners(causes, side, members_of, count) else return false
  touched_by = owners(causes, side, touched_of, side.other().count_in(matrix)) else return false
  is_reached = reached(matrix, side, member_of, touched_by) else return false

  var shortage = 0
  for cause in causes {
    if cause.side != side { continue }
    if cause.shortage() < 1 or not cause.touched.all(index => is_reached[index]) { return false }
    shortage += cause.shortage()
  }

  shortage == count - rank
}

// What the members' nonzeros reach, unless one reaches something that its own cause doesn't list.
fn reached(matrix: Matrix, side: Side, member_of: [Size?], touched_by: [Size?]) -> List<Bool>? {
  claim if result is not none {
    every cell in matrix.cells {
      if cell.is_nonzero() and member_of.get(near(cell, side)) is some(some(owner)) {
        touched_by.get(far(cell, side)) == some(some(owner))
      }
    }
  }

  claim if result is some(found) {
    found.size == touched_by.size and every index, is_reached in found {
      if is_reached {
        any cell in matrix.cells {
          cell.is_nonzero()
            and far(cell, side) == index
            and member_of.get(near(cell, side)) == some(touched_by[index])
        }
      }
    }
  }

  var is_reached = List.filled(touched_by.size, false)
  for cell in matrix.cells {
    if not cell.is_nonzero() { continue }
    owner = member_of[side.index_of(cell)] else continue
    if touched_by[side.across(cell)] != owner { return none }
    is_reached[side.across(cell)] = true
  }

  is_reached
}

fn members_of(cause: Cause) -> [Size] { cause.members }

fn touched_of(cause: Cause) -> [Size] { cause.touched }

// Which of this side's causes lists each index up to `count`, unless one is listed twice.
fn owners(causes: [Cause], side: Side, listed: fn(Cause) -> [Size], count: Size) -> List<Size?>? {
  claim if result is some(found) {
    found.size == count and every owner, cause in causes {
      if cause.side == side { owns(found, owner, listed(cause)) }
    }
  }

  var found: List<Size?> = List.filled(count, none)
  for owner, cause in causes {
    if cause.side == side and not assign(edit found, owner, listed(cause)) { return none }
  }

  found
}

// These indexes are all different, and are just those that `owner` has.
spec fn owns(owners: [Size?], owner: Int, indexes: [Size]) -> Bool {
  indexes.all_distinct(index => index)
    and (every index in indexes { index < owners.size })
    and every index, held in owners {
      (held is some(holder) and holder == owner) == indexes.has(index)
    }
}

fn assign(edit found: List<Size?>, owner: Size, indexes: [Size]) -> Bool {
  claim found.size == old found.size
  claim if result {
    indexes.all_distinct(index => index)
      and (every index in indexes { index < found.size and (old found)[index] is none })
      and every index, held in found {
        held == if indexes.has(index) { some(owner) } else { (old found)[index] }
      }
  }

  for index in indexes {
    if index >= found.size or found[index] is not none { return false }
    found[index] = owner
  }

  true
}
