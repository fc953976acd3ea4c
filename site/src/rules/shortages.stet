// What a matrix's causes have to show. The search only proposes them, and the check here decides,
// from nothing but the cells and the rank.
import ./causes { Cause, Side }
import ./matrix { Matrix }

// `touched` has just what the members' nonzeros touch, and that's too few for them.
pub spec fn is_cause(matrix: Matrix, cause: Cause) -> Bool {
  Cause { side, members, touched } = cause
  members.size > touched.size
    and members.all_distinct(index => index)
    and touched.all_distinct(index => index)
    and (every index in members { index < side.count_in(matrix) })
    and (every index in touched {
      any cell in matrix.cells {
        cell.is_nonzero() and members.has(side.index_of(cell)) and side.across(cell) == index
      }
    })
    and every cell in matrix.cells {
      if cell.is_nonzero() and members.has(side.index_of(cell)) { touched.has(side.across(cell)) }
    }
}

// No two on one side share a member, or anything that they touch.
pub spec fn are_apart(causes: [Cause]) -> Bool {
  every i, one in causes {
    every j, other in causes {
      if i != j and one.side == other.side {
        (every index in one.members { not other.members.has(index) })
          and every index in one.touched { not other.touched.has(index) }
      }
    }
  }
}

pub spec fn total_shortage(causes: [Cause], side: Side) -> Int {
  causes.sum(cause => if cause.side == side { cause.members.size - cause.touched.size } else { 0 })
}

// Where there are causes, they account for all that the rank is short by, so none is left out.
pub spec fn are_causes(matrix: Matrix, rank: Int, causes: [Cause]) -> Bool {
  if rank >= matrix.column_count { return causes.is_empty() }

  (every cause in causes { is_cause(matrix, cause) })
    and are_apart(causes)
    and total_shortage(causes, :rows) == matrix.row_count - rank
    and total_shortage(causes, :columns) == matrix.column_count - rank
}

pub fn check_causes(matrix: Matrix, rank: Size, causes: [Cause]) -> Bool {
  claim if result { are_causes(matrix, rank, causes) }

  if rank >= matrix.column_count { return causes.is_empty() }
  check_side(matrix, rank, causes, :rows) and check_side(matrix, rank, causes, :columns)
}

fn check_side(matrix: Matrix, rank: Size, causes: [Cause], side: Side) -> Bool {
  count = side.count_in(matrix)
  member_of = owners(causes, side, members_of, count) else return false
  touched_by = owners(causes, side, touched_of, side.other().count_in(matrix)) else return false

  var is_reached = List.filled(touched_by.size, false)
  for cell in matrix.cells {
    if not cell.is_nonzero() { continue }
    owner = member_of[side.index_of(cell)] else continue
    if touched_by[side.across(cell)] != owner { return false }
    is_reached[side.across(cell)] = true
  }

  var shortage = 0
  for cause in causes {
    if cause.side != side { continue }
    if cause.shortage() < 1 or not cause.touched.all(index => is_reached[index]) { return false }
    shortage += cause.shortage()
  }

  shortage == count - rank
}

fn members_of(cause: Cause) -> [Size] { cause.members }

fn touched_of(cause: Cause) -> [Size] { cause.touched }

// Which of this side's causes lists each index up to `count`, unless one is listed twice.
fn owners(causes: [Cause], side: Side, listed: fn(Cause) -> [Size], count: Size) -> List<Size?>? {
  var found: List<Size?> = List.filled(count, none)
  for owner, cause in causes {
    if cause.side != side { continue }
    for index in listed(cause) {
      if index >= count or found[index] is not none { return none }
      found[index] = owner
    }
  }

  found
}
