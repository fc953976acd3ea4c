// Why a matrix has no unique solution: rows that touch too few columns, and columns too few rows.
import ./blocks { Ordering }
import ./cells { Cell }
import ./matrix { Matrix }

pub table Side | noun: Str {
  rows         | "row"
  columns      | "column"
}

pub fn Side.other(self) -> Side {
  if self == :rows { :columns } else { :rows }
}

pub fn Side.index_of(self, cell: Cell) -> Size {
  if self == :rows { cell.row } else { cell.column }
}

pub fn Side.across(self, cell: Cell) -> Size {
  if self == :rows { cell.column } else { cell.row }
}

pub fn Side.count_in(self, matrix: Matrix) -> Size {
  if self == :rows { matrix.row_count } else { matrix.column_count }
}

// Whether each row or column of this side is one of `indexes`.
pub fn Side.mask(self, matrix: Matrix, indexes: [Size]) -> List<Bool> {
  claim every index, is_in in result { is_in == indexes.has(index) }

  var mask = List.filled(@count_in(matrix), false)
  for index in indexes { mask[index] = true }
  mask
}

// The members are on `side`, and what they touch is on the other.
pub data Cause { side: Side, members: List<Size>, touched: List<Size> }

pub fn Cause.shortage(self) -> Int { @members.size - @touched.size }

// Those that touch fewer come first, then rows before columns, and then the lowest member decides.
pub spec fn are_simplest_first(causes: [Cause]) -> Bool {
  (every cause in causes { cause.members.is_sorted() and cause.touched.is_sorted() })
    and every later in 0..causes.size {
      every earlier in 0..later { may_precede(causes[earlier], causes[later]) }
    }
}

pub spec fn may_precede(one: Cause, other: Cause) -> Bool {
  if one.touched.size != other.touched.size { return one.touched.size < other.touched.size }
  if one.side != other.side { return one.side == :rows }
  one.members.first() is some(lowest) and every member in other.members { lowest <= member }
}

// A block that isn't square is the loose rows or columns that are linked, with all that they touch.
// So each is a cause, except that the empty rows are one together, and so are the empty columns.
pub fn find_causes(ordering: Ordering, rank: Size) -> List<Cause> {
  claim are_simplest_first(result)

  if rank == ordering.columns.original_at.size { return [] }

  var causes = List<Cause>(), empty_rows = List<Size>(), empty_columns = List<Size>()
  for block in ordering.blocks {
    invariant every cause in causes { cause.members.is_sorted() and cause.touched.is_sorted() }

    if block.columns.size == 0 {
      empty_rows.push(ordering.rows.original_at[block.rows.start])
    } else if block.rows.size == 0 {
      empty_columns.push(ordering.columns.original_at[block.columns.start])
    } else if block.shape() != :square {
      (rows, columns) = (ordering.rows_in(block), ordering.columns_in(block))
      causes.push(
        if block.shape() == :overdetermined {
          Cause { side: :rows, members: rows, touched: columns }
        } else {
          Cause { side: :columns, members: columns, touched: rows }
        }
      )
    }
  }

  causes.push(Cause { side: :rows, members: empty_rows.sorted(), touched: [] })
  causes.push(Cause { side: :columns, members: empty_columns.sorted(), touched: [] })
  causes.retain(cause => not cause.members.is_empty())
  causes.sort_by(cause => (cause.touched.size, cause.side == :columns, cause.members[0]))
  causes
}
