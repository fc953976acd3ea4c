// Chooses a view that brings a selection close enough to read.
import extra/gestures { Motion }
import extra/zoomable/zoom { Zoom }

import ../rules/analysis { Analysis }
import ../rules/blocks { Span }
import ../rules/causes { Cause }
import ../rules/dots { Dot }
import ../selection { Selection }
import ./scene { extents }

const least_cells_in_view = 40

pub fn frame(found: Analysis, selection: Selection, is_reordered: Bool) -> Zoom {
  (rows, columns) = match selection {
    :block(index) if is_reordered => {
      block = found.ordering.blocks[index]
      (block.rows, block.columns)
    }
    :dot(index, _) => {
      (row, column) = place_of(found.dots[index], is_reordered)
      (Span { start: row, size: 1 }, Span { start: column, size: 1 })
    }
    :cause(index) => around(found, found.causes[index], is_reordered)
    else => return Zoom()
  }

  (height, width) = (found.matrix.row_count, found.matrix.column_count)
  in_view = max(3 * max(rows.size, columns.size), least_cells_in_view)
  var close =
    Zoom(F64(max(height, width)) / F64(in_view), middle(columns, width), middle(rows, height))

  // A motion that goes nowhere pulls the matrix's edges back to the frame's, whatever its size.
  (across, down) = extents(found.matrix, 1000.0)
  close.follow(Motion { x: 500.0, y: 500.0 }, across, down, close.scale)
  close
}

fn place_of(dot: Dot, is_reordered: Bool) -> (Size, Size) {
  if is_reordered { (dot.row_place, dot.column_place) } else { (dot.cell.row, dot.cell.column) }
}

// The rows and the columns that hold a cause's members and all of their dots.
fn around(found: Analysis, cause: Cause, is_reordered: Bool) -> (Span, Span) {
  is_of_rows = cause.side == :rows
  order = if is_of_rows { found.ordering.rows } else { found.ordering.columns }
  along =
    covering(cause.members.map(index => if is_reordered { order.place_of[index] } else { index }))

  is_member = cause.side.mask(found.matrix, cause.members)
  var places = List<Size>()
  for dot in found.dots {
    if not is_member[cause.side.index_of(dot.cell)] { continue }
    (row, column) = place_of(dot, is_reordered)
    places.push(if is_of_rows { column } else { row })
  }

  // Members with no dots are shown where they cross the diagonal, which is the likeliest gap.
  if places.is_empty() {
    (own, other) = (cause.side.count_in(found.matrix), cause.side.other().count_in(found.matrix))
    places.push((along.start + along.size / 2) * other / own)
  }

  if is_of_rows { (along, covering(places)) } else { (covering(places), along) }
}

fn covering(places: [Size]) -> Span {
  (some(first), some(last)) = (places.min(), places.max()) else panic("a cause has a member")
  Span { start: first, size: last - first + 1 }
}

fn middle(span: Span, whole: Size) -> F64 { F64(span.start + span.end()) / F64(2 * whole) }
