// Chooses a view that brings a selection close enough to read.
import extra/gestures { Motion }
import extra/zoomable/zoom { Zoom }

import ../rules/analysis { Analysis }
import ../rules/blocks { Span }
import ../selection { Selection }
import ./scene { extents }

const least_cells_in_view = 40

pub fn frame(found: Analysis, selection: Selection, is_reordered: Bool) -> Zoom {
  (rows, columns) = match selection {
    :block(index) if is_reordered => {
      block = found.ordering.blocks[index]
      (block.rows, block.columns)
    }
    :dot(index, _) => {
      dot = found.dots[index]
      (row, column) = if is_reordered {
        (dot.row_place, dot.column_place)
      } else {
        (dot.cell.row, dot.cell.column)
      }

      (Span { start: row, size: 1 }, Span { start: column, size: 1 })
    }
    else => return Zoom()
  }

  (height, width) = (found.matrix.row_count, found.matrix.column_count)
  in_view = max(3 * max(rows.size, columns.size), least_cells_in_view)
  var close =
    Zoom(F64(max(height, width)) / F64(in_view), middle(columns, width), middle(rows, height))

  // A motion that goes nowhere pulls the matrix's edges back to the frame's, whatever its size.
  (across, down) = extents(found.matrix, 1000.0)
  close.follow(Motion { x: 500.0, y: 500.0 }, across, down, close.scale)
  close
}

fn middle(span: Span, whole: Size) -> F64 { F64(span.start + span.end()) / F64(2 * whole) }
