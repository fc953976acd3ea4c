// What the page says about one dot: where it is, where it came from, and what part it plays.
import ../rules/analysis { Analysis }
import ../rules/cells { Cell }

pub fn position(found: Analysis, cell: Cell) -> Text {
  "({found.name(cell.row)}, {found.name(cell.column)})"
}

pub type Phrasing = after_position | alone

// Such as "on line 5" after a position, or "Line 5" alone.
pub fn origin(cell: Cell, phrasing: Phrasing) -> Text {
  "{before_line(phrasing, cell.is_mirrored)} {cell.line}"
}

table before_line(phrasing: Phrasing, is_mirrored: Bool) -> Str {
  :after_position | false => "on line"
  :after_position | true  => "mirrored from line"
  :alone          | false => "Line"
  :alone          | true  => "Mirrored from line"
}

// The lines of a dot's card.
pub fn facts(found: Analysis, index: Size) -> List<Text> {
  cell = found.matrix.cells[index]
  own = found.ordering.block_of_row(cell.row) + 1
  needed = found.ordering.block_of_column(cell.column) + 1

  others = if cell.copies > 1 { " and {cell.copies - 1} more" } else { "" }
  var lines: List<Text> = ["{origin(cell, :alone)}{others}"]
  if found.is_pivot(cell) {
    lines.push("Matched, in block {own}")
  } else if cell.is_nonzero() {
    lines.push(
      if own == needed { "In block {own}" } else { "Makes block {own} need block {needed}" }
    )
  }

  if found.flags[index] is some(kind) { lines.push(kind.label) }
  lines
}
