import ../rules/analysis { Analysis }
import ./marks { Marks }

// It lists only the marks that this matrix has.
pub view Legend(found: Analysis, marks: Marks, shows_shapes: Bool) {
  <ul class="legend" aria-label="Legend">
    <li>
      <i></i>if found.ordering.group_count > 1 { "Nonzero, by group" } else { "Nonzero" }
    </li>
    if shows_shapes { <li><i class="matched"></i>"Matched"</li> }
    if found.matrix.cells.any(cell => cell.is_mirrored) {
      <li><i class="mirrored"></i>"Mirrored"</li>
    }
    if not marks.is_empty() {
      <li><i class="crowded"></i>"Too few {marks.side.other().name}"</li>
    }
    if found.nonzero_count() < found.dots.size { <li><i class="zero"></i>"Stored zero"</li> }
    if not found.findings.is_empty() { <li><i class="flagged"></i>"Flagged"</li> }
  </ul>
}
