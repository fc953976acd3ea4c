// Which dots a download lists. Block order moves rows and columns separately, so a matrix that's
// read with a symmetry may not have it there, and then one triangle would be another matrix.
import ./analysis { Analysis }
import ./dots { Dot }
import ./symmetry { Symmetry }

// The symmetry that a file's header names, and the dots that it lists.
pub data Storage { symmetry: Symmetry, listed: List<Dot> }

// The short form, unless that would add, lose or change an entry.
pub fn storage_of(found: Analysis) -> Storage {
  symmetry = found.claimed
  if symmetry != :general and found.matrix.is_square() and has_symmetry(found.dots, symmetry) {
    Storage { symmetry, listed: found.dots.filter(dot => dot.row_place >= dot.column_place) }
  } else {
    Storage { symmetry: :general, listed: found.dots }
  }
}

fn has_symmetry(dots: [Dot], symmetry: Symmetry) -> Bool {
  values = Map.of(dots, dot => ((dot.row_place, dot.column_place), dot.cell.value))
  dots.all(dot => {
    if dot.row_place == dot.column_place { return may_be_on_diagonal(dot, symmetry) }
    across = values.get((dot.column_place, dot.row_place)) else return false
    dot.cell.value.agrees_with(symmetry.reflect(across))
  })
}

// The file's own diagonal is passed on even if it's wrong, but reordering mustn't make it so.
fn may_be_on_diagonal(dot: Dot, symmetry: Symmetry) -> Bool {
  value = dot.cell.value
  if dot.cell.is_diagonal() { return true }
  if symmetry == :skew { value.is_zero() } else { value.agrees_with(symmetry.reflect(value)) }
}
