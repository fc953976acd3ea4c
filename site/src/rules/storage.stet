// Which dots a download lists. Block order moves rows and columns separately, so a matrix that's
// read with a symmetry may not have it there, and then one triangle would be another matrix.
import ./analysis { Analysis }
import ./dots { Dot }
import ./symmetry { Symmetry, opposite }

// The symmetry that a file's header names, and the dots that it lists.
pub type Storage { pub readonly symmetry: Symmetry, pub readonly listed: List<Dot> }
  claim @symmetry == :general or every dot in @listed { dot.row_place >= dot.column_place }

// `image` is across the diagonal from `dot`, with the value that the symmetry gives it.
pub spec fn is_image_of(image: Dot, dot: Dot, symmetry: Symmetry) -> Bool {
  image.row_place == dot.column_place
    and image.column_place == dot.row_place
    and image.cell.value.agrees_with(opposite(dot.cell.value, symmetry))
}

// The dots have the symmetry where they're placed, apart from any fault in the file's own diagonal.
pub spec fn keep(dots: [Dot], symmetry: Symmetry) -> Bool {
  every dot in dots {
    if dot.row_place != dot.column_place {
      any other in dots { is_image_of(dot, other, symmetry) }
    } else if dot.cell.row != dot.cell.column {
      is_image_of(dot, dot, symmetry) and (symmetry != :skew or not dot.cell.is_nonzero())
    }
  }
}

// The short form, unless that would add, lose or change an entry.
pub fn storage_of(found: Analysis) -> Storage {
  spec is_kept = found.matrix.is_square() and keep(found.dots, found.read_as)
  claim result.symmetry == (if is_kept { found.read_as } else { :general })
  claim if result.symmetry == :general {
    identical(result.listed, found.dots)
  } else {
    identical(result.listed, found.dots.filter(dot => dot.row_place >= dot.column_place))
  }

  // Whoever mirrors what's listed gets back each dot that was left out, and no other.
  claim every dot in found.dots {
    any given in result.listed {
      identical(given, dot)
        or (result.symmetry != :general and is_image_of(dot, given, result.symmetry))
    }
  }

  claim result.symmetry == :general or every given in result.listed {
    given.row_place == given.column_place
      or any dot in found.dots { is_image_of(dot, given, result.symmetry) }
  }

  symmetry = found.read_as
  if symmetry != :general and found.matrix.is_square() and has_symmetry(found.dots, symmetry) {
    Storage { symmetry, listed: found.dots.filter(dot => dot.row_place >= dot.column_place) }
  } else {
    Storage { symmetry: :general, listed: found.dots }
  }
}

fn has_symmetry(dots: [Dot], symmetry: Symmetry) -> Bool {
  proved require every a in dots {
    every b in dots {
      if a.row_place == b.row_place and a.column_place == b.column_place { identical(a, b) }
    }
  }

  claim result == keep(dots, symmetry)

  values = Map.of(dots, dot => ((dot.row_place, dot.column_place), dot.cell.value))
  dots.all(dot => {
    if dot.row_place == dot.column_place { return may_be_on_diagonal(dot, symmetry) }
    across = values.get((dot.column_place, dot.row_place)) else return false
    dot.cell.value.agrees_with(symmetry.reflect(across))
  })
}

// The file's own diagonal is passed on even if it's wrong, but reordering mustn't make it so.
fn may_be_on_diagonal(dot: Dot, symmetry: Symmetry) -> Bool {
  value = dot.cell.value
  if dot.cell.is_diagonal() { return true }
  if symmetry == :skew { value.is_zero() } else { value.agrees_with(symmetry.reflect(value)) }
}
