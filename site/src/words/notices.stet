// What the page says about how a file was read.
import ../rules/analysis { Analysis }
import ../rules/cells { Cell }
import ../rules/reader/listing { Note }

pub data Notice { key text: Text, is_warning: Bool = true }

// Nonzeros are stored in both triangles, and some nonzero is mirrored.
pub spec fn mirrors_both_triangles(cells: [Cell]) -> Bool {
  nonzeros = cells.filter(cell => cell.is_nonzero())
  (any cell in nonzeros { not cell.is_mirrored and cell.row > cell.column })
    and (any cell in nonzeros { not cell.is_mirrored and cell.row < cell.column })
    and any cell in nonzeros { cell.is_mirrored }
}

pub spec fn warns_of_mirroring(notice: Notice) -> Bool {
  notice.is_warning and notice.text.contains("The verdict includes")
}

// What someone needs to know about how the file was read, before they trust the verdict.
pub fn notices(found: Analysis) -> List<Notice> {
  // If nonzeros are stored in both triangles, none is mirrored without a warning that says so.
  claim if mirrors_both_triangles(found.matrix.cells) {
    any notice in result { warns_of_mirroring(notice) }
  }

  var all = found.notes.map(note => explain(found, note))
  if choice_warning(found) is some(warning) { all.push(warning) }
  if shape_warning(found) is some(warning) { all.push(warning) }
  if mirroring_warning(found) is some(warning) { all.push(warning) }
  all
}

fn choice_warning(found: Analysis) -> Notice? {
  if found.read_as == found.declared { return none }
  own = if found.declared == :general { "claims no symmetry" } else { "says {found.declared.word}" }
  Notice { text: "It's read as {found.read_as.word}, though the file {own}." }
}

fn shape_warning(found: Analysis) -> Notice? {
  if found.read_as == :general or found.matrix.is_square() { return none }
  Notice { text: "{the_claim(found)} is false, since it isn't square. Nothing was mirrored." }
}

fn mirroring_warning(found: Analysis) -> Notice? {
  claim if mirrors_both_triangles(found.matrix.cells) {
    result is some(warning) and warns_of_mirroring(warning)
  }

  cells = found.matrix.cells
  places = found.count_of(:false_symmetry)
  if places > 0 {
    return Notice {
      text: "{the_claim(found)} is false in {places.with_noun("place")}.{effect_of_mirroring(cells)}",
    }
  }

  if not is_mirroring_in_doubt(cells) { return none }
  Notice {
    text: "{the_claim(found)} may be false, since nonzeros are stored on both sides of the "
      + "diagonal.{effect_of_mirroring(cells)} Read it as general to see it as written.",
  }
}

fn the_claim(found: Analysis) -> Text { "The claim that it's {found.read_as.word}" }

fn effect_of_mirroring(cells: [Cell]) -> Text {
  claim if any cell in cells { cell.is_mirrored } { result.contains("The verdict includes") }

  mirrored = cells.count(cell => cell.is_mirrored)
  if mirrored == 0 { return "" }
  " The verdict includes {mirrored.with_noun("mirrored entry", "mirrored entries")}."
}

// A file that has both triangles may be a whole matrix under the wrong header.
fn is_mirroring_in_doubt(cells: [Cell]) -> Bool {
  cells.any(cell => cell.is_mirrored and cell.is_nonzero())
    and cells.any(cell => not cell.is_mirrored and cell.is_nonzero() and cell.row > cell.column)
    and cells.any(cell => not cell.is_mirrored and cell.is_nonzero() and cell.row < cell.column)
}

fn explain(found: Analysis, note: Note) -> Notice {
  counting = "Rows and columns count from {found.first_index}."
  match note {
    :wrong_count(promised) => Notice {
      text: "The size line promises {promised.with_noun("entry", "entries")}, but the file has "
        + "{found.entry_count.with_commas()}. Those are what was analyzed.",
    }
    :header_counts_from_zero => Notice {
      text: "Matrix Market counts from 1, but this file has an index of 0. {counting}",
    }
    :size_from_entries => Notice {
      text: "No size is given, so it's read as the smallest square that fits. For another, begin "
        + "with a line of the numbers of rows, columns and entries. {counting}",
      is_warning: false,
    }
    :size_from_line(line) => Notice {
      text: "Line {line} is read as the size, and not as an entry. {counting}",
      is_warning: false,
    }
    :size_from_comments => Notice {
      text: "The size comes from the “# rows:” and “# columns:” comments. {counting}",
      is_warning: false,
    }
    :entry_like_size(line) => Notice {
      text: "Line {line} is read as an entry, but may be meant as the size. For that, it has to be "
        + "three plain whole numbers that end with the count of the entries below it, which is "
        + "{found.entry_count - 1}.",
    }
    :entry_like_small_size(line, outside) => Notice {
      text: "Line {line} is read as an entry, but may be meant as the size. If so, "
        + "({outside.row}, {outside.column}), on line {outside.line}, is outside it.",
    }
    :order_from_titles(layout) => Notice {
      text: "As its titles say, each entry is read as {layout.shape()}.",
      is_warning: false,
    }
  }
}
