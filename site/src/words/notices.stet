// What the page says about how a file was read.
import ../rules/analysis { Analysis }
import ../rules/cells { Cell }
import ../rules/reader/listing { Note }

pub data Notice { key text: Text, is_warning: Bool = true }

// What someone needs to know about how the file was read, before they trust the verdict.
pub fn notices(found: Analysis) -> List<Notice> {
  // If nonzeros are stored in both triangles, none is mirrored without a warning that says so.
  spec nonzeros = found.matrix.cells.filter(cell => cell.is_nonzero())
  spec has_lower = any cell in nonzeros { not cell.is_mirrored and cell.row > cell.column }
  spec has_upper = any cell in nonzeros { not cell.is_mirrored and cell.row < cell.column }
  claim if has_lower and has_upper and any cell in nonzeros { cell.is_mirrored } {
    any notice in result {
      notice.is_warning and notice.text.contains("The verdict includes")
    }
  }

  var all = found.notes.map(note => explain(found, note))
  if found.read_as != found.declared {
    own = if found.declared == :general {
      "claims no symmetry"
    } else {
      "says {found.declared.word}"
    }

    all.push(Notice { text: "It's read as {found.read_as.word}, though the file {own}." })
  }

  claim_is_false = "The claim that it's {found.read_as.word} is false"
  if found.read_as != :general and not found.matrix.is_square() {
    all.push(Notice { text: "{claim_is_false}, since it isn't square. Nothing was mirrored." })
  }

  places = found.count_of(:false_symmetry)
  mirrored = found.matrix.cells.count(cell => cell.is_mirrored)
  added = mirrored.with_noun("mirrored entry", "mirrored entries")
  effect = if mirrored > 0 { " The verdict includes {added}." } else { "" }
  prove if any cell in nonzeros { cell.is_mirrored } { mirrored > 0 }
  if places > 0 {
    all.push(Notice { text: "{claim_is_false} in {places.with_noun("place")}.{effect}" })
    prove if mirrored > 0 { all[all.size - 1].text.contains("The verdict includes") }
  } else if is_mirroring_in_doubt(found.matrix.cells) {
    all.push(Notice {
      text: "The claim that it's {found.read_as.word} may be false, since nonzeros are stored on "
        + "both sides of the diagonal.{effect} Read it as general to see it as written.",
    })

    prove all[all.size - 1].text.contains("The verdict includes")
  }

  all
}

// A file that has both triangles may be a whole matrix under the wrong header.
fn is_mirroring_in_doubt(cells: [Cell]) -> Bool {
  cells.any(cell => cell.is_mirrored and cell.is_nonzero())
    and cells.any(cell => not cell.is_mirrored and cell.is_nonzero() and cell.row > cell.column)
    and cells.any(cell => not cell.is_mirrored and cell.is_nonzero() and cell.row < cell.column)
}

fn explain(found: Analysis, note: Note) -> Notice {
  counting = "Rows and columns count from {found.first_index}."
  match note {
    :wrong_count(promised) => Notice {
      text: "The size line promises {promised.with_noun("entry", "entries")}, but the file has "
        + "{found.entry_count.with_commas()}. Those are what was analyzed.",
    }
    :header_counts_from_zero => Notice {
      text: "Matrix Market counts from 1, but this file has an index of 0. {counting}",
    }
    :size_from_entries => Notice {
      text: "No size is given, so it's read as the smallest square that fits. For another, begin "
        + "with a line of the numbers of rows, columns and entries. {counting}",
      is_warning: false,
    }
    :size_from_line(line) => Notice {
      text: "Line {line} is read as the size, and not as an entry. {counting}",
      is_warning: false,
    }
    :size_from_comments => Notice {
      text: "The size comes from the “# rows:” and “# columns:” comments. {counting}",
      is_warning: false,
    }
    :entry_like_size(line) => Notice {
      text: "Line {line} is read as an entry, but may be meant as the size. For that, it has to be "
        + "three plain whole numbers that end with the count of the entries below it, which is "
        + "{found.entry_count - 1}.",
    }
    :entry_like_small_size(line, outside) => Notice {
      text: "Line {line} is read as an entry, but may be meant as the size. If so, "
        + "({outside.row}, {outside.column}), on line {outside.line}, is outside it.",
    }
    :order_from_titles(layout) => Notice {
      text: "As its titles say, each entry is read as {layout.shape()}.",
      is_warning: false,
    }
  }
}
