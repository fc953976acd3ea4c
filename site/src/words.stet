// How an analysis is put into English.
import ./rules/analysis { Analysis }
import ./rules/causes { Cause, Side }
import ./rules/cells { Cell }
import ./rules/evidence { Witness }

part proofs/words

const max_runs_in_a_sentence = 12

pub fn headline(found: Analysis) -> Str {
  claim (result == "Structurally singular") == (found.verdict is :singular(_))
  claim (result == "Structurally nonsingular")
    == (found.rank == found.matrix.row_count and found.rank == found.matrix.column_count)

  if found.verdict is :singular(_) { return "Structurally singular" }
  if found.matrix.is_square() { return "Structurally nonsingular" }
  if found.matrix.spare_rows() > 0 {
    "More equations than unknowns"
  } else {
    "More unknowns than equations"
  }
}

pub fn explanation(found: Analysis) -> Text {
  matrix = found.matrix
  if found.verdict is :singular(witness) { return shortage(witness, matrix.spare_rows()) }
  if matrix.is_square() {
    "Every row can be matched to a column of its own, so the zeros alone don't rule out a unique "
      + "solution. The values still might."
  } else if matrix.spare_rows() > 0 {
    "Every column can be matched to a row of its own, so the zeros alone don't rule out a unique "
      + "least-squares solution. The values still might."
  } else {
    spare = (matrix.column_count - matrix.row_count).with_noun("column")
    "Every row can be matched to a column of its own, but that leaves {spare} over, so no "
      + "solution is unique."
  }
}

fn shortage(witness: Witness, spare_rows: Int) -> Text {
  rows = witness.rows.size.with_noun("row touches", "rows touch")
  count = witness.columns.size
  columns = if count == 0 { "no columns" } else { "only {count.with_noun("column")}" }
  shape = if spare_rows == 0 {
    ""
  } else {
    ", and the matrix has just {spare_rows.with_noun("row")} to spare"
  }

  "{rows} {columns}{shape}. Whatever the nonzero values are, there's no unique solution."
}

// How many causes there are, and the first of them if it leads.
pub fn causes(found: Analysis) -> Text? {
  first = try found.causes.first()
  is_alone = found.causes.size == 1
  count = "There {if is_alone { "is" } else { "are" }} {found.causes.size.with_noun("cause")}."
  if not found.leads_with_cause() { return count }
  "{count} {if is_alone { "It" } else { "The first" }} is {cause_clause(first, found.first_index)}."
}

// Such as "short by 1: rows 3, 4 touch column 1 (2 rows, 1 column)".
pub fn cause_clause(cause: Cause, first_index: Int) -> Text {
  Cause { side, members, touched } = cause
  verb = if members.size == 1 { "touches" } else { "touch" }
  "short by {cause.shortage().with_commas()}: "
    + "{named(side, members, first_index)} {verb} {named(side.other(), touched, first_index)} "
    + "({members.size.with_noun(side.noun)}, {touched.size.with_noun(side.other().noun)})"
}

fn named(side: Side, indexes: [Size], first_index: Int) -> Text {
  if indexes.is_empty() { return "no {side.name}" }
  noun = if indexes.size == 1 { side.noun } else { side.name }
  "{noun} {ranges(indexes, first_index, most_runs: max_runs_in_a_sentence)}"
}

// The second rank, and what it says about the stored zeros.
pub fn blame(found: Analysis) -> Text? {
  second = try found.second_rank
  meaning = if second == found.matrix.column_count {
    "That equals the number of columns, so other values at those places could mend it."
  } else if second > found.rank {
    "That's higher, but still too low, so the stored zeros are only partly to blame."
  } else {
    "That's no higher, so the stored zeros aren't to blame."
  }

  "If every stored zero were a nonzero, the rank would be {second.with_commas()}. {meaning}"
}

// The numbers that someone reads in a text such as "1–4, 7, 8".
pub spec fn numbers_in(text: [u8]) -> [Int] {
  text.parts(',').flat_map(piece => numbers_in_piece(piece))
}

pub spec fn numbers_in_piece(piece: [u8]) -> [Int] {
  piece.parts(' ').flat_map(word => numbers_in_word(word))
}

pub spec fn numbers_in_word(word: [u8]) -> [Int] {
  dash = word.find_bytes("–")
  first = parsed_int(if dash is some(at) { word[..at] } else { word }) else return []
  last = parsed_int(if dash is some(at) { word[at + "–".size..] } else { word }) else return []
  range_list(first, last + 1)
}

// Sorted rows or columns, as the file numbers them: "1–4, 7, 8". It stops after `most_runs`.
pub fn ranges(indexes: [Size], first_index: Int, most_runs: Size? = none) -> Text {
  // It names each one and no other, unless it says that it was cut short.
  spec numbers = indexes.map(index => index + first_index)
  claim numbers_in(result) == numbers
    or (most_runs is not none
      and result.ends_with("…")
      and numbers_in(result).is_prefix_of(numbers))

  if indexes.is_empty() { return "none" }
  var parts = List<Text>(), start = 0
  for i, index in indexes {
    invariant 0 <= start <= i and (i < indexes.size or start == i)
    invariant numbers_in(parts.join(", ")) == numbers[..start]
    invariant every at in start..min(i + 1, indexes.size) {
      indexes[at] == indexes[start] + at - start
    }

    proof reads_on(parts.join(", "), "…")
    if parts.size == most_runs { return "{parts.join(", ")}, …" }
    if indexes.get(i + 1) == index + 1 { continue }
    run = run_of(indexes[start] + first_index, index + first_index)
    proof reads_last_part(parts, run)
    prove numbers_in(run) == numbers[start..i + 1]
    parts.push(run)
    start = i + 1
  }

  parts.join(", ")
}

fn run_of(from: Int, to: Int) -> Text {
  claim numbers_in(result) == range_list(from, to + 1)

  proof reads_number(from)
  proof reads_on("{from}", "{to}")
  proof reads_range(from, to)
  match to - from {
    0 => "{from}"
    1 => "{from}, {to}"
    else => "{from}–{to}"
  }
}

// The line under the file's name.
pub fn summary(found: Analysis) -> Text {
  size = "{found.matrix.row_count.with_commas()} × {found.matrix.column_count.with_commas()}"
  "{size} · {found.field.name} · {found.entry_count.with_noun("entry", "entries")} listed"
}

// Where a dot came from, and what part it plays.
pub fn facts(found: Analysis, index: Size) -> List<Text> {
  cell = found.matrix.cells[index]
  own = found.ordering.block_of_row(cell.row) + 1
  needed = found.ordering.block_of_column(cell.column) + 1

  var lines: List<Text> = [origin(cell)]
  if found.is_pivot(cell) {
    lines.push("Matched, in block {own}")
  } else if cell.is_nonzero() {
    lines.push(
      if own == needed { "In block {own}" } else { "Makes block {own} need block {needed}" }
    )
  }

  if found.flags[index] is some(kind) { lines.push(kind.label) }
  lines
}

fn origin(cell: Cell) -> Text {
  others = if cell.copies > 1 { " and {cell.copies - 1} more" } else { "" }
  "{if cell.is_mirrored { "Mirrored from line" } else { "Line" }} {cell.line}{others}"
}
