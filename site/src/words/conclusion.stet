// What the page says about the matrix as a whole: its size, its verdict and its causes.
import ../rules/analysis { Analysis }
import ../rules/causes { Cause, Side }
import ../rules/evidence { Witness }
import ./numbers { ranges }

const max_runs_in_a_sentence = 12

// The line under the file's name.
pub fn summary(found: Analysis) -> Text {
  size = "{found.matrix.row_count.with_commas()} × {found.matrix.column_count.with_commas()}"
  "{size} · {found.field.name} · {found.entry_count.with_noun("entry", "entries")} listed"
}

pub fn headline(found: Analysis) -> Str {
  claim (result == "Structurally singular") == (found.verdict is :singular(_))
  claim (result == "Structurally nonsingular")
    == (found.rank == found.matrix.row_count and found.rank == found.matrix.column_count)

  if found.verdict is :singular(_) { return "Structurally singular" }
  if found.matrix.is_square() { return "Structurally nonsingular" }
  if found.matrix.spare_rows() > 0 {
    "More equations than unknowns"
  } else {
    "More unknowns than equations"
  }
}

pub fn explanation(found: Analysis) -> Text {
  matrix = found.matrix
  if found.verdict is :singular(witness) { return shortage(witness, matrix.spare_rows()) }
  if matrix.is_square() {
    "Every row can be matched to a column of its own, so the zeros alone don't rule out a unique "
      + "solution. The values still might."
  } else if matrix.spare_rows() > 0 {
    "Every column can be matched to a row of its own, so the zeros alone don't rule out a unique "
      + "least-squares solution. The values still might."
  } else {
    spare = (matrix.column_count - matrix.row_count).with_noun("column")
    "Every row can be matched to a column of its own, but that leaves {spare} over, so no "
      + "solution is unique."
  }
}

fn shortage(witness: Witness, spare_rows: Int) -> Text {
  rows = witness.rows.size.with_noun("row touches", "rows touch")
  count = witness.columns.size
  columns = if count == 0 { "no columns" } else { "only {count.with_noun("column")}" }
  shape = if spare_rows == 0 {
    ""
  } else {
    ", and the matrix has just {spare_rows.with_noun("row")} to spare"
  }

  "{rows} {columns}{shape}. Whatever the nonzero values are, there's no unique solution."
}

// How many causes there are, and the first of them if it leads.
pub fn causes(found: Analysis) -> Text? {
  first = try found.causes.first()
  is_alone = found.causes.size == 1
  count = "There {if is_alone { "is" } else { "are" }} {found.causes.size.with_noun("cause")}."
  if not found.leads_with_cause() { return count }
  "{count} {if is_alone { "It" } else { "The first" }} is {cause_clause(first, found.first_index)}."
}

// Such as "short by 1: rows 3, 4 touch column 1 (2 rows, 1 column)".
pub fn cause_clause(cause: Cause, first_index: Int) -> Text {
  Cause { side, members, touched } = cause
  verb = if members.size == 1 { "touches" } else { "touch" }
  "short by {cause.shortage().with_commas()}: "
    + "{named(side, members, first_index)} {verb} {named(side.other(), touched, first_index)} "
    + "({members.size.with_noun(side.noun)}, {touched.size.with_noun(side.other().noun)})"
}

fn named(side: Side, indexes: [Size], first_index: Int) -> Text {
  if indexes.is_empty() { return "no {side.name}" }
  noun = if indexes.size == 1 { side.noun } else { side.name }
  "{noun} {ranges(indexes, first_index, most_runs: max_runs_in_a_sentence)}"
}

// The second rank, and what it says about the stored zeros.
pub fn blame(found: Analysis) -> Text? {
  second = try found.second_rank
  meaning = if second == found.matrix.column_count {
    "That equals the number of columns, so other values at those places could mend it."
  } else if second > found.rank {
    "That's higher, but still too low, so the stored zeros are only partly to blame."
  } else {
    "That's no higher, so the stored zeros aren't to blame."
  }

  "If every stored zero were a nonzero, the rank would be {second.with_commas()}. {meaning}"
}
