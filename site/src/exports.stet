// What can be taken away from the page: a reply to the bug report, and the reordered matrix.
import ./rules/analysis { Analysis }
import ./rules/causes { Cause }
import ./rules/dots { Dot }
import ./rules/matrix { Matrix }
import ./rules/reader/header { Field }
import ./rules/storage { storage_of }
import ./rules/symmetry { Symmetry }
import ./rules/value { Value, write_number }
import ./rules/zeros { zeros_of }
import ./words/advice
import ./words/conclusion
import ./words/notices { notices }
import ./words/numbers { ranges }
import ./words/places

const max_causes = 10
const max_findings_of_a_kind = 5

// It's Markdown, for an issue tracker.
pub fn report(found: Analysis) -> Text {
  var lines: List<Text> = ["**{conclusion.headline(found)}.** {conclusion.explanation(found)}", ""]
  if found.verdict is :singular(witness) {
    lines.push("- The rows: {ranges(witness.rows, found.first_index)}")
    lines.push("- Their columns: {ranges(witness.columns, found.first_index)}")
  }

  blocks = found.ordering.blocks.size.with_noun("block")
  groups = found.ordering.group_count.with_noun("independent group")
  lines.push(
    "- {conclusion.summary(found)}, read as {found.read_as.word}, counting from {found.first_index}"
  )
  lines.push("- Structural rank {found.rank.with_commas()}, with {blocks} in {groups}")
  if conclusion.blame(found) is some(blame) { lines.push("- {blame}") }
  for notice in notices(found) { lines.push("- {notice.text}") }

  (lines + cause_lines(found) + finding_lines(found)).join("\n")
}

fn cause_lines(found: Analysis) -> List<Text> {
  if found.causes.is_empty() { return [] }

  var lines: List<Text> = ["", "**Causes: {found.causes.size.with_commas()}**"]
  for index, cause in found.causes.first_items(max_causes) {
    clause = conclusion.cause_clause(cause, found.first_index)
    lines.push("- Cause {index + 1} is {clause}.{zeros_sentence(found, cause)}")
  }

  left_out = found.causes.size - max_causes
  if left_out > 0 {
    lines.push("- {left_out.with_noun("more cause was", "more causes were")} left out.")
  }

  lines
}

fn zeros_sentence(found: Analysis, cause: Cause) -> Text {
  zeros = zeros_of(cause, found.matrix)
  if zeros.count == 0 { return "" }

  listed = zeros.first.map(index => {
    cell = found.matrix.cells[index]
    "{places.position(found, cell)} {places.origin(cell, :after_position)}"
  })

  more = if listed.size < zeros.count { ", …" } else { "." }
  " It has {zeros.count.with_noun("stored zero")}: {listed.join(", ")}{more}"
}

fn finding_lines(found: Analysis) -> List<Text> {
  var lines = List<Text>()
  for alike in found.findings.chunks_by(finding => finding.kind) {
    lines.append(["", "**{alike[0].kind.label}: {alike.size.with_commas()}**"])
    for finding in alike.first_items(max_findings_of_a_kind) {
      position = places.position(found, found.matrix.cells[finding.cell])
      lines.push("- {position}: {advice.describe(found, finding)}")
    }

    left_out = alike.size - max_findings_of_a_kind
    if left_out > 0 { lines.push("- and {left_out.with_commas()} more") }
  }

  lines
}

// A Matrix Market file of the dots. Its comments say where each row and column was.
pub fn reordered_file(found: Analysis) -> Text {
  field = if found.field == :integer { Field.real } else { found.field }
  storage = storage_of(found)
  var text = "%%MatrixMarket matrix coordinate {field.name} {storage.symmetry.word}\n"
  text.add(form_comment(storage.symmetry, found.read_as))
  text.add(order_comment("rows", found.ordering.rows.original_at, found.first_index))
  text.add(order_comment("columns", found.ordering.columns.original_at, found.first_index))
  text + data_lines(found.matrix, storage.listed, field)
}

// The size line, and the entries below it.
fn data_lines(matrix: Matrix, listed: [Dot], field: Field) -> Text {
  claim result.starts_with("{matrix.row_count} {matrix.column_count} {listed.size}\n")
  claim result.bytes.count_of('\n') == 1 + listed.size

  var text = "{matrix.row_count} {matrix.column_count} {listed.size}\n"
  for at, dot in listed {
    invariant text.bytes.count_of('\n') == 1 + at

    text.add("{dot.row_place + 1} {dot.column_place + 1}{value_words(dot.cell.value, field)}\n")
  }

  text
}

fn form_comment(written: Symmetry, read_as: Symmetry) -> Text {
  if written != :general { return "% In block order, with duplicates added up.\n" }
  comment = "% In block order, with duplicates added up and any symmetry expanded.\n"
  if read_as == :general { return comment }
  "{comment}% It's written as general, since it isn't {read_as.word} in this order.\n"
}

// The format limits the length of a line, so a long order takes several.
fn order_comment(side: Str, originals: [Size], first_index: Int) -> Text {
  var text = ""
  for chunk in originals.chunks(12) {
    text.add("% Original {side}: {chunk.map(index => "{index + first_index}").join(" ")}\n")
  }

  text
}

fn value_words(value: Value, field: Field) -> Text {
  claim not result.has('\n')

  :number(real, imaginary) = value else return ""
  if field == :complex {
    " {write_number(real)} {write_number(imaginary)}"
  } else {
    " {write_number(real)}"
  }
}
