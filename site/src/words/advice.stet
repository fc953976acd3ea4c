// What the page says about each finding.
import ../rules/analysis { Analysis }
import ../rules/cells { Cell, Entry }
import ../rules/findings { Finding }
import ./places { position }

const max_named = 4

pub fn describe(found: Analysis, finding: Finding) -> Text {
  cell = found.matrix.cells[finding.cell]
  value = cell.value.written()
  listed = name_entries(finding)
  match finding.kind {
    :not_finite if cell.copies > 1 => "{listed} add up to {value}, which counts as a nonzero here."
    :not_finite => "The value is {value}. It counts as a nonzero here."
    :false_symmetry => contradiction(found, cell, finding.partner)
    :canceled => "{listed} add up to 0, so this links nothing."
    :duplicate if cell.value == :present => "It's listed {listed}."
    :duplicate => "{listed} are added up to {value}."
    :explicit_zero if cell.is_nonzero() => "There's a zero among {listed}."
    :explicit_zero => "A zero is stored here, and links nothing."
    :stored_twice => "Its mirror image is stored too. A reader that mirrors each would double them."
    :above_diagonal => "Only the lower triangle should be stored. It's mirrored all the same."
  }
}

// A long list is cut short, but never of the entry that's at fault.
fn name_entries(finding: Finding) -> Text {
  var entries = copy finding.entries
  if finding.culprit() is some(index) and index >= max_named { entries.swap(index, max_named - 1) }
  var parts = entries.first_items(max_named).map(name_entry)
  if entries.size > parts.size { parts.push("{entries.size - parts.size} more") }
  last = parts.pop() else return ""
  if parts.is_empty() { last } else { "{parts.join(", ")} and {last}" }
}

fn name_entry(entry: Entry) -> Text {
  if entry.value == :present { return "on line {entry.line}" }
  "{entry.value.written()} on line {entry.line}"
}

fn contradiction(found: Analysis, cell: Cell, partner: Size?) -> Text {
  value = cell.value.written()
  if cell.is_diagonal() {
    required = if found.read_as == :skew { "zero" } else { "real" }
    return "It's {value}, but a {found.read_as.word} matrix's diagonal is {required}."
  }

  index = partner
    else return "The file stores both triangles, but has nothing opposite this. It's been mirrored."

  other = found.matrix.cells[index]
  "It's {value}, but {position(found, other)} is {other.value.written()} on line {other.line}."
}
