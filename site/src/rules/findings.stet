// Finds the entries that a solver's reader may handle differently from what their author meant.
import ./cells { Cell, Entry, find, is_in_order }
import ./symmetry { Symmetry }

// The most serious come first.
pub table Kind   | label: Str             | is_error: Bool {
  not_finite     | "Not finite"           | true
  false_symmetry | "False symmetry"       | true
  canceled       | "Canceling duplicates" | false
  duplicate      | "Duplicate"            | false
  explicit_zero  | "Explicit zero"        | false
  stored_twice   | "In both triangles"    | false
  above_diagonal | "Above the diagonal"   | false
}

// `cell` and `partner` are indexes of stored cells. `entries` are the lines that it's about.
pub data Finding { kind: Kind, cell: Size, partner: Size? = none, entries: List<Entry> = [] }

// `stored` has to be the result of merging `entries`.
pub fn check_entries(entries: [Entry], stored: [Cell]) -> List<Finding> {
  proved require is_in_order(stored)

  var suspects = Map<Size, List<Entry>>()
  for entry in entries {
    index = find(stored, entry.row, entry.column) else panic("every entry has a cell")
    if stored[index].copies > 1 or entry.value.is_zero() or not entry.value.is_finite() {
      suspects.get_or_insert(index, []).push(entry)
    }
  }

  var findings = List<Finding>()
  for index, sources in suspects {
    for kind in kinds_of(stored[index], sources) {
      findings.push(Finding { kind, cell: index, entries: sources })
    }
  }

  findings
}

fn kinds_of(cell: Cell, entries: [Entry]) -> List<Kind> {
  zero_count = entries.count(entry => entry.value.is_zero())
  cancels = cell.value.is_zero() and zero_count < entries.size

  var kinds = List<Kind>()
  if not cell.value.is_finite() { kinds.push(:not_finite) }
  if entries.size > 1 {
    kinds.push(if cancels { :canceled } else { :duplicate })
  }

  if zero_count > 0 { kinds.push(:explicit_zero) }
  kinds
}

pub fn check_symmetry(stored: [Cell], symmetry: Symmetry) -> List<Finding> {
  proved require is_in_order(stored)

  if symmetry == :general { return [] }
  partners = stored.map(cell => find(stored, cell.column, cell.row))
  is_whole = stores_both_triangles(stored, partners)

  var findings = List<Finding>()
  for index, cell in stored {
    partner = partners[index]
    kind = match partner {
      some(other) => check_pair(cell, stored[other], symmetry)
      none => check_single(cell, is_whole)
    }

    findings.push(Finding { kind: kind else continue, cell: index, partner })
  }

  findings
}

// A file of one triangle may have a few strays in the other, so this goes by the majority.
fn stores_both_triangles(stored: [Cell], partners: [Size?]) -> Bool {
  singles = partners.count(partner => partner is none)
  paired = stored.count(cell => not cell.is_diagonal()) - singles
  paired >= singles
}

// A pair is reported once, from below the diagonal. A cell on the diagonal is its own partner.
fn check_pair(cell: Cell, partner: Cell, symmetry: Symmetry) -> Kind? {
  if cell.row < cell.column { return none }
  if not partner.value.agrees_with(symmetry.reflect(cell.value)) { return :false_symmetry }
  if not cell.is_diagonal() { return :stored_twice }

  // A pattern's entries have no sign to disagree about, but they still aren't zero.
  if symmetry == :skew and cell.is_nonzero() { :false_symmetry } else { none }
}

fn check_single(cell: Cell, is_whole: Bool) -> Kind? {
  if is_whole {
    return if cell.is_nonzero() { :false_symmetry } else { none }
  }

  if cell.row < cell.column { :above_diagonal } else { none }
}
