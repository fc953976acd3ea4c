// Finds the entries that a solver's reader may handle differently from what their author meant.
import ./cells { Cell, Entry, adds_up, find, is_in_order, listed_at }
import ./symmetry { Symmetry, opposite }

// The most serious come first.
pub table Kind   | label: Str             | is_error: Bool {
  not_finite     | "Not finite"           | true
  false_symmetry | "False symmetry"       | true
  canceled       | "Canceling duplicates" | false
  duplicate      | "Duplicate"            | false
  explicit_zero  | "Explicit zero"        | false
  stored_twice   | "In both triangles"    | false
  above_diagonal | "Above the diagonal"   | false
}

// `cell` and `partner` are indexes of stored cells. `entries` are the lines that it's about.
pub data Finding { kind: Kind, cell: Size, partner: Size? = none, entries: List<Entry> = [] }

// Which of its entries is the first to be a zero, or not to be finite, if that's what it's about.
pub fn Finding.culprit(self) -> Size? {
  match @kind {
    :not_finite => @entries.find_where(entry => not entry.value.is_finite())
    :explicit_zero => @entries.find_where(entry => entry.value.is_zero())
    else => none
  }
}

pub spec fn is_flagged(findings: [Finding], cell: Int, kind: Kind) -> Bool {
  any finding in findings { finding.cell == cell and finding.kind == kind }
}

pub spec fn is_about_symmetry(kind: Kind) -> Bool {
  kind is :false_symmetry | :stored_twice | :above_diagonal
}

// Whether a stored cell, and the entries that are listed for it, call for this kind of finding.
pub spec fn calls_for(kind: Kind, cell: Cell, listed: [Entry]) -> Bool {
  cancels = cell.value.is_zero() and any entry in listed { not entry.value.is_zero() }
  match kind {
    :not_finite => not cell.value.is_finite()
    :canceled => listed.size > 1 and cancels
    :duplicate => listed.size > 1 and not cancels
    :explicit_zero => any entry in listed { entry.value.is_zero() }
    :false_symmetry | :stored_twice | :above_diagonal => false
  }
}

// These are across the diagonal from each other, or are one cell on it, and belie the symmetry.
pub spec fn contradict(lower: Cell, upper: Cell, symmetry: Symmetry) -> Bool {
  symmetry != :general
    and lower.row >= lower.column
    and upper.is_at(lower.column, lower.row)
    and (not upper.value.agrees_with(opposite(lower.value, symmetry))
      or (symmetry == :skew and lower.row == lower.column and lower.is_nonzero()))
}

// A nonzero with nothing opposite it, in a file that does store both halves of some other pair.
pub spec fn lacks_partner(cell: Cell, stored: [Cell]) -> Bool {
  cell.is_nonzero()
    and (every other in stored { not other.is_at(cell.column, cell.row) })
    and any half in stored {
      half.row != half.column and any other in stored { other.is_at(half.column, half.row) }
    }
}

// A cell has a finding about its entries just when they call for one.
pub spec fn flag_entries(findings: [Finding], entries: [Entry], stored: [Cell]) -> Bool {
  every index, cell in stored {
    every kind: Kind {
      is_about_symmetry(kind)
        or is_flagged(findings, index, kind)
          == calls_for(kind, cell, listed_at(entries, cell.row, cell.column))
    }
  }
}

// Each contradiction is flagged, and a file is never accused of one without grounds.
pub spec fn flag_symmetry(findings: [Finding], stored: [Cell], symmetry: Symmetry) -> Bool {
  (every index, lower in stored {
    every upper in stored {
      if contradict(lower, upper, symmetry) { is_flagged(findings, index, :false_symmetry) }
    }
  })
    and every finding in findings {
      if finding.kind == :false_symmetry { has_grounds(finding, stored, symmetry) }
    }
}

pub spec fn has_grounds(finding: Finding, stored: [Cell], symmetry: Symmetry) -> Bool {
  cell = stored.get(finding.cell) else return false
  match finding.partner {
    some(other) => other < stored.size and contradict(cell, stored[other], symmetry)
    none => symmetry != :general and lacks_partner(cell, stored)
  }
}

// `stored` has to be the result of merging `entries`. The most serious findings come first, and
// those of one kind go row by row.
pub fn check_file(entries: [Entry], stored: [Cell], symmetry: Symmetry) -> List<Finding> {
  proved require is_in_order(stored)
  proved require every cell in stored { adds_up(cell, listed_at(entries, cell.row, cell.column)) }
  claim every finding in result { finding.cell < stored.size }
  claim flag_entries(result, entries, stored)
  claim flag_symmetry(result, stored, symmetry)

  var findings = check_entries(entries, stored) + check_symmetry(stored, symmetry)
  findings.sort_by(finding => (Int(finding.kind), finding.cell))
  findings
}

fn check_entries(entries: [Entry], stored: [Cell]) -> List<Finding> {
  proved require is_in_order(stored)
  proved require every cell in stored { adds_up(cell, listed_at(entries, cell.row, cell.column)) }
  claim are_called_for(result, entries, stored)
  claim flag_entries(result, entries, stored)

  suspects = find_suspects(entries, stored)
  var findings = List<Finding>()
  for index, sources in suspects {
    invariant are_called_for(findings, entries, stored)
    invariant every done, listed in suspects {
      every kind: Kind {
        if not _rest.has(done) and calls_for(kind, stored[done], listed) {
          is_flagged(findings, done, kind)
        }
      }
    }

    spec before = findings
    kinds = kinds_of(stored[index], sources)
    for at, kind in kinds {
      invariant are_called_for(findings, entries, stored)
      invariant before.is_prefix_of(findings)
      invariant every earlier in 0..at { is_flagged(findings, index, kinds[earlier]) }

      findings.push(Finding { kind, cell: index, entries: sources })
    }
  }

  // A cell that isn't a suspect has one entry, whose value it shares.
  prove every cell in stored {
    every kind: Kind {
      is_suspect(cell) or not calls_for(kind, cell, listed_at(entries, cell.row, cell.column))
    }
  }

  findings
}

spec fn are_called_for(findings: [Finding], entries: [Entry], stored: [Cell]) -> Bool {
  every finding in findings {
    stored.get(finding.cell) is some(cell)
      and calls_for(finding.kind, cell, listed_at(entries, cell.row, cell.column))
  }
}

// The entries of each cell that has several, or one that's zero or isn't finite.
fn find_suspects(entries: [Entry], stored: [Cell]) -> Map<Size, List<Entry>> {
  proved require is_in_order(stored)
  proved require every cell in stored { adds_up(cell, listed_at(entries, cell.row, cell.column)) }
  claim every index, sources in result {
    index < stored.size
      and identical(sources, listed_at(entries, stored[index].row, stored[index].column))
  }

  claim every index, cell in stored {
    if is_suspect(cell) { result.has(index) }
  }

  var suspects = Map<Size, List<Entry>>()
  for at, entry in entries {
    invariant every index, _ in suspects { index < stored.size and is_suspect(stored[index]) }
    invariant every index, cell in stored {
      if is_suspect(cell) {
        identical(suspects.get(index) else [], listed_at(entries[..at], cell.row, cell.column))
      }
    }

    index = find(stored, entry.row, entry.column) else panic("every entry has a cell")
    if is_suspect(stored[index]) { suspects.get_or_insert(index, []).push(entry) }
  }

  suspects
}

fn is_suspect(cell: Cell) -> Bool {
  cell.copies > 1 or cell.value.is_zero() or not cell.value.is_finite()
}

fn kinds_of(cell: Cell, entries: [Entry]) -> List<Kind> {
  claim every kind: Kind { result.has(kind) == calls_for(kind, cell, entries) }

  zero_count = entries.count(entry => entry.value.is_zero())
  cancels = cell.value.is_zero() and zero_count < entries.size

  var kinds = List<Kind>()
  if not cell.value.is_finite() { kinds.push(:not_finite) }
  if entries.size > 1 {
    kinds.push(if cancels { :canceled } else { :duplicate })
  }

  if zero_count > 0 { kinds.push(:explicit_zero) }
  kinds
}

fn check_symmetry(stored: [Cell], symmetry: Symmetry) -> List<Finding> {
  proved require is_in_order(stored)
  claim every finding in result {
    finding.cell < stored.size and is_about_symmetry(finding.kind)
  }

  claim flag_symmetry(result, stored, symmetry)

  if symmetry == :general { return [] }
  partners = stored.map(cell => find(stored, cell.column, cell.row))
  is_whole = stores_both_triangles(stored, partners)
  prove every index, cell in stored {
    if is_whole and partners[index] is none and cell.is_nonzero() { lacks_partner(cell, stored) }
  }

  var findings = List<Finding>()
  for index, cell in stored {
    invariant every finding in findings {
      if finding.kind == :false_symmetry { has_grounds(finding, stored, symmetry) }
    }

    invariant every done in 0..index {
      every upper in stored {
        if contradict(stored[done], upper, symmetry) { is_flagged(findings, done, :false_symmetry) }
      }
    }

    partner = partners[index]
    kind = match partner {
      some(other) => check_pair(cell, stored[other], symmetry)
      none => check_single(cell, is_whole)
    }

    findings.push(Finding { kind: kind else continue, cell: index, partner })
  }

  findings
}

// A file of one triangle may have a few strays in the other, so this goes by the majority.
fn stores_both_triangles(stored: [Cell], partners: [Size?]) -> Bool {
  singles = partners.count(partner => partner is none)
  paired = stored.count(cell => not cell.is_diagonal()) - singles
  paired >= singles
}

// A pair is reported once, from below the diagonal. A cell on the diagonal is its own partner.
fn check_pair(cell: Cell, partner: Cell, symmetry: Symmetry) -> Kind? {
  proved require symmetry != :general and partner.is_at(cell.column, cell.row)
  claim (result == some(:false_symmetry)) == contradict(cell, partner, symmetry)

  if cell.row < cell.column { return none }
  if not partner.value.agrees_with(symmetry.reflect(cell.value)) { return :false_symmetry }
  if not cell.is_diagonal() { return :stored_twice }

  // A pattern's entries have no sign to disagree about, but they still aren't zero.
  if symmetry == :skew and cell.is_nonzero() { :false_symmetry } else { none }
}

fn check_single(cell: Cell, is_whole: Bool) -> Kind? {
  if is_whole {
    return if cell.is_nonzero() { :false_symmetry } else { none }
  }

  if cell.row < cell.column { :above_diagonal } else { none }
}
