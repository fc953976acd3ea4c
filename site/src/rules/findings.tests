import ./analysis { analyze }
import ./cells { merge }
import ./drafts { Draft, are_alike }
import ./helpers { market }
import ./reader/read { read_listing }

// The findings about some entries of a 9 × 9 matrix, each as its kind, its row and its column.
fn found(header: Str, entries: Str) -> List<Text> {
  listing = read_listing(market("{header}/9 9 0/{entries}")) catch e { panic("{e.message}") }
  stored = merge(listing.entries)
  findings = check_entries(listing.entries, stored) + check_symmetry(stored, listing.symmetry)
  findings.map(it => "{it.kind.name} {stored[it.cell].row + 1} {stored[it.cell].column + 1}")
}

expect found("real general", "1 1 4/1 2 5/2 1 6").is_empty()
expect found("real general", "1 2 4/2 2 1/1 2 5/1 2 6") == ["duplicate 1 2"]
expect found("real general", "1 2 4/1 2 -4") == ["canceled 1 2"]
expect found("real general", "1 2 -0.0/3 3 0e5") == ["explicit_zero 1 2", "explicit_zero 3 3"]
expect found("real general", "1 2 0/1 2 {each(0, 7)}") == ["duplicate 1 2", "explicit_zero 1 2"]
expect found("real general", "1 1 nan/2 2 -inf") == ["not_finite 1 1", "not_finite 2 2"]
expect found("real general", "1 1 1e308/1 1 1e308") == ["not_finite 1 1", "duplicate 1 1"]
expect found("complex general", "1 1 0 1").is_empty()

test "an honest lower triangle has nothing to report" {
  expect found("real symmetric", "1 1 4/2 1 5/3 2 6").is_empty()
  expect found("real skew-symmetric", "2 1 5").is_empty()
  expect found("complex hermitian", "1 1 4 0/2 1 5 6").is_empty()
}

test "a pair is compared in the way that its symmetry says" {
  expect found("real symmetric", "2 1 5/1 2 6") == ["false_symmetry 2 1"]
  expect found("real symmetric", "2 1 5/1 2 5") == ["stored_twice 2 1"]
  expect found("real skew-symmetric", "2 1 5/1 2 5") == ["false_symmetry 2 1"]
  expect found("real skew-symmetric", "2 1 5/1 2 -5") == ["stored_twice 2 1"]
  expect found("complex hermitian", "2 1 5 6/1 2 5 6") == ["false_symmetry 2 1"]
  expect found("complex hermitian", "2 1 5 6/1 2 5 -6") == ["stored_twice 2 1"]
}

test "a pair is compared after its duplicates have been added up" {
  expect found("real symmetric", "2 1 2/2 1 3/1 2 5") == ["duplicate 2 1", "stored_twice 2 1"]
}

test "the diagonal can contradict a claim by itself" {
  expect found("real skew-symmetric", "2 2 5") == ["false_symmetry 2 2"]
  expect found("pattern skew-symmetric", "2 2") == ["false_symmetry 2 2"]
  expect found("real skew-symmetric", "2 2 0") == ["explicit_zero 2 2"]
  expect found("complex hermitian", "2 2 5 1") == ["false_symmetry 2 2"]
}

test "a missing partner is only a contradiction if the file stores both triangles" {
  expect found("real symmetric", "2 1 5/1 2 5/3 1 7") == ["stored_twice 2 1", "false_symmetry 3 1"]
  expect found("real symmetric", "2 1 5/1 2 5/3 1 0") == ["explicit_zero 3 1", "stored_twice 2 1"]
  expect found("real symmetric", "2 1 5/1 2 5/3 1 7/3 2 7/4 1 7") == ["stored_twice 2 1"]
  expect found("real symmetric", "2 1 5/1 3 7") == ["above_diagonal 1 3"]
}

// The findings that README.md promises for one position, worked out from the draft alone.
fn expected_at(draft: Draft, row: Int, column: Int) -> List<Kind> {
  sum = draft.sum(row, column) else return []
  listed = draft.listed(row, column)
  var kinds = List<Kind>()
  if not (sum.real.is_finite() and sum.imaginary.is_finite()) { kinds.push(:not_finite) }
  if listed.any(entry => entry.is_zero()) { kinds.push(:explicit_zero) }
  if listed.size > 1 {
    cancels = sum.is_zero() and not listed.all(entry => entry.is_zero())
    kinds.push(if cancels { :canceled } else { :duplicate })
  }

  if draft.is_mirrored() and expected_of_symmetry(draft, row, column) is some(kind) {
    kinds.push(kind)
  }

  kinds
}

fn expected_of_symmetry(draft: Draft, row: Int, column: Int) -> Kind? {
  sum = try draft.sum(row, column)
  implied = draft.implied(row, column) else {
    if is_mostly_paired(draft) {
      return if sum.is_zero() { none } else { :false_symmetry }
    }

    return if row < column { :above_diagonal } else { none }
  }

  agrees = are_alike(sum.real, implied.real) and are_alike(sum.imaginary, implied.imaginary)
  if row < column { return none }
  if row > column {
    return if agrees { :stored_twice } else { :false_symmetry }
  }

  is_sound = if draft.symmetry == :skew { sum.is_zero() } else { agrees }
  if is_sound { none } else { :false_symmetry }
}

fn is_mostly_paired(draft: Draft) -> Bool {
  places =
    Set.of(draft.lines.map(line => (line.row, line.column))).keys().filter(it => it.0 != it.1)
  2 * places.count(((row, column)) => places.has((column, row))) >= places.size
}

test "a file of any kind has just the findings that its lines call for" (draft: Draft) {
  var expected = List<(Kind, Int, Int)>()
  for kind in Kind.all {
    for row in 0..4 {
      for column in 0..4 {
        if expected_at(draft, row, column).has(kind) { expected.push((kind, row, column)) }
      }
    }
  }

  analysis = analyze(draft.text())
  cells = analysis.matrix.cells
  expect analysis.findings.map(it => (it.kind, Int(cells[it.cell].row), Int(cells[it.cell].column)))
    == expected
  for finding in analysis.findings {
    if finding.kind is :false_symmetry | :stored_twice | :above_diagonal { continue }
    listed = draft.listed(cells[finding.cell].row, cells[finding.cell].column)
    expect finding.entries.map(entry => Int(entry.line)) == listed.map(entry => entry.line)
  }

  // A dot is flagged with its most serious finding. Both halves of a pair share theirs.
  for index, cell in cells {
    flag = expected.first_where(((kind, row, column)) => {
      is_shared = kind is :false_symmetry | :stored_twice and not cell.is_mirrored
      (cell.row == row and cell.column == column)
        or (is_shared and cell.row == column and cell.column == row)
    })

    expect analysis.flags[index] == flag.map(it => it.0)
  }
}
