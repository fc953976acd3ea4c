import ./cells { merge }
import ./listing { read_listing }

// `lines` are separated by slashes. Each finding is given as its kind, its row and its column.
fn found(claims: Str, lines: Str) -> List<Text> {
  text = "%%MatrixMarket matrix coordinate {claims}\n9 9 0\n{lines.replace("/", "\n")}"
  listing = read_listing(text) catch e { panic("{e.message}") }
  stored = merge(listing.entries)
  findings = check_entries(listing.entries, stored) + check_symmetry(stored, listing.symmetry)
  findings.map(it => "{it.kind.name} {stored[it.cell].row + 1} {stored[it.cell].column + 1}")
}

expect found("real general", "1 1 4/1 2 5/2 1 6").is_empty()
expect found("real general", "1 2 4/2 2 1/1 2 5/1 2 6") == ["duplicate 1 2"]
expect found("real general", "1 2 4/1 2 -4") == ["canceled 1 2"]
expect found("real general", "1 2 -0.0/3 3 0e5") == ["explicit_zero 1 2", "explicit_zero 3 3"]
expect found("real general", "1 2 0/1 2 {each(0, 7)}") == ["duplicate 1 2", "explicit_zero 1 2"]
expect found("real general", "1 1 nan/2 2 -inf") == ["not_finite 1 1", "not_finite 2 2"]
expect found("real general", "1 1 1e308/1 1 1e308") == ["not_finite 1 1", "duplicate 1 1"]
expect found("complex general", "1 1 0 1").is_empty()

test "an honest lower triangle has nothing to report" {
  expect found("real symmetric", "1 1 4/2 1 5/3 2 6").is_empty()
  expect found("real skew-symmetric", "2 1 5").is_empty()
  expect found("complex hermitian", "1 1 4 0/2 1 5 6").is_empty()
}

test "a pair is compared in the way that its symmetry says" {
  expect found("real symmetric", "2 1 5/1 2 6") == ["false_symmetry 2 1"]
  expect found("real symmetric", "2 1 5/1 2 5") == ["stored_twice 2 1"]
  expect found("real skew-symmetric", "2 1 5/1 2 5") == ["false_symmetry 2 1"]
  expect found("real skew-symmetric", "2 1 5/1 2 -5") == ["stored_twice 2 1"]
  expect found("complex hermitian", "2 1 5 6/1 2 5 6") == ["false_symmetry 2 1"]
  expect found("complex hermitian", "2 1 5 6/1 2 5 -6") == ["stored_twice 2 1"]
}

test "a pair is compared after its duplicates have been added up" {
  expect found("real symmetric", "2 1 2/2 1 3/1 2 5") == ["duplicate 2 1", "stored_twice 2 1"]
}

test "the diagonal can contradict a claim by itself" {
  expect found("real skew-symmetric", "2 2 5") == ["false_symmetry 2 2"]
  expect found("pattern skew-symmetric", "2 2") == ["false_symmetry 2 2"]
  expect found("real skew-symmetric", "2 2 0") == ["explicit_zero 2 2"]
  expect found("complex hermitian", "2 2 5 1") == ["false_symmetry 2 2"]
}

test "a missing partner is only a contradiction if the file stores both triangles" {
  expect found("real symmetric", "2 1 5/1 2 5/3 1 7") == ["stored_twice 2 1", "false_symmetry 3 1"]
  expect found("real symmetric", "2 1 5/1 2 5/3 1 0") == ["explicit_zero 3 1", "stored_twice 2 1"]
  expect found("real symmetric", "2 1 5/1 2 5/3 1 7/3 2 7/4 1 7") == ["stored_twice 2 1"]
  expect found("real symmetric", "2 1 5/1 3 7") == ["above_diagonal 1 3"]
}
