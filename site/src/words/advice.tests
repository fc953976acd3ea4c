import ../rules/analysis { analyze }
import ../rules/helpers { market }

fn first_advice(lines: Str) -> Text {
  found = analyze(market(lines))
  describe(found, found.findings[0])
}

test "a duplicate names its lines, up to a point" {
  expect first_advice("pattern general/1 1 2/1 1/1 1") == "It's listed on line 3 and on line 4."
  expect first_advice("real general/1 1 6{"/1 1 2".repeat(6)}")
    == "2 on line 3, 2 on line 4, 2 on line 5, 2 on line 6 and 2 more are added up to 12."
}

test "a sum that isn't finite, a zero among duplicates and a stray half are explained" {
  expect first_advice("real general/1 1 2/1 1 inf/1 1 2")
    == "Infinity on line 3 and 2 on line 4 add up to Infinity, which counts as a nonzero here."
  mixed = analyze(market("real general/1 1 2/1 1 0/1 1 7"))
  expect describe(mixed, mixed.findings[1]) == "There's a zero among 0 on line 3 and 7 on line 4."
  expect first_advice("real symmetric/2 2 1/1 2 5").starts_with("Only the lower triangle")
}

test "each way of contradicting a symmetry is explained" {
  expect first_advice("real symmetric/2 2 2/2 1 5/1 2 6") == "It's 5, but (1, 2) is 6 on line 4."
  expect first_advice("complex hermitian/1 1 1/1 1 2 3")
    == "It's 2+3i, but a hermitian matrix's diagonal is real."
  expect first_advice("real skew-symmetric/1 1 1/1 1 2").ends_with("diagonal is zero.")
}
