import ./rules/analysis { analyze }
import ./rules/drafts { Draft }
import ./rules/helpers { market }
import ./rules/reader/readings { warnings }
import ./rules/symmetry { Symmetry }

fn first_advice(lines: Str) -> Text {
  found = analyze(market(lines))
  describe(found, found.findings[0])
}

fn notice_texts(lines: Str) -> List<Text> {
  notices(analyze(market(lines))).map(notice => notice.text)
}

test "a duplicate names its lines, up to a point" {
  expect first_advice("pattern general/1 1 2/1 1/1 1") == "It's listed on line 3 and on line 4."
  expect first_advice("real general/1 1 6{"/1 1 2".repeat(6)}")
    == "2 on line 3, 2 on line 4, 2 on line 5, 2 on line 6 and 2 more are added up to 12."
}

test "a sum that isn't finite, a zero among duplicates and a stray half are explained" {
  expect first_advice("real general/1 1 2/1 1 inf/1 1 2")
    == "Infinity on line 3 and 2 on line 4 add up to Infinity, which counts as a nonzero here."
  mixed = analyze(market("real general/1 1 2/1 1 0/1 1 7"))
  expect describe(mixed, mixed.findings[1]) == "There's a zero among 0 on line 3 and 7 on line 4."
  expect first_advice("real symmetric/2 2 1/1 2 5").starts_with("Only the lower triangle")
}

test "each way of contradicting a symmetry is explained" {
  expect first_advice("real symmetric/2 2 2/2 1 5/1 2 6") == "It's 5, but (1, 2) is 6 on line 4."
  expect first_advice("complex hermitian/1 1 1/1 1 2 3")
    == "It's 2+3i, but a hermitian matrix's diagonal is real."
  expect first_advice("real skew-symmetric/1 1 1/1 1 2").ends_with("diagonal is zero.")
  expect notice_texts("real symmetric/3 3 3/2 1 5/1 2 5/3 1 1")
    == ["The claim that it's symmetric is false in 1 place. The verdict includes 1 mirrored entry."]
  expect notice_texts("real symmetric/2 1 1/2 1 5")
    == ["The claim that it's symmetric is false, since it isn't square. Nothing was mirrored."]
}

test "a file that was cut short says so" {
  expect notice_texts("real general/2 2 1/1 1 1").is_empty()
  expect notice_texts("real general/2 2 4/1 1 1")
    == ["The size line promises 4 entries, but the file has 1. Those are what was analyzed."]
}

test "there's a warning just when a file isn't read with its own symmetry" (
  draft: Draft,
  chosen: Symmetry?,
) {
  read_as = chosen else draft.symmetry
  all = notices(analyze(draft.text(), chosen))
  expect all.count(it => it.is_warning and it.text.starts_with("It's read as {read_as.word}, "))
    == Int(read_as != draft.symmetry)
}

test "a verdict that rests on mirroring both triangles has a warning, unless it's read as general" {
  text = market("real symmetric/3 3 3/2 1 5/1 3 7/3 3 1")
  expect warnings(text) == [
    "The claim that it's symmetric may be false, since nonzeros are stored on both sides of the "
      + "diagonal. The verdict includes 2 mirrored entries. Read it as general to see it as written.",
  ]
  expect notices(analyze(text, :general)).map(notice => notice.text)
    == ["It's read as general, though the file says symmetric."]
}

test "one triangle has no warning, even with zeros in the other, and nor do mirrored zeros" {
  lines = each(
    "3 3 3/2 1 5/3 1 7/3 3 1",
    "3 3 3/1 2 5/1 3 7/3 3 1",
    "3 3 3/2 1 5/1 3 0/3 3 1",
    "3 3 3/2 1 5/1 3 7/1 3 -7",
    "3 3 3/2 1 5/1 2 5/3 1 0",
  )

  expect notice_texts("real symmetric/{lines}").is_empty()
}
