import ../rules/analysis { analyze }
import ../rules/drafts { Draft }
import ../rules/helpers { market }
import ../rules/reader/readings { warnings }
import ../rules/symmetry { Symmetry }

fn notice_texts(lines: Str) -> List<Text> {
  notices(analyze(market(lines))).map(notice => notice.text)
}

test "a false claim of symmetry has a warning" {
  expect notice_texts("real symmetric/3 3 3/2 1 5/1 2 5/3 1 1")
    == ["The claim that it's symmetric is false in 1 place. The verdict includes 1 mirrored entry."]
  expect notice_texts("real symmetric/2 1 1/2 1 5")
    == ["The claim that it's symmetric is false, since it isn't square. Nothing was mirrored."]
}

test "a file that was cut short says so" {
  expect notice_texts("real general/2 2 1/1 1 1").is_empty()
  expect notice_texts("real general/2 2 4/1 1 1")
    == ["The size line promises 4 entries, but the file has 1. Those are what was analyzed."]
}

test "there's a warning just when a file isn't read with its own symmetry" (
  draft: Draft,
  chosen: Symmetry?,
) {
  read_as = chosen else draft.symmetry
  all = notices(analyze(draft.text(), chosen))
  expect all.count(it => it.is_warning and it.text.starts_with("It's read as {read_as.word}, "))
    == Int(read_as != draft.symmetry)
}

test "a verdict that rests on mirroring both triangles has a warning, unless it's read as general" {
  text = market("real symmetric/3 3 3/2 1 5/1 3 7/3 3 1")
  expect warnings(text) == [
    "The claim that it's symmetric may be false, since nonzeros are stored on both sides of the "
      + "diagonal. The verdict includes 2 mirrored entries. Read it as general to see it as written.",
  ]
  expect notices(analyze(text, :general)).map(notice => notice.text)
    == ["It's read as general, though the file says symmetric."]
}

test "one triangle has no warning, even with zeros in the other, and nor do mirrored zeros" {
  lines = each(
    "3 3 3/2 1 5/3 1 7/3 3 1",
    "3 3 3/1 2 5/1 3 7/3 3 1",
    "3 3 3/2 1 5/1 3 0/3 3 1",
    "3 3 3/2 1 5/1 3 7/1 3 -7",
    "3 3 3/2 1 5/1 2 5/3 1 0",
  )

  expect notice_texts("real symmetric/{lines}").is_empty()
}
