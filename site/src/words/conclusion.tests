import ../rules/analysis { analyze }
import ../rules/helpers { market }

test "a shape that isn't square is named, and isn't called singular" {
  tall = analyze("3 2 2\n1 1 1\n3 2 1")
  wide = analyze("1 3 1\n1 1 1")
  expect headline(tall) == "More equations than unknowns"
  expect headline(wide) == "More unknowns than equations"
  expect explanation(wide).contains("leaves 2 columns over")
}

test "a shortage is counted out" {
  expect explanation(analyze("2 2 5")).starts_with("1 row touches no columns. ")
  expect explanation(analyze("3 2 3\n1 1 1\n2 1 1\n3 1 1"))
    .starts_with("3 rows touch only 1 column, and the matrix has just 1 row to spare. ")
}

fn causes_in(lines: Str) -> Text? { causes(analyze(market("real general/{lines}"))) }

test "the first cause is named if it touches fewer than the displayed rows, or there are none" {
  expect causes_in("3 2 3/1 1 1/2 1 1/3 1 1")
    == "There are 2 causes. The first is short by 1: column 2 touches no rows (1 column, 0 rows)."
  expect causes_in("2 3 3/1 1 1/2 2 1/2 3 1")
    == "There is 1 cause. It is short by 1: columns 2, 3 touch row 2 (2 columns, 1 row)."

  // These tie with the displayed rows, which touch one column and none.
  expect causes_in("3 3 4/1 1 1/2 1 1/3 2 1/3 3 1") == "There are 2 causes."
  expect causes_in("3 3 1/1 1 1") == "There are 2 causes."
  expect causes_in("3 2 3/1 1 1/2 1 1/3 2 1") is none and causes_in("1 1 1/1 1 1") is none
}

fn blame_in(lines: Str) -> Text? { blame(analyze(market("real general/{lines}"))) }

test "the second rank says whether the stored zeros are to blame" {
  start = "If every stored zero were a nonzero, the rank would be"
  expect blame_in("3 3 5/1 1 4/1 2 0/2 2 5/3 3 2/3 3 -2")
    == "{start} 3. That equals the number of columns, so other values at those places could mend it."
  expect blame_in("3 3 2/1 1 4/2 2 0")
    == "{start} 2. That's higher, but still too low, so the stored zeros are only partly to blame."
  expect blame_in("4 4 6/1 1 1/2 1 1/2 2 0/3 2 1/4 3 1/4 4 1")
    == "{start} 3. That's no higher, so the stored zeros aren't to blame."
  expect blame_in("2 2 1/1 1 4") is none
}

test "it's the columns that the second rank has to reach, whatever the shape" {
  expect blame_in("3 2 2/1 1 4/2 2 0")?.ends_with("could mend it.") == true
  expect blame_in("2 3 2/1 1 4/2 2 0")?.ends_with("only partly to blame.") == true
  expect blame_in("1 2 2/1 1 4/1 2 0")?.ends_with("aren't to blame.") == true
}
