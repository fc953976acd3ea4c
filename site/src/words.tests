import ./rules/analysis { analyze }

expect ranges([0, 1, 2, 3, 6, 7, 9], 1) == "1–4, 7, 8, 10"
expect ranges([0, 1, 2, 6, 9], 1, most_runs: 2) == "1–3, 7, …"
expect ranges([0, 1, 2, 6], 1, most_runs: 2) == "1–3, 7"
expect ranges([0], 0) == "0" and ranges([], 1) == "none"

test "a shape that isn't square is named, and isn't called singular" {
  tall = analyze("3 2 2\n1 1 1\n3 2 1")
  wide = analyze("1 3 1\n1 1 1")
  expect headline(tall) == "More equations than unknowns"
  expect headline(wide) == "More unknowns than equations"
  expect explanation(wide).contains("leaves 2 columns over")
}

test "a shortage is counted out" {
  expect explanation(analyze("2 2 5")).starts_with("1 row touches no columns. ")
  expect explanation(analyze("3 2 3\n1 1 1\n2 1 1\n3 1 1"))
    .starts_with("3 rows touch only 1 column, and the matrix has just 1 row to spare. ")
}
