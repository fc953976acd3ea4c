import ./helpers { drawn }

fn of_rows(members: List<Size>, touched: List<Size>) -> Cause {
  Cause { side: :rows, members, touched }
}

test "the check refuses causes that are wrong, repeated or incomplete" {
  matrix = drawn("x0../x.../.x../.x..")
  empty = Cause { side: :columns, members: [2, 3], touched: [] }
  (first, second) = (of_rows([0, 1], [0]), of_rows([2, 3], [1]))
  expect check_causes(matrix, 2, [empty, first, second])

  wrong: List<List<Cause>> = [
    [],
    [first, second],
    [empty, first],
    [empty, first, first],
    [empty, first, second, of_rows([], [])],
    [empty, of_rows([0, 1], [1]), of_rows([2, 3], [0])],
    [empty, of_rows([0, 1], [])],
    [empty, of_rows([0, 1, 1], [0])],
    [empty, of_rows([0, 1, 4], [0])],
    [Cause { ..empty, members: [1, 2] }, first, second],
  ]

  for causes in wrong { expect not check_causes(matrix, 2, causes) }
}

test "the check refuses a column that's listed but not touched" {
  empty = Cause { side: :columns, members: [1], touched: [] }
  expect check_causes(drawn("x0/x."), 1, [empty, of_rows([0, 1], [0])])

  // With this false rank, the counts alone would pass.
  spare = Cause { side: :columns, members: [2], touched: [] }
  expect not check_causes(drawn("x0./x../x.."), 2, [spare, of_rows([0, 1, 2], [0, 1])])
}

test "the check refuses a cause where every column is matched" {
  expect check_causes(drawn("x/x"), 1, [])
  expect not check_causes(drawn("x/x"), 1, [of_rows([0, 1], [0])])
}
