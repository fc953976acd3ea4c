import test_tabs { wait }

import ../pages { open_with, read_as, singular }
import ../rules/helpers { market }

with test_tabs

test "the report has the verdict, its evidence and the findings" {
  tab = open_with(singular)
  tab.click("Copy a report")
  expect tab.copied() == """
    **Structurally singular.** 2 rows touch only 1 column. Whatever the nonzero values are, there's no unique solution.

    - The rows: 2, 4
    - Their columns: 3
    - 5 × 5 · real · 11 entries listed, read as general, counting from 1
    - Structural rank 4, with 3 blocks in 2 independent groups
    - If every stored zero were a nonzero, the rank would be 5. That equals the number of columns, so other values at those places could mend it.

    **Causes: 2**
    - Cause 1 is short by 1: rows 2, 4 touch column 3 (2 rows, 1 column). It has 1 stored zero: (4, 1) on line 9.
    - Cause 2 is short by 1: columns 1, 4 touch row 1 (2 columns, 1 row). It has 1 stored zero: (4, 1) on line 9.

    **Duplicate: 1**
    - (3, 5): 7 on line 8 and 0.5 on line 13 are added up to 7.5.

    **Explicit zero: 1**
    - (4, 1): A zero is stored here, and links nothing.
    """
}

test "the download is the matrix in block order, with its original numbering" {
  tab = open_with(singular)
  tab.click("Download in block order")
  expect tab.downloads().map(file => file.name) == ["bug-blocks.mtx"]
  expect tab.downloads()[0].text().lines()[2..].join("/")
    == "% Original rows: 2 4 1 3 5/% Original columns: 3 1 4 2 5/5 5 10/"
      + "3 2 2/3 1 3/3 3 4/1 1 5/4 4 6/4 5 7.5/2 2 0/2 1 8/5 4 9/5 5 10"
}

test "the download has the symmetry that's chosen under Read as" {
  tab = open_with(market("real general/2 2 4/1 1 4/1 2 1/2 1 1/2 2 5"))
  read_as(tab, "symmetric")
  tab.click("Download in block order")
  expect tab.downloads().map(file => file.name) == ["bug-blocks.mtx"]
  expect tab.downloads()[0].text().lines().filter(line => not line.starts_with("% ")).join("\n")
    == market("real symmetric/2 2 3/1 1 4/2 1 1/2 2 5")
}
