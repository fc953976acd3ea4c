// The wrong and misleading answers that README.md's limits warn of. If one is mended, say so there.
import test_tabs { css }

import ./pages { open_with, read_as, start_drop }
import ./rules/helpers { market, slashed }

with test_tabs

test "some files are misread with no warning" {
  (lines, summary, set_of_rows) = each(
    ("0,1,2/0,0,4/1,0,1", "real · 3 entries", ""),
    ("# col,row,value/1,1,4/1,2,3", "real · 2 entries", "2"),
    ("# type: global sparse matrix/# rows: 3/# columns: 3/1 1 4/2 2 5", "real · 2 entries", ""),
    ("1\t\t2/2\t\t1", "pattern · 2 entries", ""),
  )

  tab = open_with(slashed(lines))
  expect tab.count(css(".notice.warning")) == 0
  expect tab.texts(css(".summary")) == ["2 × 2 · {summary} listed"]
  expect (tab.texts(css(".evidence dd")).first() else "") == set_of_rows
  expect tab.is_visible("Structurally nonsingular") == set_of_rows.is_empty()
}

test "a tall matrix's verdict names an empty row, though an empty column makes it singular" {
  tab = open_with(market("real general/4 2 3/1 1 1/2 1 1/3 1 1"))
  expect tab.is_visible("Structurally singular")
  expect tab.texts(css(".verdict .causes"))
    == ["There are 3 causes. The first is short by 1: row 4 touches no columns (1 row, 0 columns)."]
}

test "the second rank fills a zero on a skew-symmetric diagonal" {
  tab = open_with(market("real skew-symmetric/3 3 2/2 1 1/3 3 0"))
  expect tab.texts(css(".figures dd"))[0] == "2 of 3"
  expect tab.has_text(css(".verdict .blame"), "the rank would be 3. ")
  expect tab.has_text(css(".verdict .blame"), "other values at those places could mend it.")
}

test "choosing a symmetry abandons a file that's being analyzed" {
  tab = open_with("2 1 5")
  start_drop(tab, "next.txt", "3 3 8")
  expect tab.is_visible("Analyzing…")
  read_as(tab, "symmetric")
  expect tab.texts(css("h2"))[0] == "bug.mtx" and not tab.is_visible("Analyzing…")
  expect tab.value("Read as") == "symmetric" and tab.texts(css(".figures dd"))[0] == "2 of 2"
}
