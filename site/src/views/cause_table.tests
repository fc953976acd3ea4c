import test_tabs { BrowserTab, css }

import ../pages { drop, open_with }
import ../rules/helpers { market, paired, without_column_418 }

with test_tabs

fn listed(tab: BrowserTab) -> List<Text> {
  tab.texts(css("tbody td"))
    .chunks(5)
    .list()
    .map(cells => { cells.map(cell => cell.words().list().join(" ")).join(" | ") })
}

const open_panel = css("[role=tab][aria-selected=true]")

test "the causes open first, each with its members, what it touches and how short it is" {
  tab = open_with(without_column_418())
  expect tab.texts(open_panel) == ["Causes 2"]
  expect listed(tab) == [
    "1 | 1 column 418 | 0 rows | 1 | 0 zeros",
    "2 | 900 rows 1–900 | 899 columns 1–417, 419–900 | 1 | 0 zeros",
  ]

  drop(tab, "from-zero.txt", "(0, 0) 1\n(2, 2) 1\n(4, 4) 1")
  expect tab.is_visible("Blocks 7")
    and listed(tab)
      == ["1 | 2 rows 1, 3 | 0 columns | 2 | 0 zeros", "2 | 2 columns 1, 3 | 0 rows | 2 | 0 zeros"]
}

test "with no causes, the findings or the blocks open first, and a sentence replaces the table" {
  tab = open_with("1 1 5\n1 1 5")
  expect tab.texts(open_panel) == ["Findings 1"]
  drop(tab, "tall.mtx", market("general", "3 2 3/1 1 1/2 1 1/3 2 1"))
  expect tab.texts(open_panel) == ["Blocks 2"]
  tab.click("Causes 0")
  expect tab.has_text(css(".details"), "there are no causes") and tab.count(css("table")) == 0
}

test "picking a cause's zero shows its dot and its line, even if it's mirrored" {
  tab = open_with(market("symmetric", "2 2 2/1 1 4/2 1 0"))
  expect listed(tab) == [
    "1 | 1 row 2 | 0 columns | 1 | 1 zero (2, 1) on line 4",
    "2 | 1 column 2 | 0 rows | 1 | 1 zero (1, 2) mirrored from line 4",
  ]

  tab.click("(1, 2)")
  expect tab.texts(css(".readout strong")) == ["Row 1, column 2"]
  expect tab.has_text(css(".excerpt"), "2 1 0")
  tab.click("(1, 2)")
  expect tab.count(css(".readout, .excerpt")) == 0
}

test "a cause's zeros are all counted, and the first five are listed" {
  tab = open_with(market("general", "1 7 7/1 7 0/1 6 0/1 5 0/1 4 0/1 3 0/1 2 0/1 1 0"))
  expect listed(tab)[0]
    == "1 | 1 row 1 | 0 columns | 1 | 7 zeros (1, 1) on line 9 (1, 2) on line 8 "
      + "(1, 3) on line 7 (1, 4) on line 6 (1, 5) on line 5 and 2 more"
}

test "the list ends at 5,000 causes, and gives the true count" {
  set_time_limit(120s)
  tab = open_with(paired(20_000))
  expect tab.texts(open_panel) == ["Causes 10,001"]
  expect tab.is_visible("This lists the first 5,000 of 10,001 causes.")
  expect listed(tab)[..2] == [
    "1 | 10,000 columns 2, 4, 6, 8, 10, 12, … | 0 rows | 10,000 | 0 zeros",
    "2 | 2 rows 1, 2 | 1 column 1 | 1 | 0 zeros",
  ]

  tab.click("Page 500")
  expect listed(tab).last() == "5000 | 2 rows 9997, 9998 | 1 column 9997 | 1 | 0 zeros"
}
