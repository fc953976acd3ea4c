import test_tabs { BrowserTab, css, wait }

import ../pages { drop, open_with, plotted, singular }
import ../rules/helpers { market, paired, without_column_418 }

with test_tabs

fn listed(tab: BrowserTab) -> List<Text> {
  var causes = List<List<Text>>()
  for part in tab.texts(css("tbody :is(.row-link, .part)")) {
    // Each cause begins with its number.
    if part.to_int() is not none { causes.push([]) }
    causes[causes.size - 1].push(part)
  }

  causes.map(parts => parts.join(" | "))
}

const rows = css(".row-axis span")
const columns = css(".column-axis span")
const open_panel = css("[role=tab][aria-selected=true]")

test "the causes open first, each with its members, what it touches and how short it is" {
  tab = open_with(without_column_418())
  expect tab.texts(open_panel) == ["Causes 2"]
  expect listed(tab) == [
    "1 | Short by 1. 1 column: 418 | Touches 0 rows",
    "2 | Short by 1. 900 rows: 1–900 | Touches 899 columns: 1–417, 419–900",
  ]

  drop(tab, "from-zero.txt", "(0, 0) 1\n(2, 2) 1\n(4, 4) 1")
  expect tab.is_visible("Blocks 7")
    and listed(tab) == [
      "1 | Short by 2. 2 rows: 1, 3 | Touches 0 columns",
      "2 | Short by 2. 2 columns: 1, 3 | Touches 0 rows",
    ]
}

test "with no causes, the findings or the blocks open first, and a sentence replaces the table" {
  tab = open_with("1 1 5\n1 1 5")
  expect tab.texts(open_panel) == ["Findings 1"]
  drop(tab, "tall.mtx", market("real general/3 2 3/1 1 1/2 1 1/3 2 1"))
  expect tab.texts(open_panel) == ["Blocks 2"]
  tab.click("Causes 0")
  expect tab.has_text(css(".details"), "there are no causes") and tab.count(css("table")) == 0
}

test "picking a cause's zero shows its dot and its line, even if it's mirrored" {
  tab = open_with(market("real symmetric/2 2 2/1 1 4/2 1 0"))
  expect listed(tab) == [
    "1 | Short by 1. 1 row: 2 | Touches 0 columns | 1 stored zero: (2, 1) on line 4",
    "2 | Short by 1. 1 column: 2 | Touches 0 rows | 1 stored zero: (1, 2) mirrored from line 4",
  ]

  tab.click("(1, 2)")
  expect tab.texts(css(".readout strong")) == ["Row 1, column 2"]
  expect tab.has_text(css(".excerpt"), "2 1 0")
  tab.click("(1, 2)")
  expect tab.count(css(".readout, .excerpt")) == 0
}

test "a cause's zeros are all counted, and the first five are listed" {
  tab = open_with(market("real general/1 7 7/1 7 0/1 6 0/1 5 0/1 4 0/1 3 0/1 2 0/1 1 0"))
  expect listed(tab)[0]
    == "1 | Short by 1. 1 row: 1 | Touches 0 columns | 7 stored zeros: (1, 1) on line 9, (1, 2) on line 8, "
      + "(1, 3) on line 7, (1, 4) on line 6, (1, 5) on line 5, and 2 more"
}

test "only a cause that stores a zero has a line about zeros" {
  tab = open_with(market("real general/4 4 6/1 1 1/2 1 1/2 2 0/3 2 1/4 3 1/4 4 1"))
  expect listed(tab) == [
    "1 | Short by 1. 2 rows: 1, 2 | Touches 1 column: 1 | 1 stored zero: (2, 2) on line 5",
    "2 | Short by 1. 2 columns: 3, 4 | Touches 1 row: 4",
  ]
}

test "the list ends at 5,000 causes, and gives the true count" {
  set_time_limit(120s)
  tab = open_with(paired(20_000))
  expect tab.texts(open_panel) == ["Causes 10,001"]
  expect tab.is_visible("This lists the first 5,000 of 10,001 causes.")
  expect listed(tab)[..2] == [
    "1 | Short by 10,000. 10,000 columns: 2, 4, 6, 8, 10, 12, … | Touches 0 rows",
    "2 | Short by 1. 2 rows: 1, 2 | Touches 1 column: 1",
  ]

  tab.click("Page 500")
  expect listed(tab).last() == "5000 | Short by 1. 2 rows: 9997, 9998 | Touches 1 column: 9997"
  tab.click("Show cause 5000")
  expect tab.texts(rows).has("9998") and tab.texts(columns).has("10000")
  expect tab.texts(css(".details .members dd")) == ["9997, 9998", "9997"]
}

test "picking a cause marks it in either order, until it's picked again" {
  set_time_limit(120s)
  tab = open_with(singular)
  tab.set_reduced_motion(true)
  tab.click("Show cause 2")
  expect plotted(tab, 5) == "r.br./..b../.g..g/..b../.g..g"
  expect tab.texts(css(".legend li")).has("Too few rows")
  expect tab.texts(css(".details .members dd")) == ["1", "1, 4"]
  tab.click("Block order")
  wait(200ms)
  expect plotted(tab, 5) == "b..../b..../brr../...gg/...gg"
  tab.press_in("Show cause 2", "enter")
  expect plotted(tab, 5) == "r..../r..../bbb../...gg/...gg"
  expect tab.texts(css(".legend li")).has("Too few columns")
  expect tab.count(css("tbody [aria-current=true], .details .members")) == 0
}

test "picking an empty column zooms in on it in either order, and lasts through the toggle" {
  set_time_limit(120s)
  tab = open_with(without_column_418())
  tab.set_reduced_motion(true)
  (first, second) = each(("File order", "Block order"), ("Block order", "File order"))
  tab.click(first)
  wait(200ms)
  whole = tab.texts(columns)
  tab.press_in("Show cause 1", "enter")
  expect tab.texts(css(".segmented [aria-pressed=true]")) == [first]
  expect tab.texts(columns) != whole and is_near_418(tab)
  tab.click(second)
  wait(200ms)
  expect is_near_418(tab) and tab.texts(css("tbody [aria-current=true]")) == ["1"]
  tab.click("Show cause 1")
  expect tab.is_disabled("Zoom out")
}

// In block order, the empty column is the last. In file order, every fifth column has a label.
fn is_near_418(tab: BrowserTab) -> Bool {
  labels = tab.texts(columns)
  (labels.has("418") and labels.has("896")) or (labels.has("415") and labels.has("420"))
}

test "the toggle zooms in on a cause that it brings together, unless the plot was zoomed out" {
  set_time_limit(120s)
  middle_rows = List.filled_by(298, i => "{i + 2} {i + 2} 1\n").join("")
  tab = open_with("1 1 1\n{middle_rows}300 1 1")
  tab.set_reduced_motion(true)
  tab.click("Show cause 2")
  expect tab.is_disabled("Zoom out")
  tab.click("Block order")
  expect not tab.is_disabled("Zoom out")
  tab.click("Show all")
  tab.click("Block order")
  expect tab.is_disabled("Zoom out") and tab.texts(css("tbody [aria-current=true]")) == ["2"]
}

test "in a narrow window, the whole of a cause fits, and its zero can still be picked" {
  tab = open_with(singular)
  width = each(360, 1_024)
  tab.resize(width, 700)
  zero = css("tbody tr:first-child .zeros button")
  box = tab.bounding_box(zero)
  expect box.x + box.width <= F64(width) - 30.0
  tab.click(zero)
  expect tab.texts(css(".readout strong")) == ["Row 4, column 1"]
}
