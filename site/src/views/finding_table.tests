import test_tabs { css, open_tab, wait }

import ../pages { open_with, plotted, singular }
import ../rules/analysis { analyze }
import ../rules/drafts { Part }

with test_tabs

test "each finding is listed with its place and its lines" {
  tab = open_with(singular)
  tab.click("Findings 2")
  expect tab.texts(css("tbody td")) == [
    "(3, 5)",
    "Duplicate. 7 on line 8 and 0.5 on line 13 are added up to 7.5.",
    "8",
    "(4, 1)",
    "Explicit zero. A zero is stored here, and links nothing.",
    "9",
  ]
}

test "the findings can be narrowed to one kind, and widened again" {
  tab = open_tab("/")
  tab.click("Not so symmetric")
  wait(100ms)
  expect tab.has_text(css(".notice"), "The claim that it's symmetric is false in 3 places.")
  expect tab.texts(css(".kinds button"))
    == ["Not finite 1", "False symmetry 3", "In both triangles 2"]
  tab.click("False symmetry 3")
  expect tab.texts(css("tbody button")) == ["(3, 2)", "(3, 6)", "(5, 4)"]
  tab.click("False symmetry 3")
  expect tab.count(css("tbody button")) == 6
}

test "picking a finding shows its dot and its line, even in a large matrix" {
  tab = open_with("1 1 1\n700 20 0\n900 900 1")
  tab.click("Findings 1")
  tab.click("(700, 20)")
  expect tab.texts(css(".readout strong")) == ["Row 700, column 20"]
  expect tab.texts(css(".row-axis span")).has("702")
  expect tab.has_text(css(".excerpt"), "700 20 0")
  tab.click("(700, 20)")
  expect tab.count(css(".readout, .excerpt")) == 0
}

test "a long list is cut short, and says so, but its count is exact" {
  tab = open_with(List.filled_by(2_001, i => "{i + 1} 1 0\n").join(""))
  tab.click("Findings 2,001")
  expect tab.texts(css(".kinds button")) == ["Explicit zero 2,001"]
  expect tab.count(css("tbody button")) == 10
  expect tab.has_text(css(".details"), "the first 2,000 of each kind")
}

test "a clean file has a sentence in place of the table" {
  tab = open_with("1 1 5")
  tab.click("Findings 0")
  expect tab.has_text(css(".details"), "No entry is a duplicate") and tab.count(css("table")) == 0
}

test "picking a finding leaves a small matrix wholly in view" {
  tab = open_with(singular)
  before = plotted(tab, 5)
  tab.click("Findings 2")
  tab.click("(4, 1)")
  expect tab.texts(css(".column-axis span")) == ["1", "2", "3", "4", "5"]
  expect plotted(tab, 5) == before
}

test "a finding that's seen up close stays in view when the order changes" {
  // Row 700 needs only rows 1 and 20, so it moves nearly to the top.
  tab = open_with("1 1 1\n700 20 1\n700 20 1\n20 1 1\n20 20 1\n900 900 1")
  tab.click("Findings 1")
  tab.click("(700, 20)")
  tab.click("Block order")
  wait(2s)
  expect tab.texts(css(".readout strong")) == ["Row 700, column 20"]
}

test "a NaN among duplicates is shown on its own line" {
  set_time_limit(120s)
  tab = open_with("2 2 0.5\n2 2 2\n2 2 3\n2 2 4\n2 2 5\n2 2 nan\n2 2 7")
  tab.click("Findings 2")
  tab.click("Not finite 1")
  expect tab.has_text(css(".finding"), "NaN on line 6") and tab.texts(css("tbody td"))[2] == "6"
  tab.click("(2, 2)")
  expect tab.has_text(css(".excerpt"), "2 2 nan")
}

test "a finding about a bad value gives a line that has one" (parts: List<Part>) {
  found = analyze("2 2 0.5\n" + parts.map(part => "1 1 {part.word}\n").join(""))
  for row in rows_of(found) {
    culprit = match row.kind {
      :explicit_zero => parts.find_where(part => part.number == 0.0)
      :not_finite => parts.find_where(part => not part.number.is_finite())
      else => none
    }

    // Duplicates, and a sum that overflows, are about all of the lines.
    line = 2 + (culprit else 0)
    expect row.line == line
    if row.detail.contains(" on line ") {
      expect row.detail.replace(",", " ").replace(".", " ").contains(" on line {line} ")
    }
  }
}
