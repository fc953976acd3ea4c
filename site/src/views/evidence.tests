import test_tabs { css }

import ../pages { open_with, singular }
import ../rules/helpers { market, read_ranges }

with test_tabs

test "the diagram has a line from each row to each column that it touches" {
  tab = open_with("1 2 1\n3 2 1\n3 4 1\n4 4 1\n2 1 1\n2 3 1")
  expect tab.texts(css(".equation")) == ["1", "3", "4"] and tab.texts(css(".unknown")) == ["2", "4"]
  expect tab.count(css(".evidence line")) == 4 and tab.count(css(".left-out")) == 1
  for (row, column) in [("1", "2"), ("3", "2"), ("3", "4"), ("4", "4")] {
    from = tab.attribute(css(".equation text", text: row), "x") else ""
    to = tab.attribute(css(".unknown text", text: column), "x") else ""
    expect tab.count(css(".evidence line[x1='{from}'][x2='{to}']")) == 1
  }
}

test "a stored zero that would have given the rows another column has no line in the diagram" {
  tab = open_with(singular)
  expect tab.count(css(".evidence line")) == 2
}

test "of the zeros that the rows store, the verdict and the report say only if they're to blame" {
  tab = open_with(market("real general/4 4 6/1 1 1/2 1 1/2 2 0/3 2 1/4 3 1/4 4 1"))
  tab.click("Copy a report")
  for text in [tab.texts(css(".verdict"))[0], tab.copied() else ""] {
    expect text.contains("the stored zeros aren't to blame")
    expect not text.contains("also store") and not text.contains("A solver")
  }
}

test "a long set of rows is named in full, on the page and in the report" {
  // Three rows in every four make a chain that's one column short. The rest have a column each.
  first_index = each(0, 1)
  all = List.filled_by(399, i => i + first_index)
  rows = all.filter(row => (row - first_index) % 4 != 3)
  columns = rows[1..].list()
  var lines = all.filter(row => not rows.has(row)).map(row => "{row} {row} 1")
  for i, column in columns {
    lines.append(["{rows[i]} {column} 1", "{column} {column} 1"])
  }

  tab = open_with(lines.join("\n"))
  shown = tab.texts(css(".evidence dd"))
  expect tab.texts(css(".evidence dt")) == ["300 rows", "299 columns"]
  expect shown.map(read_ranges) == [rows, columns]
  tab.click("Copy a report")
  expect tab.copied()?.contains("- The rows: {shown[0]}\n- Their columns: {shown[1]}\n") == true
}
