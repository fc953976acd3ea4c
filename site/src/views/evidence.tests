import test_tabs { css }

import ../pages { open_with, singular }

with test_tabs

test "the diagram has a line from each row to each column that it touches" {
  tab = open_with("1 2 1\n3 2 1\n3 4 1\n4 4 1\n2 1 1\n2 3 1")
  expect tab.texts(css(".equation")) == ["1", "3", "4"] and tab.texts(css(".unknown")) == ["2", "4"]
  expect tab.count(css(".evidence line")) == 4 and tab.count(css(".left-out")) == 1
  for (row, column) in [("1", "2"), ("3", "2"), ("3", "4"), ("4", "4")] {
    from = tab.attribute(css(".equation text", text: row), "x") else ""
    to = tab.attribute(css(".unknown text", text: column), "x") else ""
    expect tab.count(css(".evidence line[x1='{from}'][x2='{to}']")) == 1
  }

  expect tab.count(css(".hint")) == 0
}

test "a stored zero that would have given the rows another column is pointed out" {
  tab = open_with(singular)
  expect tab.count(css(".evidence line")) == 2
  expect tab.texts(css(".hint"))[0].starts_with("These rows also store a zero at (4, 1).")
}
