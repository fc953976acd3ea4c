import test_tabs { css, wait }

import ../pages { drop, middle, open_with, plotted, singular }

with test_tabs

const in_file_order = "b.bb./..r../.g..g/..r../.g..g"
const in_block_order = "r..../r..../bbb../...gg/...gg"

test "the toggle moves every dot, and the axes keep the original numbers" {
  tab = open_with(singular)
  expect plotted(tab, 5) == in_file_order
  expect tab.texts(css(".row-axis span")) == ["1", "2", "3", "4", "5"]
  tab.click("Block order")
  wait(1s)
  expect plotted(tab, 5) == in_block_order
  expect tab.texts(css(".row-axis span")) == ["2", "4", "1", "3", "5"]
  expect tab.texts(css(".column-axis span")) == ["3", "1", "4", "2", "5"]
}

test "a slide can be turned back halfway, or cut short by another file" {
  tab = open_with(singular)
  tab.click("Block order")
  wait(400ms)
  tab.click("File order")
  wait(1s)
  expect plotted(tab, 5) == in_file_order
  tab.click("Block order")
  wait(400ms)
  drop(tab, "small.txt", "1 2 5\n2 1 5")
  expect plotted(tab, 2) == ".b/g."
}

test "with reduced motion, the dots jump" {
  tab = open_with(singular)
  tab.set_reduced_motion(true)
  tab.click("Block order")
  wait(50ms)
  expect plotted(tab, 5) == in_block_order
}

test "the duplicate and the zero have rings, and a sound entry doesn't" {
  tab = open_with(singular)
  for (row, column, is_flagged) in [(3, 5, true), (4, 1, true), (5, 5, false)] {
    color = tab.color_at(css("canvas"), middle(tab, 5, column) + 27.0, middle(tab, 5, row))
    expect (color.b < 100) == is_flagged
  }
}

test "the plot zooms, follows a drag, and comes back" {
  tab = open_with("1 1 1\n100 100 1")
  rows = css(".row-axis span")
  whole = tab.texts(rows)
  expect whole.last() == "100"
  for _ in 0..3 { tab.click("Zoom in") }
  expect tab.texts(rows).has("50") and not tab.texts(rows).has("42")
  tab.point_at(css("canvas"), 100.0, 10.0)
  tab.pointer_down()
  tab.point_at(css("canvas"), 100.0, 300.0)
  tab.pointer_up()
  expect tab.texts(rows).has("42")
  tab.press_in(css("canvas"), "0")
  expect tab.texts(rows) == whole
}
