import test_tabs { BrowserTab, css, wait }

import ../pages { drop, middle, open_with, plotted, singular }
import ../rules/helpers { market, without_column_418 }

with test_tabs

const in_file_order = "b.bb./..r../.g..g/..r../.g..g"
const in_block_order = "r..../r..../bbb../...gg/...gg"

test "the toggle moves every dot, and the axes keep the original numbers" {
  tab = open_with(singular)
  expect plotted(tab, 5) == in_file_order
  expect tab.texts(css(".row-axis span")) == ["1", "2", "3", "4", "5"]
  tab.click("Block order")
  wait(2s)
  expect plotted(tab, 5) == in_block_order
  expect tab.texts(css(".row-axis span")) == ["2", "4", "1", "3", "5"]
  expect tab.texts(css(".column-axis span")) == ["3", "1", "4", "2", "5"]
}

test "a slide can be turned back halfway, or cut short by another file" {
  set_time_limit(120s)
  tab = open_with(singular)
  tab.click("Block order")
  wait(400ms)
  tab.click("File order")
  wait(2s)
  expect plotted(tab, 5) == in_file_order
  tab.click("Block order")
  wait(400ms)
  drop(tab, "small.txt", "1 2 5\n2 1 5")
  expect plotted(tab, 2) == ".b/g."
}

test "with reduced motion, the dots jump" {
  tab = open_with(singular)
  tab.set_reduced_motion(true)
  tab.click("Block order")
  wait(200ms)
  expect plotted(tab, 5) == in_block_order
}

test "the duplicate and the zero have rings, and a sound entry doesn't" {
  tab = open_with(singular)
  for (row, column, is_flagged) in [(3, 5, true), (4, 1, true), (5, 5, false)] {
    color = tab.color_at(css("canvas"), middle(tab, 5, column) + 27.0, middle(tab, 5, row))
    expect (color.b < 100) == is_flagged
  }
}

test "the plot zooms, follows a drag, and comes back" {
  tab = open_with("1 1 1\n100 100 1")
  rows = css(".row-axis span")
  whole = tab.texts(rows)
  expect whole.last() == "100"
  for _ in 0..3 { tab.click("Zoom in") }
  expect tab.texts(rows).has("50") and not tab.texts(rows).has("42")
  tab.point_at(css("canvas"), 100.0, 10.0)
  tab.pointer_down()
  tab.point_at(css("canvas"), 100.0, 300.0)
  tab.pointer_up()
  expect tab.texts(rows).has("42")
  tab.press_in(css("canvas"), "0")
  expect tab.texts(rows) == whole
}

const card = css(".readout > *")

fn point(tab: BrowserTab, size: Int, row_place: Int, column_place: Int) {
  tab.point_at(css("canvas"), middle(tab, size, column_place), middle(tab, size, row_place))
}

test "a dot gives its original coordinates in either order" {
  tab = open_with(singular)
  expected: List<Text> = ["Row 1, column 3", "3", "Line 4", "Makes block 2 need block 1"]
  point(tab, 5, 1, 3)
  expect tab.texts(card) == expected
  tab.click("Block order")
  wait(2s)
  point(tab, 5, 1, 3)
  expect tab.texts(card).is_empty()
  point(tab, 5, 3, 1)
  expect tab.texts(card) == expected
  point(tab, 5, 4, 5)
  expect tab.texts(card)
    == ["Row 3, column 5", "7.5", "Line 8 and 1 more", "In block 3", "Duplicate"]
}

test "a symmetric file's diagonal keeps its value, and its triangle is mirrored" {
  tab = open_with(market("real symmetric/2 2 2/1 1 4/2 1 -3"))
  point(tab, 2, 1, 1)
  expect tab.texts(card)[..3] == ["Row 1, column 1", "4", "Line 3"]
  point(tab, 2, 1, 2)
  expect tab.texts(card) == ["Row 1, column 2", "-3", "Mirrored from line 4", "Matched, in block 2"]
}

test "a click holds a dot through the toggle, until a blank cell is clicked or the file changes" {
  set_time_limit(120s)
  tab = open_with(singular)
  point(tab, 5, 5, 2)
  tab.pointer_down()
  tab.pointer_up()
  tab.click("Block order")
  wait(2s)
  expect tab.texts(card)[0] == "Row 5, column 2"
  if each(true, false) {
    point(tab, 5, 1, 5)
    tab.pointer_down()
    tab.pointer_up()
  } else {
    drop(tab, "empty.mtx", market("real general/2 2 0"))
  }

  expect tab.texts(card).is_empty()
}

// The color behind a cell's dot, as how much redder than blue it is. The bare sheet gives -4.
fn warmth(tab: BrowserTab, row_place: Int, column_place: Int) -> Int {
  (x, y) = (middle(tab, 5, column_place), middle(tab, 5, row_place))
  color = tab.color_at(css("canvas"), x + 30.0, y + 30.0)
  color.r - color.b
}

test "bands lie along the evidence's rows and columns, and boxes on the blocks" {
  tab = open_with(singular)
  expect [1, 2, 3, 4, 5].filter(row => warmth(tab, row, 5) > 0) == [2, 4]
  expect [1, 2, 3, 4, 5].filter(column => warmth(tab, 5, column) > 0) == [3]
  tab.click("Block order")
  wait(2s)
  expect [1, 2, 3, 4, 5].filter(row => warmth(tab, row, 5) > 0) == [1, 2]
  expect [1, 2, 3, 4, 5].filter(column => warmth(tab, 5, column) > 0) == [1]
  expect [1, 2, 3, 4, 5].filter(row => warmth(tab, row, 5) < -10) == [4, 5]
  expect [1, 2, 3, 4, 5].filter(column => warmth(tab, 5, column) < -10) == [4, 5]
}

const canvas = css("canvas")

test "the first cause is marked in place of a set of rows that touches more" {
  // Rows 1 to 4 touch only three columns, and columns 4 and 5 only row 5.
  tab = open_with("1 1 1\n2 1 1\n2 2 1\n3 2 1\n3 3 1\n4 3 1\n5 4 1\n5 5 1")
  expect tab.texts(css(".evidence dd")) == ["1–4", "1–3"]
  expect plotted(tab, 5) == "b..../bb.../.bb../..b../...rr"
  expect [1, 2, 3, 4, 5].filter(column => warmth(tab, 5, column) > 0) == [4, 5]
  expect [1, 2, 3, 4, 5].filter(row => warmth(tab, row, 1) > 0).is_empty()
  expect tab.texts(css(".legend li")).last() == "Too few rows"
}

test "the first cause is marked where no set of rows is displayed" {
  tab = open_with(market("real general/2 4 4/1 1 1/1 2 1/2 3 1/2 4 1"))
  y = middle(tab, 4, 2)
  dots = [1, 2].map(column => tab.color_at(canvas, middle(tab, 4, column), y))
  expect dots.all(color => color.r > 150 and color.b < 100)
  expect tab.color_at(canvas, middle(tab, 4, 3), middle(tab, 4, 3)).r < 100
}

// Whether there's a strong red within two pixels of a point.
fn is_vivid_near(tab: BrowserTab, x: F64, y: F64) -> Bool {
  [-2.0, -1.0, 0.0, 1.0, 2.0].any(step => {
    color = tab.color_at(canvas, x + step, y + step)
    color.r - color.g > 120
  })
}

test "two rows among 900 are easy to spot, and so are their dots" {
  set_time_limit(120s)
  lines = List.filled_by(900, i => "{i + 1} {if i == 600 { 301 } else { i + 1 }} 1")
  tab = open_with((lines + ["1 601 1"]).join("\n"))
  expect tab.texts(css(".evidence dd")) == ["301, 601", "301"]
  x = middle(tab, 900, 800)
  expect [301, 450, 601].map(row => is_vivid_near(tab, x, middle(tab, 900, row)))
    == [true, false, true]

  // A dot's corner is outside both of the bands that cross there.
  corner = tab.color_at(canvas, middle(tab, 900, 301) + 3.0, middle(tab, 900, 301) - 3.0)
  expect corner.r - corner.g > 60
}

test "a marked column shows in a matrix that's thinner than a pixel, and among dense dots" {
  set_time_limit(120s)
  (height, width) = each((1, 2_000), (24, 500))
  var lines = List<Text>()
  for i in 0..height * width {
    if i % width != 99 { lines.push("{i / width + 1} {i % width + 1} 1") }
  }

  tab = open_with("{height} {width} {lines.size}\n{lines.join("\n")}")
  y = middle(tab, 1, 1) + 8.0
  expect [100, 200].map(column => is_vivid_near(tab, middle(tab, width, column), y))
    == [true, false]
}

// How much redder than green the plot is at a place. The bare sheet gives -1.
fn redness(tab: BrowserTab, size: Int, row_place: Int, column_place: Int) -> Int {
  color = tab.color_at(canvas, middle(tab, size, column_place), middle(tab, size, row_place))
  color.r - color.g
}

test "an empty column is marked, and the plot isn't red all over" {
  tab = open_with(without_column_418())
  expect redness(tab, 900, 100, 418) > 10
  for (row, column) in [(100, 400), (100, 440), (418, 100), (800, 100), (700, 700)] {
    expect redness(tab, 900, row, column) <= 0
  }
}

// It's diagonal, so the dot under a point of the diagonal tells where the plot has moved to.
fn open_diagonal() -> BrowserTab {
  open_with(List.filled_by(40, i => "{i + 1} {i + 1} 1\n").join(""))
}

// The row of the dot that's now where this row's dot began.
fn row_at(tab: BrowserTab, place: Int) -> Int {
  point(tab, 40, place, place)
  (row, _) = tab.texts(card)[0].cut(',')
  row.strip_prefix("Row ")?.to_int() else panic("no dot is there")
}

test "the wheel zooms in, and back out to the whole matrix" {
  tab = open_diagonal()
  top = tab.bounding_box(canvas).y
  tab.scroll_by(canvas, 0.0, -300.0)
  first = row_at(tab, 3)
  expect 3 < first < 20 and row_at(tab, 38) == 41 - first
  tab.scroll_by(canvas, 0.0, 5000.0)
  expect row_at(tab, 3) == 3 and row_at(tab, 38) == 38
  expect tab.bounding_box(canvas).y == top
}

test "with nothing to zoom out of, the wheel scrolls the page" {
  tab = open_diagonal()
  tab.resize(390, 800)
  tab.hover(canvas)
  top = tab.bounding_box(canvas).y
  tab.scroll_by(canvas, 0.0, 50.0)
  expect tab.bounding_box(canvas).y == top - 50.0
}

// Puts a finger on each of two dots' places, and slides them to two others.
fn pinch(tab: BrowserTab, from: [Int], to: [Int]) {
  for i, place in from {
    tab.finger_down(canvas, middle(tab, 40, place), middle(tab, 40, place), finger: i + 1)
  }

  for i, place in to {
    tab.finger_move(canvas, middle(tab, 40, place), middle(tab, 40, place), finger: i + 1)
  }

  for finger in [1, 2] { tab.finger_up(finger) }
}

test "a pinch keeps its dots under the fingers, and picks neither" {
  tab = open_diagonal()
  pinch(tab, [10, 16], [7, 19])
  expect tab.texts(card).is_empty()
  expect [7, 13, 19, 33].map(place => row_at(tab, place)) == [10, 13, 16, 23]
  pinch(tab, [5, 35], [19, 21])
  expect [7, 13, 19, 33].map(place => row_at(tab, place)) == [7, 13, 19, 33]
}

test "a dot that has no finding can be read with the keyboard" {
  set_time_limit(120s)
  tab = open_with(singular)
  for key in ["n", "n", "n", "p"] { tab.press_in(canvas, key) }
  expect tab.texts(card) == ["Row 1, column 3", "3", "Line 4", "Makes block 2 need block 1"]
  expect tab.has_text(css(".excerpt"), "1 3 3")
  tab.press_in(canvas, "escape")
  expect tab.texts(card).is_empty()
}

test "in either order, the keys read every dot that the pointer can, row by row" {
  set_time_limit(120s)
  tab = open_with("1 1 2\n1 3 3\n2 3 5\n3 1 0\n3 2 6\n3 2 1")
  tab.set_reduced_motion(true)
  tab.click(each("File order", "Block order"))
  wait(200ms)
  var pointed = List<List<Text>>()
  for place in 0..9 {
    point(tab, 3, place / 3 + 1, place % 3 + 1)
    shown = tab.texts(card)
    if not shown.is_empty() { pointed.push(shown) }
  }

  expect pointed.size == 5
  for (key, cards) in [("n", pointed), ("p", pointed.reversed())] {
    // A step past the last dot lets go of it.
    for expected in cards + [[]] {
      tab.press_in(canvas, key)
      expect tab.texts(card) == expected
    }
  }
}

test "up close, the keys go through the dots that are in view" {
  set_time_limit(120s)
  tab = open_diagonal()
  for key in ["+", "+", "n"] { tab.press_in(canvas, key) }
  expect tab.texts(card)[0].starts_with("Row {tab.texts(css(".row-axis span"))[0]}, ")
  expect not tab.texts(card)[0].starts_with("Row 1, ")
}
