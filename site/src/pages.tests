// What the page tests share.
import test_tabs { BrowserTab, TestColor, css, open_tab, wait }

// Rows 2 and 4 have only column 3 between them, since row 4's other entry is a zero. In block
// order, the rows are 2, 4, 1, 3, 5, and the columns are 3, 1, 4, 2, 5.
//
//        1 2 3 4 5
//     1  x . x x .
//     2  . . x . .
//     3  . x . . x     (3, 5) is listed twice.
//     4  0 . x . .
//     5  . x . . x
pub const singular = """
  %%MatrixMarket matrix coordinate real general
  5 5 11
  1 1 2
  1 3 3
  1 4 4
  2 3 5
  3 2 6
  3 5 7
  4 1 0
  4 3 8
  5 2 9
  5 5 10
  3 5 0.5
  """

// The page says "Analyzing…" until the test waits. An open dialog covers the rest of it.
pub fn start_drop(tab: BrowserTab, name: Str, contents: [u8]) {
  tab.add_file(name, "text/plain", contents)
  tab.drop_files(css(if tab.count(css("dialog[open]")) > 0 { "dialog" } else { ".page" }), [name])
}

pub fn drop(tab: BrowserTab, name: Str, contents: [u8]) {
  start_drop(tab, name, contents)
  wait(100ms)
}

pub fn open_with(text: Str) -> BrowserTab {
  tab = open_tab("/")
  tab.set_frame_rate(10)
  drop(tab, "bug.mtx", text)
  tab
}

pub fn read_as(tab: BrowserTab, symmetry: Str) {
  tab.type("Read as", symmetry)
  wait(100ms)
}

// The middle of a cell of a square plot, in pixels from its corner. Places count from 1 here.
pub fn middle(tab: BrowserTab, size: Int, place: Int) -> F64 {
  (F64(place) - 0.5) * tab.bounding_box(css("canvas")).width / F64(size)
}

// Reads the canvas back. A dot is r, g or b for its color, and / ends a row.
pub fn plotted(tab: BrowserTab, size: Int) -> Text {
  middles = List.filled_by(size, i => middle(tab, size, i + 1))
  middles.map(y => middles.map(x => letter(tab.color_at(css("canvas"), x, y))).join("")).join("/")
}

fn letter(color: TestColor) -> Text {
  if min(color.r, min(color.g, color.b)) > 120 { return "." }
  if color.r > max(color.g, color.b) { "r" } else if color.g > color.b { "g" } else { "b" }
}
