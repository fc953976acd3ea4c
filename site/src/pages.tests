// What the page tests share.
import test_tabs { BrowserTab, css, open_tab, wait }

// Rows 2 and 4 have only column 3 between them, since row 4's other entry is a zero. In block
// order, the rows are 2, 4, 1, 3, 5, and the columns are 3, 1, 4, 2, 5.
//
//        1 2 3 4 5
//     1  x . x x .
//     2  . . x . .
//     3  . x . . x     (3, 5) is listed twice.
//     4  0 . x . .
//     5  . x . . x
pub const singular = """
  %%MatrixMarket matrix coordinate real general
  5 5 11
  1 1 2
  1 3 3
  1 4 4
  2 3 5
  3 2 6
  3 5 7
  4 1 0
  4 3 8
  5 2 9
  5 5 10
  3 5 0.5
  """

pub fn drop(tab: BrowserTab, name: Str, contents: [u8]) {
  tab.add_file(name, "text/plain", contents)
  tab.drop_files(css(".page"), [name])
  wait(100ms)
}

pub fn open_with(text: Str) -> BrowserTab {
  tab = open_tab("/")
  drop(tab, "bug.mtx", text)
  tab
}
