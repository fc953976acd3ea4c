import test_tabs { css, wait }

import ../pages { open_with, singular }
import ../rules/analysis { analyze }

test "each block is listed with its group, its members and what it needs" with test_tabs {
  tab = open_with(singular)
  tab.click("Blocks 3")
  expect tab.texts(css("tbody td")).chunks(6).list().map(cells => cells.join(" | ")) == [
    "1 | 1 | 2 × 1 Too many rows | 2, 4 | 3 | none",
    "2 | 1 | 1 × 2 Too few rows | 1 | 1, 4 | 1",
    "3 | 2 | 2 × 2 | 3, 5 | 2, 5 | none",
  ]
}

test "picking a block shows it in block order, and names all of its members" with test_tabs {
  ring = List.filled_by(8, i => "{2 * i + 1} {i + 1} 1\n{2 * i + 1} {(i + 1) % 8 + 1} 1\n")
  tab = open_with(ring.join(""))
  tab.click("Blocks 15")
  expect tab.is_visible("1, 3, 5, 7, …")
  tab.click("Show block 1")
  wait(2s)
  expect tab.texts(css(".segmented [aria-pressed=true]")) == ["Block order"]
  expect tab.texts(css(".row-axis span"))[..3] == ["1", "3", "5"]
  expect tab.texts(css(".details .members dd")) == ["1, 3, 5, 7, 9, 11, 13, 15", "1–8"]
}

test "when there are too many blocks to list, the small square ones are left out" {
  blocks = analyze("1 1 1\n2 2 1\n2 3 1\n3 2 1\n3 3 1\n4 4 0").ordering.blocks
  expect rows_of(blocks, 3).map(row => row.index) == [1, 2, 3]
  expect rows_of(blocks, 2).map(row => row.index) == [2, 3]
}

fn diagonal(size: Size) -> Text { List.filled_by(size, i => "{i + 1} {i + 1} 0.5\n").join("") }

test "ten blocks have no footer, and eleven do" with test_tabs {
  size = each(10, 11)
  tab = open_with(diagonal(size))
  expect tab.count(css("tbody tr")) == 10
  expect tab.has_text(css(".details"), "1–10 of {size}") == (size == 11)
}

test "the list says when it leaves blocks out" with test_tabs {
  set_time_limit(120s)
  size = each(5_000, 5_001)
  tab = open_with(diagonal(size))
  note = "This lists 5,000 blocks, choosing those that aren't square and then the largest."
  expect tab.has_text(css(".details"), "1–10 of 5,000") and tab.is_visible(note) == (size == 5_001)
}
