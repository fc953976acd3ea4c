import ../analysis { analyze }
import ../helpers { slashed }
import ./read { read_listing }
import ./readings { sparse, summary, warnings }

test "a bare list's first line is its size only if it fits the rest" {
  expect summary("2 5 2\n1 1 7\n2 4 8") == "2x5 from 1: 0,0=7 1,3=8"
  expect read_listing("2 5 2\n1 1 7\n2 4 8").notes == [:size_from_line(1)]
  expect summary("2 5 3\n1 1 7\n2 4 8") == "5x5 from 1: 1,4=3 0,0=7 1,3=8"
  expect summary("2 5 2.0\n1 1 7\n2 4 8") == "5x5 from 1: 1,4=2 0,0=7 1,3=8"
  expect summary("1 1 1\n2 2 1") == "2x2 from 1: 0,0=1 1,1=1"
  expect summary("1 1 2\n1 1 0\n1 1 5") == "1x1 from 1: 0,0=0 0,0=5"
  expect summary("1 1 0") == "1x1 from 1: 0,0=0"
}

test "a size line under titles is still rows, columns and entries" {
  expect summary(slashed("value,col,row/3,2,1/0.5,2,3")) == "3x2 from 1: 2,1=0.5"
  expect summary(slashed("j,i/3,2,1/2,3")) == "3x2 from 1: 2,1=nonzero"
  expect read_listing(slashed("col,row,value/3,2,7/2,3,0.5")).notes.has(:entry_like_size(2))
  expect not read_listing(slashed("col,row,value/2,3,7/2,3,0.5")).notes.has(:entry_like_size(2))
}

test "a bare list that was cut short isn't quietly mended by its size line" {
  expect warnings("3 3 3\n1 1 1\n2 2 1") == [
    "Line 1 is read as an entry, but may be meant as the size. For that, it has to be three plain "
      + "whole numbers that end with the count of the entries below it, which is 2.",
  ]
  expect warnings("1 1 1\n2 2 1\n3 3 3").is_empty()
  expect warnings("3 3 0.5\n1 1 1\n2 2 1").is_empty()
}

test "a size line isn't quietly made an entry by an index that's off by one" {
  (lines, outside) = each(
    ("3 3 3/1 1 1/2 2 1/4 4 1", "(4, 4), on line 4"),
    ("3 3 3/0 0 1/3 1 1/1 3 1", "(3, 1), on line 3"),
    ("2 1 2/1 1 1/1 2 1", "(1, 2), on line 3"),
  )

  expect warnings(slashed(lines)) == [
    "Line 1 is read as an entry, but may be meant as the size. If so, {outside}, is outside it.",
  ]
}

test "a first line that fits as the size, or couldn't be one, has no warning" {
  lines = each(
    "3 3 3.0/1 1 1/2 2 1/4 4 1",
    "3 3 3/1 1 1/2 2 1/3 3 1",
    "1 1 2/1 2 -1/2 2 2",
    "0 0 2/0 1 -1/1 1 2",
    "{sparse}/# rows: 4/# columns: 4/3 3 3/1 1 1/2 2 1/4 4 1",
    "3 3 0",
  )

  expect warnings(slashed(lines)).is_empty()
}

test "a first value may be as large as a whole number can be, and still pass for a count of rows" {
  expect warnings("value,row,col\n{Int.max_value()},2,1\n1,3,3") == [
    "Line 2 is read as an entry, but may be meant as the size. If so, (3, 3), on line 3, is outside "
      + "it.",
  ]
}

type Place = Int where 0 <= it <= 4
type Count = Int where 1 <= it <= 12

test "a list that begins with its size is read without it as an entry, or has a warning" (
  places: List<(Place, Place)>,
  spare: (Place, Place),
  count: Count,
  is_from_zero: Bool,
  is_in_floats: Bool,
) {
  first_index = 1 - Int(is_from_zero)
  all = places + [(0, 0)]
  height = 1 + spare.0 + (all.map(place => Int(place.0)).max() else 0)
  width = 1 + spare.1 + (all.map(place => Int(place.1)).max() else 0)
  size = if is_in_floats { "{height}.0 {width}.0 {count}.0" } else { "{height} {width} {count}" }
  lines = all.map(((row, column)) => "{row + first_index} {column + first_index} 0.5")
  text = "% A comment\n{size}\n{lines.join("\n")}"

  is_read_as_meant = analyze(text).entry_count == all.size
  expect is_read_as_meant or count != all.size or is_in_floats
  expect warnings(text).count(warning => warning.starts_with("Line 2 "))
    == Int(not is_read_as_meant)
}

type Places = List<(Place, Place)> where 1 <= it.size <= 6

test "a size with the right count is used, or has a warning that gives the first entry outside it" (
  places: Places,
  height: Place,
  width: Place,
  is_transposed: Bool,
) {
  titles = if is_transposed { "col,row,value" } else { "% A comment" }
  lines = places.map(((row, column)) => {
    if is_transposed { "{column} {row} 0.5" } else { "{row} {column} 0.5" }
  })

  text = "{titles}\n{height} {width} {places.size}\n\n{lines.join("\n")}"
  first_index = if places.any(place => place.0 == 0 or place.1 == 0) { 0 } else { 1 }
  (last_row, last_column) = (first_index + height - 1, first_index + width - 1)
  outside = places.find_where(((row, column)) => row > last_row or column > last_column)
  expect analyze(text).entry_count == places.size + Int(outside is not none)

  // A matrix that has no room for that many entries is unlikely to be what was meant.
  if outside is some(at) and places.size <= height * width {
    expect warnings(text) == [
      "Line 2 is read as an entry, but may be meant as the size. If so, "
        + "({places[at].0}, {places[at].1}), on line {at + 4}, is outside it.",
    ]
  } else {
    expect warnings(text).is_empty()
  }
}
