import random
import ./rules/analysis { analyze }
import ./rules/drafts { Draft }
import ./rules/helpers { market, slashed }
import ./rules/reader/read { read_listing }
import ./rules/symmetry { Symmetry }

fn first_advice(lines: Str) -> Text {
  found = analyze(market(lines))
  describe(found, found.findings[0])
}

fn notice_texts(lines: Str) -> List<Text> {
  notices(analyze(market(lines))).map(notice => notice.text)
}

test "a duplicate names its lines, up to a point" {
  expect first_advice("pattern general/1 1 2/1 1/1 1") == "It's listed on line 3 and on line 4."
  expect first_advice("real general/1 1 6{"/1 1 2".repeat(6)}")
    == "2 on line 3, 2 on line 4, 2 on line 5, 2 on line 6 and 2 more are added up to 12."
}

test "a sum that isn't finite, a zero among duplicates and a stray half are explained" {
  expect first_advice("real general/1 1 2/1 1 inf/1 1 2")
    == "Infinity on line 3 and 2 on line 4 add up to Infinity, which counts as a nonzero here."
  mixed = analyze(market("real general/1 1 2/1 1 0/1 1 7"))
  expect describe(mixed, mixed.findings[1]) == "There's a zero among 0 on line 3 and 7 on line 4."
  expect first_advice("real symmetric/2 2 1/1 2 5").starts_with("Only the lower triangle")
}

test "each way of contradicting a symmetry is explained" {
  expect first_advice("real symmetric/2 2 2/2 1 5/1 2 6") == "It's 5, but (1, 2) is 6 on line 4."
  expect first_advice("complex hermitian/1 1 1/1 1 2 3")
    == "It's 2+3i, but a hermitian matrix's diagonal is real."
  expect first_advice("real skew-symmetric/1 1 1/1 1 2").ends_with("diagonal is zero.")
  expect notice_texts("real symmetric/3 3 3/2 1 5/1 2 5/3 1 1")
    == ["The claim that it's symmetric is false in 1 place. The verdict includes 1 mirrored entry."]
  expect notice_texts("real symmetric/2 1 1/2 1 5")
    == ["The claim that it's symmetric is false, since it isn't square. Nothing was mirrored."]
}

test "a file that was cut short says so" {
  expect notice_texts("real general/2 2 1/1 1 1").is_empty()
  expect notice_texts("real general/2 2 4/1 1 1")
    == ["The size line promises 4 entries, but the file has 1. Those are what was analyzed."]
}

fn warnings(text: Str) -> List<Text> {
  notices(analyze(text)).filter(notice => notice.is_warning).map(notice => notice.text)
}

test "a bare list that was cut short isn't quietly mended by its size line" {
  expect warnings("3 3 3\n1 1 1\n2 2 1") == [
    "Line 1 is read as an entry, but may be meant as the size. For that, it has to be three plain "
      + "whole numbers that end with the count of the entries below it, which is 2.",
  ]
  expect warnings("1 1 1\n2 2 1\n3 3 3").is_empty()
  expect warnings("3 3 0.5\n1 1 1\n2 2 1").is_empty()
}

test "a size line isn't quietly made an entry by an index that's off by one" {
  (lines, outside) = each(
    ("3 3 3/1 1 1/2 2 1/4 4 1", "(4, 4), on line 4"),
    ("3 3 3/0 0 1/3 1 1/1 3 1", "(3, 1), on line 3"),
    ("2 1 2/1 1 1/1 2 1", "(1, 2), on line 3"),
  )

  expect warnings(slashed(lines)) == [
    "Line 1 is read as an entry, but may be meant as the size. If so, {outside}, is outside it.",
  ]
}

test "a first line that fits as the size, or couldn't be one, has no warning" {
  lines = each(
    "3 3 3.0/1 1 1/2 2 1/4 4 1",
    "3 3 3/1 1 1/2 2 1/3 3 1",
    "1 1 2/1 2 -1/2 2 2",
    "0 0 2/0 1 -1/1 1 2",
    "# type: sparse matrix/# rows: 4/# columns: 4/3 3 3/1 1 1/2 2 1/4 4 1",
    "3 3 0",
  )

  expect warnings(slashed(lines)).is_empty()
}

test "a first value may be as large as a whole number can be, and still pass for a count of rows" {
  expect warnings("value,row,col\n{Int.max_value()},2,1\n1,3,3") == [
    "Line 2 is read as an entry, but may be meant as the size. If so, (3, 3), on line 3, is outside "
      + "it.",
  ]
}

type Place = Int where 0 <= it <= 4
type Count = Int where 1 <= it <= 12

test "a list that begins with its size is read without it as an entry, or has a warning" (
  places: List<(Place, Place)>,
  spare: (Place, Place),
  count: Count,
  is_from_zero: Bool,
  is_in_floats: Bool,
) {
  first_index = 1 - Int(is_from_zero)
  all = places + [(0, 0)]
  height = 1 + spare.0 + (all.map(place => Int(place.0)).max() else 0)
  width = 1 + spare.1 + (all.map(place => Int(place.1)).max() else 0)
  size = if is_in_floats { "{height}.0 {width}.0 {count}.0" } else { "{height} {width} {count}" }
  lines = all.map(((row, column)) => "{row + first_index} {column + first_index} 0.5")
  text = "% A comment\n{size}\n{lines.join("\n")}"

  is_read_as_meant = analyze(text).entry_count == all.size
  expect is_read_as_meant or count != all.size or is_in_floats
  expect warnings(text).count(warning => warning.starts_with("Line 2 "))
    == Int(not is_read_as_meant)
}

type Places = List<(Place, Place)> where 1 <= it.size <= 6

test "a size with the right count is used, or has a warning that gives the first entry outside it" (
  places: Places,
  height: Place,
  width: Place,
  is_transposed: Bool,
) {
  titles = if is_transposed { "col,row,value" } else { "% A comment" }
  lines = places.map(((row, column)) => {
    if is_transposed { "{column} {row} 0.5" } else { "{row} {column} 0.5" }
  })

  text = "{titles}\n{height} {width} {places.size}\n\n{lines.join("\n")}"
  first_index = if places.any(place => place.0 == 0 or place.1 == 0) { 0 } else { 1 }
  (last_row, last_column) = (first_index + height - 1, first_index + width - 1)
  outside = places.find_where(((row, column)) => row > last_row or column > last_column)
  expect analyze(text).entry_count == places.size + Int(outside is not none)

  // A matrix that has no room for that many entries is unlikely to be what was meant.
  if outside is some(at) and places.size <= height * width {
    expect warnings(text) == [
      "Line 2 is read as an entry, but may be meant as the size. If so, "
        + "({places[at].0}, {places[at].1}), on line {at + 4}, is outside it.",
    ]
  } else {
    expect warnings(text).is_empty()
  }
}

test "there's a warning just when a file isn't read with its own symmetry" (
  draft: Draft,
  read_as: Symmetry?,
) {
  chosen = read_as else draft.symmetry
  all = notices(analyze(draft.text(), read_as))
  expect all.count(it => it.is_warning and it.text.starts_with("It's read as {chosen.word}, "))
    == Int(chosen != draft.symmetry)
}

test "a verdict that rests on mirroring both triangles has a warning, unless it's read as general" {
  text = market("real symmetric/3 3 3/2 1 5/1 3 7/3 3 1")
  expect warnings(text) == [
    "The claim that it's symmetric may be false, since nonzeros are stored on both sides of the "
      + "diagonal. The verdict includes 2 mirrored entries. Read it as general to see it as written.",
  ]
  expect notices(analyze(text, :general)).map(notice => notice.text)
    == ["It's read as general, though the file says symmetric."]
}

test "one triangle has no warning, even with zeros in the other, and nor do mirrored zeros" {
  lines = each(
    "3 3 3/2 1 5/3 1 7/3 3 1",
    "3 3 3/1 2 5/1 3 7/3 3 1",
    "3 3 3/2 1 5/1 3 0/3 3 1",
    "3 3 3/2 1 5/1 3 7/1 3 -7",
    "3 3 3/2 1 5/1 2 5/3 1 0",
  )

  expect notice_texts("real symmetric/{lines}").is_empty()
}

test "a size from Octave's comments has a notice, and a wrong count has a warning" {
  sized = "# type: sparse matrix\n# rows: 3\n# columns: 3\n"
  expect notices(analyze("{sized}# nnz: 2\n1 1 4\n2 2 5")) == [
    Notice {
      text: "The size comes from the “# rows:” and “# columns:” comments. Rows and columns count "
        + "from 1.",
      is_warning: false,
    },
  ]
  expect warnings("{sized}# nnz: 3\n1 1 4\n2 2 5")
    == ["The size line promises 3 entries, but the file has 2. Those are what was analyzed."]
  expect warnings("{sized}2 2 {each(1, 7)}\n1 1 4").is_empty()
}

type Spelling = lower | upper | in_quotes
type Gap = comma | semicolon | tab | space
type Titled { heading: Text, items: List<Int>, noun: Text }

test "a titled list is the same matrix in any order, and an unusual order has a notice" (
  places: List<(Place, Place)>,
  has_values: Bool,
  has_size: Bool,
  spelling: Spelling,
  gap: Gap,
  seed: u32,
) {
  // The entry in the corner keeps the first line from fitting the rest as their size.
  all = [(0, 0)] + places + [(4, 3)]
  (rows, columns) = (all.map(it => it.0 + 1), all.map(it => it.1 + 1))
  values = List.filled_by(all.size, i => -1 - i)
  var dice = random.new(seed)
  var table_columns: List<Titled> = [
    Titled { heading: ["row", "i"][dice.below(2)], items: rows, noun: "a row" },
    Titled { heading: ["col", "column", "j"][dice.below(3)], items: columns, noun: "a column" },
  ]
  if has_values {
    table_columns.push(Titled { heading: "weight", items: values, noun: "a value" })
  }

  dice.shuffle(edit table_columns)

  between = [",", " ; ", "\t", "  "][Int(gap)]
  titles = table_columns.map(it => match spelling {
    :lower => it.heading
    :upper => it.heading.upper_ascii()
    :in_quotes => "\"{it.heading}\""
  })

  var lines: List<Text> = [titles.join(between)]
  if has_size { lines.push("5 6 {all.size}") }
  for i in 0..all.size {
    lines.push(table_columns.map(it => "{it.items[i]}").join(between))
  }

  text = lines.join("\n")
  listing = read_listing(text)
  expect listing.row_count == 5 and listing.column_count == 5 + Int(has_size)
  expect listing.entries.map(entry => entry.row + 1) == rows
  expect listing.entries.map(entry => entry.column + 1) == columns
  expect listing.entries.map(entry => entry.value.written())
    == values.map(value => if has_values { "{value}" } else { "nonzero" })

  order = table_columns.map(it => it.noun).join(", ")
  said = notices(analyze(text)).filter_map(notice => {
    notice.text.cut_text("each entry is read as ").1.map(rest => rest.replace(" and", ","))
  })

  expect said == if order.starts_with("a row, a column") { [] } else { ["{order}."] }
}
