import random
import ../../words/notices { notices }
import ../analysis { analyze }
import ../helpers { slashed }
import ./read { read_listing }
import ./readings { sparse, summary }

test "titles give the order of a row, a column and a value" {
  expect summary(slashed(`"Value","Row","Col"/4,1,1/3,2,2`)) == "2x2 from 1: 0,0=4 1,1=3"
  expect summary(slashed("col,row,value/1,1,4/1,2,3")) == "2x2 from 1: 0,0=4 1,0=3"
  expect summary(slashed("j,i/1,1/1,2")) == "2x2 from 1: 0,0=nonzero 1,0=nonzero"
  expect summary(slashed("{sparse}/# rows: 3/# columns: 2/j,i,x/1,3,4")) == "3x2 from 1: 2,0=4"
}

test "titles are punctuated as entries are, and the value's may have several words" {
  titles = each(
    "(J, I)  value",
    "\u{feff}column; row; value;",
    "col,row,stiffness (kN per m)",
    "col\trow\tthe value",
    `"col" "row" "the value"`,
    `col,row,"value, rounded"`,
  )

  expect summary(slashed("{titles}/1,1,4/1,2,3")) == "2x2 from 1: 0,0=4 1,0=3"
}

test "any other titles are skipped" {
  titles = each("a,b,c", "col,b,c", "j,i,row", "j,col,i", "j,i,value,unit", "cols,rows,values", "j")
  expect summary(slashed("{titles}/1,1,4/1,2,3")) == "2x2 from 1: 0,0=4 0,1=3"
}

test "an entry has as many items as there are titles that give the order" {
  expect summary(slashed("value,row,col/4,1,1/2,2"))
    == "3: Expected a value, a row and a column, but found 2 items."
  expect summary(slashed("j,i/1,1,4")) == "2: Expected a column and a row, but found 3 items."
  expect summary(slashed(",row,col/0,1,1")) == "2: Expected a row and a column, but found 3 items."
}

type Place = Int where 0 <= it <= 4
type Spelling = lower | upper | in_quotes
type Gap = comma | semicolon | tab | space
type Titled { heading: Text, items: List<Int>, noun: Text }

test "a titled list is the same matrix in any order, and an unusual order has a notice" (
  places: List<(Place, Place)>,
  has_values: Bool,
  has_size: Bool,
  spelling: Spelling,
  gap: Gap,
  seed: u32,
) {
  // The entry in the corner keeps the first line from fitting the rest as their size.
  all = [(0, 0)] + places + [(4, 3)]
  (rows, columns) = (all.map(it => it.0 + 1), all.map(it => it.1 + 1))
  values = List.filled_by(all.size, i => -1 - i)
  var dice = random.new(seed)
  var table_columns: List<Titled> = [
    Titled { heading: ["row", "i"][dice.below(2)], items: rows, noun: "a row" },
    Titled { heading: ["col", "column", "j"][dice.below(3)], items: columns, noun: "a column" },
  ]
  if has_values {
    table_columns.push(Titled { heading: "weight", items: values, noun: "a value" })
  }

  dice.shuffle(edit table_columns)

  between = [",", " ; ", "\t", "  "][Int(gap)]
  titles = table_columns.map(it => match spelling {
    :lower => it.heading
    :upper => it.heading.upper_ascii()
    :in_quotes => "\"{it.heading}\""
  })

  var lines: List<Text> = [titles.join(between)]
  if has_size { lines.push("5 6 {all.size}") }
  for i in 0..all.size {
    lines.push(table_columns.map(it => "{it.items[i]}").join(between))
  }

  text = lines.join("\n")
  listing = read_listing(text)
  expect listing.row_count == 5 and listing.column_count == 5 + Int(has_size)
  expect listing.entries.map(entry => entry.row + 1) == rows
  expect listing.entries.map(entry => entry.column + 1) == columns
  expect listing.entries.map(entry => entry.value.written())
    == values.map(value => if has_values { "{value}" } else { "nonzero" })

  order = table_columns.map(it => it.noun).join(", ")
  said = notices(analyze(text)).filter_map(notice => {
    notice.text.cut_text("each entry is read as ").1.map(rest => rest.replace(" and", ","))
  })

  expect said == if order.starts_with("a row, a column") { [] } else { ["{order}."] }
}
