import ../helpers { market, slashed }
import ./read { read_listing }
import ./readings { general, sparse, summary }

test "an entry with an empty field is refused, at the first such line" {
  empty = "A field is empty. Each needs a number, even if it's 0."
  expect summary(slashed("1,,2/2,,1")) == "1: {empty}"
  expect summary(slashed("1,1,4/2; \t;1/3,3,3/,4,4")) == "2: {empty}"
  expect summary(slashed(" ,1,2")) == "1: {empty}"
  expect summary(slashed("1,1,4,,")) == "1: {empty}"
  expect summary(slashed("1,,1,1/2,,2,1")) == "1: {empty}"
  expect summary(slashed("{general}2 2 1/1,,1,4")) == "3: {empty}"
  expect summary(slashed("{sparse}/# rows: 2/# columns: 2/1,,2")) == "4: {empty}"
}

test "under titles, the first entry with a field missing or to spare is refused" {
  expect summary(slashed("row,col,value/1,1,4/2,2,")).starts_with("3: Expected")
  expect summary(slashed("row,col,value/1,1,/2,2,")).starts_with("2: Expected")
  expect summary(slashed("row,col/1,1,1/2,2,1")).starts_with("2: Expected")

  // A size line has three items, however many titles there are.
  expect summary(slashed("row,col/2,2,2/1,1,7/2,2")).starts_with("3: Expected")
  expect summary(slashed("row,col/2,2,2/1,1,4/2,2,5")).starts_with("3: Expected")
  expect summary(slashed("row,col/2,3,2/1,1/,3")).starts_with("4: A field is empty")
}

test "under titles, a first line is spared as the size only if the rest fit it, counting from 1" {
  extra = "Expected a row and a column, but found 3 items."
  expect summary(slashed("row,col/2,2,2/0,0,1/2,2")) == "3: {extra}"
  expect summary(slashed("row,col/2,2,2/0,0,1/3,3")) == "2: {extra}"
}

test "a comma after a complete entry isn't an empty field, and only entries are checked for one" {
  text =
    each("(1, 1, 4),/(2, 2, 5),", "row,col,value/1,1,4,/2;2;5; ", "a,,b/2,,2,2/1,1,4/#,,/2,2,5")
  expect summary(slashed(text)) == "2x2 from 1: 0,0=4 1,1=5"
}

test "where entries of two and three items are mixed, the first of the rarer sort is refused" {
  (text, line, found) = each(
    ("1 1 4/2 2/3 3 1/4 4 1", 2, 2),
    ("1,1,4/2,2,", 2, 2),
    ("3 3 3/1 1/2 2 5/3 3 1", 2, 2),
    ("{sparse}/# rows: 3/# columns: 3/1 1/2 2 4/3 3 1", 4, 2),
    ("1 1 4/2 2/3 3/4 4/5 5 1", 1, 3),
    ("3 3 3/1 1/2 2/3 3 1", 4, 3),
    ("3 3 3/0 0/1 1/3 3 1", 2, 2),  // Counting from 0, (3, 3) is outside, so line 1 is an entry.
  )

  shape = if found == 2 { "a row, a column and a value" } else { "a row and a column" }
  expect summary(slashed(text)) == "{line}: Expected {shape}, but found {found} items."
}

test "titles that give the order, or a header, outweigh the entries, and a size line isn't one" {
  expect summary(slashed("row,col/1,1/2,2,5/3,3,1")).starts_with("3: Expected a row and a column")
  expect summary(slashed("{general}3 3 3/1 1 4/2 2/3 3")).starts_with("4: Expected a row, a column")
  expect summary(slashed("3 3 3/1 1/2 2/3 3")) == "3x3 from 1: 0,0=nonzero 1,1=nonzero 2,2=nonzero"
}

test "prose and empty fields don't outnumber a sound entry, and an earlier fault still comes first" {
  expect summary(slashed("1 1 4/The end/Many thanks")).starts_with("2: “The” isn't")
  expect summary(slashed("1,1,4/2,,5/3,,1")).starts_with("2: A field is empty")
  expect summary(slashed("1 1 4/2 x 5/3 3/4 4 1")).starts_with("2: “x” isn't")
  expect summary(slashed("1 1 4/2 2 5/3 3/4 x 1")).starts_with("3: Expected")
}

type Above = nothing | other_titles | size | octave
type Sorts = List<Bool> where 1 <= it.size <= 7

test "a list is refused at its first entry of the rarer sort, and is read if it has only one sort" (
  above: Above,
  has_value: Sorts,
  is_from_zero: Bool,
  has_commas: Bool,
) {
  var lines: List<Text> = match above {
    :nothing => []
    :other_titles => ["a,b,c"]
    :size => [" {has_value.size}".repeat(3)]
    :octave => [sparse, "# rows: 9", "# columns: 9"]
  }

  var pairs = List<Int>(), triples = List<Int>()
  for i, is_triple in has_value {
    index = i + 1 - Int(is_from_zero)
    value = if is_triple { "0.5" } else { "" }
    lines.append(["% 1 1", ["{index}", "{index}", value].join(if has_commas { "," } else { " " })])
    if is_triple { triples.push(lines.size) } else { pairs.push(lines.size) }
  }

  rarer = if triples.size < pairs.size { triples } else { pairs }
  text = lines.join("\n")
  match rarer.first() {
    some(line) => expect summary(text).starts_with("{line}: Expected")
    none => expect read_listing(text).entries.size == has_value.size
  }
}

type Top = nothing | other_titles | titles | titles_and_size | octave | header
type Damage = intact | trailing_mark | first_emptied | second_emptied | item_lost | item_added
type Damages = List<Damage> where 1 <= it.size <= 4

test "a file is refused at its first entry with a field at fault, and is otherwise read whole" (
  top: Top,
  damages: Damages,
  has_values: Bool,
  has_semicolons: Bool,
  has_blanks: Bool,
) {
  titles = if has_values { "col,row,value" } else { "col,row" }
  field = if has_values { "real" } else { "pattern" }
  size = " {damages.size}".repeat(3)
  var lines: List<Text> = match top {
    :nothing => []
    :other_titles => ["a,b,c"]
    :titles => [titles]
    :titles_and_size => [titles, size]
    :octave => [sparse, "# rows: 9", "# columns: 9"]
    :header => [market("{field} general"), size]
  }

  // With nothing to say how many items there should be, a miscount is left to the test above.
  is_counted = top is :titles | :titles_and_size | :header
  mark = (if has_semicolons { ";" } else { "," }) + (if has_blanks { " \t" } else { "" })
  var at_fault = List<(Int, Bool)>()
  for i, damage in damages {
    var fields: List<Text> = ["{i + 1}", "{i + 1}"]
    if has_values { fields.push("1") }
    is_emptied = damage is :first_emptied | :second_emptied
    is_miscounted = is_counted and damage is :item_lost | :item_added
    if is_emptied and not has_values { fields.push("1") }
    match damage {
      :trailing_mark => fields.push("")
      :first_emptied => fields[0] = ""
      :second_emptied => fields[1] = ""
      :item_lost if is_counted => fields[fields.size - 1] = ""
      :item_added if is_counted => fields.push("7")
      else => {}
    }

    lines.push(fields.join(mark))
    if is_emptied or is_miscounted { at_fault.push((lines.size, is_emptied)) }
  }

  listing = read_listing(lines.join("\n")) catch error {
    (line, is_emptied) = at_fault.first() else panic("a sound file was refused: {error.message}")
    expect error.line == line and error.message.starts_with("A field is empty") == is_emptied
    return
  }

  expect at_fault.is_empty() and listing.entries.size == damages.size
}
