// Which items an entry has, and in what order. A bare list's titles may say.
import ./header { Field }

const max_titles = 3

pub data Layout { field: Field, row_at: Size = 0, column_at: Size = 1 }
  where row_at != column_at and max(row_at, column_at) <= (if field == :pattern { 1 } else { 2 })

pub fn Layout.item_count(self) -> Int { 2 + @field.value_count }

// Of the first three places, the value has the one that's left.
pub fn Layout.value_at(self) -> Int { 3 - @row_at - @column_at }

pub fn Layout.is_usual(self) -> Bool { @row_at == 0 and @column_at == 1 }

// Such as "a column, a row and a value".
pub fn Layout.shape(self) -> Text {
  if @is_usual() { return @field.shape }
  var nouns = List.filled(@item_count(), "a value")
  nouns[@row_at] = "a row"
  nouns[@column_at] = "a column"
  last = nouns.size - 1
  "{nouns[..last].join(", ")} and {nouns[last]}"
}

// A title may have several words, as in "j,i,load (kN)", or else each word is one: "(j, i) load".
pub fn read_titles(line: Str) -> Layout? {
  layout_of(split_titles(line, ",;\t")) else layout_of(split_titles(line, ",;\t ()"))
}

fn layout_of(titles: [Text]) -> Layout? {
  if titles.size > max_titles { return none }
  Layout {
    field: if titles.size == 2 { :pattern } else { :real },
    row_at: try only_place(titles, ["row", "i"]),
    column_at: try only_place(titles, ["col", "column", "j"]),
  }
}

fn only_place(titles: [Text], names: [Str]) -> Size? {
  if titles.count(title => names.has(title)) != 1 { return none }
  titles.find_where(title => names.has(title))
}

// The titles in lower case and without their double quotes, inside which nothing breaks one. It
// stops once there are too many to give an order.
fn split_titles(line: Str, breaks: Str) -> List<Text> {
  var titles = List<Text>(), title = "", is_quoted = false
  for char in line.chars {
    if char == '"' {
      is_quoted = not is_quoted
    } else if is_quoted or not breaks.chars.any(other => other == char) {
      title.push_char(char)
    } else if not title.is_blank() {
      titles.push(replace(edit title, ""))
      if titles.size > max_titles { break }
    }
  }

  if not title.is_blank() { titles.push(title) }
  titles.map(it => it.trim().lower_ascii())
}
