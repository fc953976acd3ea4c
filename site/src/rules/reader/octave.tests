import random
import ../../words/notices { Notice, notices }
import ../analysis { analyze }
import ../cells { Entry }
import ../helpers { market, slashed }
import ../value { Value }
import ./read { read_listing }
import ./readings { general, sparse, summary, warnings }

test "Octave's comments give the size, and no line of numbers does" {
  expect summary(slashed("{sparse}/# nnz: 2/# rows: 3/# columns: 3/1 1 4/2 2 5"))
    == "3x3 from 1: 0,0=4 1,1=5"
  expect summary(slashed("{sparse}/# rows: 3/# columns: 2/1 1 4/3 1 1/2 2 5"))
    == "3x2 from 1: 0,0=4 2,0=1 1,1=5"
  expect summary(slashed("{sparse}/# rows: 2/# columns: 2/2 2 1/1 1 4"))
    == "2x2 from 1: 1,1=1 0,0=4"
  expect summary(slashed("{sparse}/# nnz: 0/# rows: 2/# columns: 3")) == "2x3 from 1: "
}

test "a size from Octave's comments has a notice, and a wrong count has a warning" {
  sized = "{sparse}\n# rows: 3\n# columns: 3\n"
  expect notices(analyze("{sized}# nnz: 2\n1 1 4\n2 2 5")) == [
    Notice {
      text: "The size comes from the “# rows:” and “# columns:” comments. Rows and columns count "
        + "from 1.",
      is_warning: false,
    },
  ]
  expect warnings("{sized}# nnz: 3\n1 1 4\n2 2 5")
    == ["The size line promises 3 entries, but the file has 2. Those are what was analyzed."]
  expect warnings("{sized}2 2 {each(1, 7)}\n1 1 4").is_empty()
}

test "an Octave file is refused at an entry outside its size, or at a second variable" {
  expect summary(slashed("{sparse}/# rows: 2/# columns: 2/3 1 4"))
    == "4: (3, 1) is outside the 2 × 2 matrix."
  several = "This is a second variable, and the page takes one matrix at a time."
  expect summary(
    slashed("{sparse}/# rows: 2/# columns: 2/1 1 4/{sparse}/# rows: 2/# columns: 2/2 2 4")
  ) == "5: {several}"
  expect summary(slashed("{sparse}/# rows: 2/# columns: 2/1 1 4/# type: scalar/7"))
    == "5: {several}"
  expect summary(
    slashed("# type: matrix/# rows: 0/# columns: 0/{sparse}/# rows: 1/# columns: 1/1 1 4")
  ) == "4: {several}"
}

const triangles = "# name: T/# type: matrix/# rows: 2/# columns: 3/1 2 3/2 4 3"
const stiffness = "# name: A/{sparse}/# nnz: 4/# rows: 4/# columns: 4/2 1 5/2 2 5/3 3 5/4 4 5"

test "a second variable is refused, whatever the first one's type" {
  (text, line) = each(
    ("{triangles}/{stiffness}", 8),
    ("{triangles}/{triangles}", 8),
    ("# type: range/# base, limit, increment/1 4 1/{stiffness}", 5),
    ("{stiffness}/{triangles}", 11),
    ("{sparse}/# rows: three/1 1 4/{sparse}/2 2 5", 4),
    ("# type: matrix/# rows: 3/# columns: 3/1 1 4/{sparse}/# rows: 3/# columns: 3/2 2 5", 5),
  )

  expect summary(slashed(text))
    == "{line}: This is a second variable, and the page takes one matrix at a time."
}

test "two variables are refused as such, even if together they have too many entries" {
  text = slashed("{triangles}/{stiffness}")
  expect read_listing(text, entry_limit: 4) fails errors.ReadError { line: some(8), .. }
}

test "an Octave file whose size can't be used is refused at that comment" {
  limit = "A matrix here can have from 1 to 1,000,000 rows and columns."
  side = each("0", "-1", "1000001")
  expect summary(slashed("{sparse}/# rows: {side}/# columns: 2/1 1 4")) == "2: {limit}"
  expect summary(slashed("{sparse}/# rows: 2/# columns: {side}/1 1 4")) == "3: {limit}"
  expect summary(slashed("{sparse}/# rows: two/# columns: 2/1 1 4"))
    == "2: “two” isn't a whole number."
  expect summary(slashed("{sparse}/# nnz: 1.5/# rows: 2/# columns: 2"))
    == "2: “1.5” isn't a whole number."
  expect summary(slashed("{sparse}/# rows: 2/# columns: 2/# rows: 3/1 1 4"))
    == "4: This contradicts line 2."
}

test "anywhere else, Octave's comments are only comments" {
  text = each(
    "# type: matrix/# nnz: 2/# rows: 3/# columns: 3/1 1 4/2 2 5",
    "# rows: 3/# columns: 3/1 1 4/2 2 5",
    "{sparse}/# rows: three/1 1 4/2 2 5",
    "{sparse}/# rows: 3/1 1 4/# columns: 3/2 2 5",
    "# type: matrix/# rows: 2/# columns: 3/1 1 4/2 2 5",
    "1 1 4/{sparse}/# rows: 3/# columns: 3/2 2 5",
    "{general}# type: a/# type: b/2 2 2/1 1 4/2 2 5",
    "{sparse}/# rows: 3/# columns: 3/{general}2 2 2/1 1 4/{sparse}/2 2 5",
  )

  expect summary(slashed(text)) == "2x2 from 1: 0,0=4 1,1=5"
}

// These are few and whole, so that an entry often looks like a size line.
type Small = Int where 1 <= it <= 4
type Triples = List<(Small, Small, Small)> where it.size <= 5
type Count = Int where 0 <= it <= 11
type Statement = under_header | in_comments

test "a file that states its size is read with it, or refused at the first entry outside it" (
  statement: Statement,
  height: Small,
  width: Small,
  count: Count?,
  triples: Triples,
  has_values: Bool,
  seed: u32,
) {
  var lines: List<Text> = match statement {
    :under_header => [
      market("{if has_values { "real" } else { "pattern" }} general"),
      "{height} {width} {count else triples.size}",
    ]
    :in_comments => {
      var top: List<Text> = ["# name: A", "", "a b c", "# type: sparse bool matrix"]
      top.append(["# rows: {height}", " #  columns:{width} "])
      if count is some(nnz) { top.push("# nnz: {nnz}") }
      var dice = random.new(seed)
      dice.shuffle(edit top)
      top
    }
  }

  var expected = List<Entry>()
  for (row, column, number) in triples {
    lines.push(if has_values { "{row} {column} {number}" } else { "{row} {column}" })
    value: Value = if has_values { Value.of(F64(number)) } else { :present }
    expected.push(Entry { row: row - 1, column: column - 1, value, line: lines.size })
    lines.push("# rows: 9")
  }

  outside = expected.first_where(entry => entry.row >= height or entry.column >= width)
  listing = read_listing(lines.join("\n")) catch error {
    expect outside is some(entry) and error.line == entry.line
    return
  }

  expect (Int(listing.row_count), Int(listing.column_count)) == (Int(height), Int(width))
  expect listing.entries == expected
  expect listing.notes.any(note => note is :wrong_count(_))
    == (count is some(nnz) and nnz != triples.size)
}

table Saved      | comments: Str {
  sparse_sized   | "{sparse}/# rows: 4/# columns: 4"
  sparse_unsized | sparse
  global_sparse  | "# type: global sparse matrix/# rows: 4/# columns: 4"
  dense          | "# type: matrix/# rows: 2/# columns: 3"
  range          | " #type :range/# base, limit, increment"
  untyped        | "# type:"
}

data Variable { saved: Saved, has_name: Bool, triples: Triples }
type Variables = List<Variable> where 1 <= it.size <= 3

test "a file is refused at its second variable, and one alone is read" (
  variables: Variables,
  has_titles: Bool,
) {
  var lines = List<Text>(), type_lines = List<Int>()
  if has_titles { lines.push("row,col,value") }
  for variable in variables {
    if variable.has_name { lines.append(["", "# name: type"]) }
    type_lines.push(lines.size + 1)
    for comment in slashed(variable.saved.comments).lines() { lines.push(comment) }
    for (row, column, number) in variable.triples { lines.push("{row} {column} {number}") }
  }

  said = summary(lines.join("\n"))
  if type_lines.get(1) is some(second) {
    expect said.starts_with("{second}: This is a second variable")
  } else if not variables[0].triples.is_empty() {
    expect said.contains(" from 1: ")
  }
}
