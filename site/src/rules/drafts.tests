// Small Matrix Market files of every kind, and a dense reader's idea of what's in them.
import ./helpers { market }
import ./reader/header { Field }
import ./symmetry { Symmetry }

// Between them, these cancel, round, overflow and underflow.
pub table Part       | word: Str | number: F64 {
  one                | "1"       | 1.0
  minus_one          | "-1"      | -1.0
  zero               | "0"       | 0.0
  minus_zero         | "-0.0"    | -0.0
  tenth              | "0.1"     | 0.1
  fifth              | ".2"      | 0.2
  minus_three_tenths | "-3D-1"   | -0.3
  large              | "1e17"    | 1e17
  minus_large        | "-1e17"   | -1e17
  huge               | "1e308"   | 1e308
  tiny               | "1e-400"  | 0.0
  nan                | "NaN"     | F64.nan()
  infinity           | "inf"     | F64.infinity()
  minus_infinity     | "-Inf"    | -F64.infinity()
}

pub type Index = Int where 0 <= it <= 3
pub data DraftLine { row: Index, column: Index, real: Part, imaginary: Part }

// What a test generates to get a file. It has 4 rows and columns, and maybe an empty one more.
pub data Draft {
  field: Field,
  symmetry: Symmetry,
  form: Form,
  wants_zero_first: Bool,
  lines: List<DraftLine>,
}

pub type Form = square | larger_square | tall | wide

pub fn Draft.row_count(self) -> Int {
  if @form is :larger_square | :tall { 5 } else { 4 }
}

pub fn Draft.column_count(self) -> Int {
  if @form is :larger_square | :wide { 5 } else { 4 }
}

// A file can only count from 0 if it has an index of 0 to show it.
pub fn Draft.first_index(self) -> Int {
  if @wants_zero_first and @lines.any(line => line.row == 0 or line.column == 0) { 0 } else { 1 }
}

pub fn Draft.text(self) -> Text {
  var text =
    market("{@field.name} {@symmetry.word}/{@row_count()} {@column_count()} {@lines.size}/")
  for line in @lines {
    text.add("{line.row + @first_index()} {line.column + @first_index()}")
    if @field != :pattern { text.add(" {line.real.word}") }
    if @field == :complex { text.add(" {line.imaginary.word}") }
    text.add("\n")
  }

  text
}

// A value and the line that it's on. A pattern's entries are taken to be 1.
pub data Listed { real: F64, imaginary: F64, line: Int }

pub fn Listed.is_zero(self) -> Bool { @real == 0.0 and @imaginary == 0.0 }

pub fn Draft.listed(self, row: Int, column: Int) -> List<Listed> {
  var found = List<Listed>()
  for i, line in @lines {
    if line.row != row or line.column != column { continue }
    found.push(Listed {
      real: if @field == :pattern { 1.0 } else { line.real.number },
      imaginary: if @field == :complex { line.imaginary.number } else { 0.0 },
      line: i + 3,
    })
  }

  found
}

// What's listed in a position, added up, with the first of its lines.
pub fn Draft.sum(self, row: Int, column: Int) -> Listed? {
  listed = @listed(row, column)
  var sum = try listed.first()
  if @field == :pattern { return sum }
  for next in listed[1..] {
    sum.real += next.real
    sum.imaginary += next.imaginary
  }

  sum
}

pub fn Draft.is_mirrored(self) -> Bool { @symmetry != :general and @row_count() == @column_count() }

// What the symmetry says should be in a position, from what's listed across the diagonal.
pub fn Draft.implied(self, row: Int, column: Int) -> Listed? {
  if not @is_mirrored() { return none }
  var image = try @sum(column, row)
  if @field == :pattern { return image }
  if @symmetry == :skew { image.real = -image.real }
  if @symmetry != :symmetric { image.imaginary = -image.imaginary }
  image
}

pub fn are_alike(a: F64, b: F64) -> Bool { a == b or (a.is_nan() and b.is_nan()) }
