// A bare list's size line has no mark, so whether its first line is one has to be guessed.
import ../cells { Entry }
import ./entries { read_entry }
import ./layout { Layout }
import ./lines { Line, has_empty_field, words_of }
import ./listing { Note }
import ./sizes { SizeLine, first_index_of, read_size }

// An entry has a `doubt` if it could well have been meant as the size.
pub type Opening = size(SizeLine) | entry(doubt: Note?)

// The first line is the size if it counts the entries below it, and they all fit.
pub fn read_opening(first: Line, rest: [Entry]) -> Opening {
  if rest.is_empty() { return :entry(none) }
  first_index = first_index_of(rest)
  if size_counting(first, rest.size) is some(size) {
    outside = size.first_outside(rest, first_index) else return :size(size)
    if has_room(size) { return :entry(:entry_like_small_size(first.number, outside)) }
  } else if loose_size(first, rest.size) is some(size) {
    if size.first_outside(rest, first_index) is none {
      return :entry(:entry_like_size(first.number))
    }
  }

  :entry(none)
}

// The same rule for a list that's being refused, whose lines can't all be made into entries. An
// index that can't be made out is taken to fit.
pub fn may_be_size(first: Line, rest: [Line], titled: Layout?) -> Bool {
  size = size_counting(first, rest.size) else return false
  layout = titled else Layout { field: :real }

  // Under titles, the list is taken to count from 1 even if it has an index of 0. That only affects
  // which line is blamed: it's line 3 of "row,col / 2,2,2 / 0,0,1 / 2,2", and not line 2.
  is_from_zero = titled is none and rest.any(line => indexes_in(line, layout).has(0.0))
  rest.all(line => {
    [row, column] = indexes_in(line, layout)
    fits(row, size.row_count, is_from_zero) and fits(column, size.column_count, is_from_zero)
  })
}

// The size that a line gives, if it's three plain whole numbers that end with this count.
fn size_counting(line: Line, entry_count: Size) -> SizeLine? {
  size = try read_size(line)
  if size.entry_count == entry_count { size } else { none }
}

// The size that a line would give, but for its count or the way that it's written.
fn loose_size(line: Line, entry_count: Size) -> SizeLine? {
  // Whatever the titles say, a size is in the usual order.
  top = read_entry(line, Layout { field: :real }) catch _ { return none }
  :number(count, _) = top.value else return none
  if not (count >= 1.0 and count == count.floor()) { return none }
  SizeLine { row_count: top.row, column_count: top.column, entry_count }
}

// A size with no room for its own count is just an ordinary entry, such as "1 1 2".
fn has_room(size: SizeLine) -> Bool {
  size.entry_count <= i128(size.row_count) * i128(size.column_count)
}

// A line's row and column, as far as they can be made out.
fn indexes_in(line: Line, layout: Layout) -> [F64?; 2] {
  if has_empty_field(line) { return [none, none] }
  words = words_of(line)
  [words.get(layout.row_at)?.to_float(), words.get(layout.column_at)?.to_float()]
}

fn fits(index: F64?, count: Int, is_from_zero: Bool) -> Bool {
  number = index else return true
  number + F64(Int(is_from_zero)) <= F64(count)
}
