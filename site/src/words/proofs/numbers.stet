// Why a list of rows reads back as the rows that it was written from.
part of numbers

proof fn reads_on(before: [u8], after: [u8]) {
  claim numbers_in(before + ", " + after) == numbers_in(before) + numbers_in(after)

  parts_join(before, ',', " " + after)
  skips_space(after)
}

proof fn reads_last_part(parts: [Text], last: Text) {
  claim numbers_in((parts + [last]).join(", ")) == numbers_in(parts.join(", ")) + numbers_in(last)

  if parts.is_empty() {
    prove (parts + [last]).join(", ") == last
    prove numbers_in("").is_empty()
  } else {
    prove (parts + [last]).join(", ") == parts.join(", ") + ", " + last
    reads_on(parts.join(", "), last)
  }
}

proof fn skips_space(text: [u8]) {
  claim numbers_in(" " + text) == numbers_in(text)

  (first, rest) = text.cut(',')
  cut_is(text, ',')
  parts_join("", ' ', first)
  prove numbers_in_piece(" " + first) == numbers_in_piece(first)
  parts_join(first, ',', rest else "")
  parts_join(" " + first, ',', rest else "")
  if rest is some(more) { prove " " + text == (" " + first) + "," + more }
}

proof fn reads_word(word: [u8]) {
  require not word.has(',') and not word.has(' ')
  claim numbers_in(word) == numbers_in_word(word)

  parts_one(word, ',')
}

proof fn reads_number(number: Int) {
  require Int.min_value() <= number <= Int.max_value()
  claim numbers_in("{number}") == [number]

  reads_word("{number}")
}

proof fn reads_range(from: Int, to: Int) {
  require Int.min_value() <= from <= Int.max_value() and Int.min_value() <= to <= Int.max_value()
  claim numbers_in("{from}–{to}") == range_list(from, to + 1)

  reads_word("{from}–{to}")
}
