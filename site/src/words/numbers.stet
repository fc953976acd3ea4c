// Lists of rows or columns, such as "1–4, 7, 8".

part proofs/numbers

// The numbers that someone reads in a text such as "1–4, 7, 8".
pub spec fn numbers_in(text: [u8]) -> [Int] {
  text.parts(',').flat_map(piece => numbers_in_piece(piece))
}

pub spec fn numbers_in_piece(piece: [u8]) -> [Int] {
  piece.parts(' ').flat_map(word => numbers_in_word(word))
}

pub spec fn numbers_in_word(word: [u8]) -> [Int] {
  dash = word.find_bytes("–")
  first = parsed_int(if dash is some(at) { word[..at] } else { word }) else return []
  last = parsed_int(if dash is some(at) { word[at + "–".size..] } else { word }) else return []
  range_list(first, last + 1)
}

// Sorted rows or columns, as the file numbers them: "1–4, 7, 8". It stops after `most_runs`.
pub fn ranges(indexes: [Size], first_index: Int, most_runs: Size? = none) -> Text {
  // It names each one and no other, unless it says that it was cut short.
  spec numbers = indexes.map(index => index + first_index)
  claim numbers_in(result) == numbers
    or (most_runs is not none
      and result.ends_with("…")
      and numbers_in(result).is_prefix_of(numbers))

  if indexes.is_empty() { return "none" }
  var parts = List<Text>(), start = 0
  for i, index in indexes {
    invariant 0 <= start <= i and (i < indexes.size or start == i)
    invariant numbers_in(parts.join(", ")) == numbers[..start]
    invariant every at in start..min(i + 1, indexes.size) {
      indexes[at] == indexes[start] + at - start
    }

    proof reads_on(parts.join(", "), "…")
    if parts.size == most_runs { return "{parts.join(", ")}, …" }
    if indexes.get(i + 1) == index + 1 { continue }
    run = run_of(indexes[start] + first_index, index + first_index)
    proof reads_last_part(parts, run)
    prove numbers_in(run) == numbers[start..i + 1]
    parts.push(run)
    start = i + 1
  }

  parts.join(", ")
}

fn run_of(from: Int, to: Int) -> Text {
  claim numbers_in(result) == range_list(from, to + 1)

  proof reads_number(from)
  proof reads_on("{from}", "{to}")
  proof reads_range(from, to)
  match to - from {
    0 => "{from}"
    1 => "{from}, {to}"
    else => "{from}–{to}"
  }
}
