import ../helpers { market }
import ../symmetry { Symmetry }
import ./header { Field, declared_symmetry }
import ./read { read_listing }
import ./readings { general, summary }

test "a header that can't be used is refused" {
  expect summary("%%MatrixMarket matrix array real general").contains("this is “array”")
  expect summary(market("bool general")).contains("“bool” should be")
  expect summary(market("real upper")).contains("“upper” should be")
  expect summary("%%MatrixMarket matrix").starts_with("1: A header should look like")
}

test "a header that comes late isn't skipped as a comment" {
  symmetric = market("real symmetric/2 2 1/2 1 5/")
  expect summary("Here it is:\n{symmetric}")
    == "2: Only comments can come before a header, and line 1 isn't one."
  expect summary(symmetric + symmetric)
    == "4: Only comments can come before a header, and line 2 isn't one."
  expect summary("% Here it is:\n{symmetric}% The end") == "2x2 from 1: 1,0=5"
}

test "a header with something in front of it isn't skipped, as a comment or as titles" {
  start = each("Here it is: %%", "%% ", "%%%%", "# %%", "\u{a0}%%", "")
  expect summary("{start}MatrixMarket matrix coordinate real symmetric\n2 2 1\n2 1 5")
    == "1: This looks like a header, but a header's line begins with “%%MatrixMarket”."
}

test "a second header that contradicts the first isn't skipped" {
  expect summary(general + market("real symmetric/2 2 1/2 1 5"))
    == "2: This header contradicts the one above it."
}

type Clutter = percent | hash | space | no_break_space | byte_order_mark | quote | prose

fn clutter_text(pieces: [Clutter]) -> Text {
  pieces
    .map(piece => match piece {
      :percent => "%"
      :hash => "#"
      :space => " "
      :no_break_space => "\u{a0}"
      :byte_order_mark => "\u{feff}"
      :quote => "\""
      :prose => "It's in coordinate form:"
    })
    .join("")
}

// A few pieces, since a file with many is sure to be refused.
type Litter = List<Clutter> where it.size <= 3

test "a file whose header has a symmetry is read with it, or else refused" (
  before: Litter,
  after: Litter,
  field: Field,
  symmetry: Symmetry,
  has_percents: Bool,
  follows_general: Bool,
) {
  if symmetry == :general { return }
  start = if has_percents { "%%" } else { "" }
  header = "{start}MatrixMarket matrix coordinate {field.name} {symmetry.word}"
  body = "2 2 1\n2 1{" 5".repeat(field.value_count)}"
  above = if follows_general { general } else { clutter_text(before) }
  text = "{above}{header}{clutter_text(after)}\n{body}"
  listing = read_listing(text) catch _ {
    expect not (has_percents and above.is_empty() and after.is_empty())
    return
  }

  expect listing.symmetry == symmetry and declared_symmetry(text) == symmetry
}

test declared_symmetry {
  "% Expanded from coordinate real symmetric\n{general}2 2 0" => :general
  market("real hermitian/no size") => :hermitian
  market("real symetric/2 2 0")    => none
  "2 1 5"                          => :general
}

test "a comment may still speak of a header or a symmetry" {
  comment = each(
    "% Expanded from MatrixMarket matrix coordinate real symmetric",
    "%MatrixMarket file, written by hand",
    general.trim(),
  )

  expect summary("{general}{comment}\n2 2 1\n2 1 5") == "2x2 from 1: 1,0=5"
  expect summary("# A symmetric matrix in coordinate form\n2 1 5") == "2x2 from 1: 1,0=5"
  expect summary("# {general}2 2 1\n2 1 5") == "2x2 from 1: 1,0=5"
}
