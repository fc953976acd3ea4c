// A Matrix Market file, whose header is followed by its size and then its entries.
import ./entries { read_entry }
import ./errors { ReadError, error_at }
import ./header { Header }
import ./layout { Layout }
import ./lines { Line, are_in_order }
import ./listing { Listing, is_sound }
import ./sizes { read_size, with_size }

pub fn read_market(header: Header, lines: [Line]) -> Listing {
  proved require are_in_order(lines)
  claim if succeeds { is_sound(result) }

  first = lines.first() else fail ReadError { line: none, message: "The file ends at its header." }
  size = read_size(first) else fail error_at(
    first.number,
    "Expected the size here: the number of rows, columns and entries.",
  )

  entries = lines[1..].map(line => read_entry(line, Layout { field: header.field }))
  var listing = with_size(entries, size, first.number)
  listing.field = header.field
  listing.symmetry = header.symmetry
  if listing.first_index == 0 { listing.notes.push(:header_counts_from_zero) }
  if listing.entries.size != size.entry_count { listing.notes.push(:wrong_count(size.entry_count)) }
  listing
}
