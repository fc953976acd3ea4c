// What the reader's tests share.
import ../../words/notices { notices }
import ../analysis { analyze }
import ../helpers { market }
import ./read { read_listing }

pub const general = market("real general/")
pub const sparse = "# type: sparse matrix"

// The size and the entries, counted from 0, or else the line that's refused and why.
pub fn summary(text: Str) -> Text {
  listing = read_listing(text) catch e { return "{e.line else 0}: {e.message}" }
  entries = listing.entries.map(entry => "{entry.row},{entry.column}={entry.value.written()}")
  "{listing.row_count}x{listing.column_count} from {listing.first_index}: {entries.join(" ")}"
}

pub fn warnings(text: Str) -> List<Text> {
  notices(analyze(text)).filter(notice => notice.is_warning).map(notice => notice.text)
}
