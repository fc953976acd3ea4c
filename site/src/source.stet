// The text of a matrix, and which matrix it is.
import ./samples { Sample }

// Each file, sample and blank in the editor is a new matrix, with an `id` that its edits keep.
pub data Source { name: Text, text: Text, id: Int }

// What the page opens on.
pub const first_source = Source {
  name: Sample.circuit.file_name,
  text: Sample.circuit.source(),
  id: 0,
}

var last_id = 0

pub fn new_source(name: Str, text: Str) -> Source {
  @last_id += 1
  Source { name, text, id: @last_id }
}
