// What the plot marks in red.
import ../rules/analysis { Analysis }
import ../rules/causes { Side }

// These rows and columns get bands, and the dots of those on `side` are marked too.
pub data Marks { side: Side, rows: [Size], columns: [Size] }

pub fn marks_of(found: Analysis, picked_cause: Size?) -> Marks {
  if picked_cause is some(index) { return marks_of_cause(found, index) }
  if found.leads_with_cause() { return marks_of_cause(found, 0) }
  :singular(witness) = found.verdict else return Marks { side: :rows, rows: [], columns: [] }
  Marks { side: :rows, rows: witness.rows, columns: witness.columns }
}

fn marks_of_cause(found: Analysis, index: Size) -> Marks {
  cause = found.causes[index]
  match cause.side {
    :rows => Marks { side: :rows, rows: cause.members, columns: [] }
    :columns => Marks { side: :columns, rows: [], columns: cause.members }
  }
}

pub fn Marks.is_empty(self) -> Bool { @rows.is_empty() and @columns.is_empty() }

// Whether each dot is marked.
pub fn Marks.of_dots(self, found: Analysis) -> List<Bool> {
  is_member = @side.mask(found.matrix, if @side == :rows { @rows } else { @columns })
  found.dots.map(dot => is_member[@side.index_of(dot.cell)])
}
