import fields
import extra/data_table

import ../rules/analysis { Analysis }
import ../rules/causes { Cause, Side }
import ../rules/zeros { zeros_of }
import ../selection { Selection }
import ../words/numbers { ranges }
import ../words/places
import ./members { Members }
import ./paged_table { PagedTable, RowButton, first_page }

const max_rows = 5_000
const max_runs = 6

data CauseRow { index: Size }
CauseRow is fields.Fields

pub view CauseTable(found: Analysis, selection: Selection, on.pick: Selection) {
  var query = first_page

  live rows = List.filled_by(min(found.causes.size, max_rows), index => CauseRow { index })
  live columns = [
    data_table.column("index", "Cause", sortable: false),
    data_table.column("shortage", "Shortage", sortable: false, has_data: false),
  ]
  live table =
    data_table.table(@rows, row => "{row.index}", @columns, @query, on.query: @query = value)

  if found.causes.is_empty() {
    <p class="empty">"Every column can be matched to a row of its own, so there are no causes."</p>
    return
  }

  <p class="muted">
    "Each is some rows that touch too few columns, or columns that touch too few rows."
  </p>
  <PagedTable table={@table} label="Causes">
    view cell(row, field) {
      if field == "index" {
        <RowButton
          aria-label="Show cause {row.index + 1}"
          target={:cause(row.index)}
          selection={selection}
          on.pick={on.pick(value)}
        >
          "{row.index + 1}"
        </RowButton>
      } else {
        cause = found.causes[row.index]
        <Shortage found={found} cause={cause}/>
        <Zeros found={found} cause={cause} selection={selection} on.pick={on.pick(value)}/>
      }
    }
  </PagedTable>
  if @rows.size < found.causes.size {
    <p class="muted">
      "This lists the first {max_rows.with_commas()} of {found.causes.size.with_commas()} causes."
    </p>
  }
  if selection is :cause(index) {
    Cause { side, members, touched } = found.causes[index]
    <Members
      rows={if side == :rows { members } else { touched }}
      columns={if side == :rows { touched } else { members }}
      first_index={found.first_index}
    />
  }
}

view Shortage(found: Analysis, cause: Cause) {
  <p class="part">
    <b>"Short by {cause.shortage().with_commas()}. "</b>
    <Indexes found={found} side={cause.side} indexes={cause.members}/>
  </p>
  <p class="part">
    "Touches " <Indexes found={found} side={cause.side.other()} indexes={cause.touched}/>
  </p>
}

view Indexes(found: Analysis, side: Side, indexes: [Size]) {
  {indexes.size.with_noun(side.noun)}
  if not indexes.is_empty() {
    ": "
    <span class="numbers">{ranges(indexes, found.first_index, most_runs: max_runs)}</span>
  }
}

view Zeros(found: Analysis, cause: Cause, selection: Selection, on.pick: Selection) {
  live zeros = zeros_of(cause, found.matrix)
  live left_out = @zeros.count - @zeros.first.size

  if @zeros.count == 0 { return }
  <p class="part zeros">
    {@zeros.count.with_noun("stored zero")}
    for place, index in @zeros.first key index {
      cell = found.matrix.cells[index]
      if place == 0 { ": " } else { ", " }
      <button
        class="link"
        aria-current={selection == :dot(index, cell.line)}
        on.click={on.pick(:dot(index, cell.line))}
      >
        {places.position(found, cell)}
      </button>
      " {places.origin(cell, :after_position)}"
    }
    if @left_out > 0 { ", and {@left_out.with_commas()} more" }
  </p>
}
