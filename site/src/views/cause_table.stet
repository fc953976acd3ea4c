import fields
import extra/data_table

import ../advice
import ../rules/analysis { Analysis }
import ../rules/causes { Cause, Side }
import ../rules/zeros { zeros_of }
import ../selection { Selection }
import ../words
import ./members { Members }

const page_size = 10
const max_rows = 5_000
const max_runs = 6

data CauseRow { index: Size, shortage: Int }
CauseRow is fields.Fields

pub view CauseTable(found: Analysis, selection: Selection, on.pick: Selection) {
  var query = data_table.Query { page_size }

  live rows = List.filled_by(min(found.causes.size, max_rows), index => {
    CauseRow { index, shortage: found.causes[index].shortage() }
  })

  live columns = [
    data_table.column("index", "Cause"),
    data_table.column("members", "Members", sortable: false, has_data: false),
    data_table.column("touched", "Touches", sortable: false, has_data: false),
    data_table.column("shortage", "Short by"),
    data_table.column("zeros", "Stored zeros", sortable: false, has_data: false),
  ]
  live table =
    data_table.table(@rows, row => "{row.index}", @columns, @query, on.query: @query = value)

  if found.causes.is_empty() {
    <p class="empty">"Every column can be matched to a row of its own, so there are no causes."</p>
    return
  }

  <p class="muted">
    "Each is some rows that touch too few columns, or columns that touch too few rows."
  </p>
  <data_table.Table table={@table} label="Causes">
    view cell(row, field) {
      cause = found.causes[row.index]
      match field {
        "index" => <button
          class="link row-link"
          aria-label="Show cause {row.index + 1}"
          aria-current={selection == :cause(row.index)}
          on.click={on.pick(:cause(row.index))}
        >
          "{row.index + 1}"
        </button>
        "members" => <Indexes found={found} side={cause.side} indexes={cause.members}/>
        "touched" => <Indexes found={found} side={cause.side.other()} indexes={cause.touched}/>
        "shortage" => "{row.shortage.with_commas()}"
        else => <Zeros found={found} cause={cause} selection={selection} on.pick={on.pick(value)}/>
      }
    }
  </data_table.Table>
  if @rows.size > page_size { <data_table.Footer table={@table}/> }
  if @rows.size < found.causes.size {
    <p class="muted">
      "This lists the first {max_rows.with_commas()} of {found.causes.size.with_commas()} causes."
    </p>
  }
  if selection is :cause(index) {
    Cause { side, members, touched } = found.causes[index]
    <Members
      rows={if side == :rows { members } else { touched }}
      columns={if side == :rows { touched } else { members }}
      first_index={found.first_index}
    />
  }
}

view Indexes(found: Analysis, side: Side, indexes: [Size]) {
  <p>{indexes.size.with_noun(side.noun)}</p>
  if not indexes.is_empty() {
    <p class="numbers">{words.ranges(indexes, found.first_index, most_runs: max_runs)}</p>
  }
}

view Zeros(found: Analysis, cause: Cause, selection: Selection, on.pick: Selection) {
  live zeros = zeros_of(cause, found.matrix)
  live left_out = @zeros.count - @zeros.first.size

  <p>{@zeros.count.with_noun("zero")}</p>
  for index in @zeros.first {
    cell = found.matrix.cells[index]
    <p class="zero">
      <button
        class="link"
        aria-current={selection == :dot(index, cell.line)}
        on.click={on.pick(:dot(index, cell.line))}
      >
        {advice.position(found, cell)}
      </button>
      " " <small>{advice.line_of(cell)}</small>
    </p>
  }
  if @left_out > 0 {
    <p class="muted">"and {@left_out.with_commas()} more"</p>
  }
}
