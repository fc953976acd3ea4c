import fields
import extra/data_table

import ../rules/analysis { Analysis }
import ../rules/findings { Kind }
import ../selection { Selection }
import ../words/advice
import ../words/places
import ./paged_table { PagedTable, RowButton, first_page }

const max_rows_of_a_kind = 2_000

data FindingRow { kind: Kind, cell: Size, position: Text, line: Size, detail: Text }
FindingRow is fields.Fields

pub view FindingTable(found: Analysis, selection: Selection, on.pick: Selection) {
  var only: Kind? = none
  var query = first_page

  live counts = Kind.all.map(kind => (kind, found.count_of(kind))).filter(((_, count)) => count > 0)
  live rows = rows_of(found).filter(row => @only is none or @only == row.kind)
  live columns = [
    data_table.column("position", "Entry", sortable: false),
    data_table.column("kind", "Finding"),
    data_table.column("line", "Line", numeric: true),
  ]
  live table = data_table.table(
    @rows,
    row => "{row.kind.name} {row.cell}",
    @columns,
    @query,
    on.query: @query = value,
  )

  fn show_only(kind: Kind) {
    @only = if @only == kind { none } else { kind }
    @query = @query.with_page(1)
  }

  if found.findings.is_empty() {
    <p class="empty">"No entry is a duplicate or an explicit zero, or contradicts a symmetry."</p>
    return
  }

  <div class="row kinds" role="group" aria-label="Show only">
    for (kind, count) in @counts key kind.name {
      <button class="small" aria-pressed={@only == kind} on.click={show_only(kind)}>
        "{kind.label} "<b class.error={kind.is_error}>{count.with_commas()}</b>
      </button>
    }
  </div>
  <PagedTable table={@table} label="Findings">
    view cell(row, field) {
      match field {
        "position" => <RowButton
          target={:dot(row.cell, row.line)}
          selection={selection}
          on.pick={on.pick(value)}
        >
          {row.position}
        </RowButton>
        "kind" => <p class="finding">
          <b class.error={row.kind.is_error}>"{row.kind.label}. "</b>{row.detail}
        </p>
        else => "{row.line}"
      }
    }
  </PagedTable>
  if @counts.any(((_, count)) => count > max_rows_of_a_kind) {
    <p class="muted">
      "The plot has them all, and this lists the first {max_rows_of_a_kind.with_commas()} of each kind."
    </p>
  }
}

fn rows_of(found: Analysis) -> List<FindingRow> {
  var rows = List<FindingRow>()
  for alike in found.findings.chunks_by(finding => finding.kind) {
    for finding in alike.first_items(max_rows_of_a_kind) {
      cell = found.matrix.cells[finding.cell]
      rows.push(FindingRow {
        kind: finding.kind,
        cell: finding.cell,
        position: places.position(found, cell),
        line: if finding.culprit() is some(index) {
          finding.entries[index].line
        } else {
          cell.line
        },
        detail: advice.describe(found, finding),
      })
    }
  }

  rows
}
