// The rows that make a matrix singular, shown so that someone can check them against the file.
import ../rules/analysis { Analysis }
import ../rules/evidence { Witness }
import ./members { Members }

const max_rows_drawn = 10
const row_y = 14
const column_y = 78

pub view Evidence(found: Analysis, witness: Witness) {
  <div class="evidence">
    <Members rows={witness.rows} columns={witness.columns} first_index={found.first_index}/>
    if 1 < witness.rows.size <= max_rows_drawn { <Diagram found={found} witness={witness}/> }
  </div>
}

// The rows above their columns, with a line for each nonzero. A row that got no column is hollow.
view Diagram(found: Analysis, witness: Witness) {
  gap = 30 + 8 * "{max(found.matrix.row_count, found.matrix.column_count)}".size
  width = gap * witness.rows.size

  <svg
    viewBox="0 0 {width} 92"
    width="{width}"
    role="img"
    aria-label="The rows, and the columns that they touch"
  >
    for i, cell in found.cells_in(witness.rows).filter(cell => cell.is_nonzero()) key i {
      <line
        class.matched={found.is_pivot(cell)}
        x1={x_of(cell.row, witness.rows, gap, width)}
        y1={row_y}
        x2={x_of(cell.column, witness.columns, gap, width)}
        y2={column_y}
      />
    }
    for row in witness.rows {
      x = x_of(row, witness.rows, gap, width)
      <g class="equation" class.left-out={found.matching.column_of[row] is none}>
        <Node x={x} y={row_y} width={gap - 14} name={found.name(row)}/>
      </g>
    }
    for column in witness.columns {
      x = x_of(column, witness.columns, gap, width)
      <g class="unknown"><Node x={x} y={column_y} width={gap - 14} name={found.name(column)}/></g>
    }
  </svg>
}

view Node(x: Int, y: Int, width: Int, name: Int) {
  <rect x={x - width / 2} y={y - 12} width={width} height="24" rx="7"/>
  <text x={x} y={y}>"{name}"</text>
}

fn x_of(index: Size, all: [Size], gap: Int, width: Int) -> Int {
  place = all.find(index) else panic("a witness has every column that its rows touch")
  (width + gap * (2 * place + 1 - all.size)) / 2
}
