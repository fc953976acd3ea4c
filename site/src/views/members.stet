import ../words/numbers { ranges }

// Some rows and columns, all of them named, however many there are.
pub view Members(rows: [Size], columns: [Size], first_index: Int) {
  <dl class="members">
    <dt>{rows.size.with_noun("row")}</dt>
    <dd>{ranges(rows, first_index)}</dd>
    <dt>{columns.size.with_noun("column")}</dt>
    <dd>{ranges(columns, first_index)}</dd>
  </dl>
}
