// What the tables of causes, findings and blocks share.
import fields
import extra/data_table

import ../selection { Selection }

const page_size = 10

pub const first_page = data_table.Query { page_size }

// It has a footer only if its rows take more than a page.
pub view PagedTable<T: fields.Fields + Owned + Copy>(
  table: data_table.table<T>,
  label: Str,
  cell: view(T, Text),
) {
  <data_table.Table table={table} label={label} cards={false} cell={cell}/>
  if table.records.size > page_size { <data_table.Footer table={table}/> }
}

// The button that covers its row, and picks `target`.
pub view RowButton(
  target: Selection,
  selection: Selection,
  children: view(),
  on.pick: Selection,
  ...button,
) {
  <button class="link row-link" aria-current={selection == target} on.click={on.pick(target)} ...>
    children()
  </button>
}
