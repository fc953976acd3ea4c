import fields
import extra/data_table

import ../rules/analysis { Analysis }
import ../rules/blocks { Block }
import ../rules/reader/sizes { max_side }
import ../selection { Selection }
import ../words/numbers { ranges }
import ./members { Members }
import ./paged_table { PagedTable, RowButton, first_page }

const max_rows = 5_000

// Rows and columns together.
const max_block_size = 2 * max_side

data BlockRow { index: Size, group: Size, size: Int }
BlockRow is fields.Fields

pub view BlockTable(found: Analysis, selection: Selection, on.pick: Selection) {
  var query = first_page

  live rows = rows_of(found.ordering.blocks, max_rows)
  live columns = [
    data_table.column("index", "Block"),
    data_table.column("group", "Group"),
    data_table.column("size", "Size"),
    data_table.column("rows", "Rows", sortable: false, has_data: false),
    data_table.column("columns", "Columns", sortable: false, has_data: false),
    data_table.column("needs", "Needs", sortable: false, has_data: false),
  ]
  live table =
    data_table.table(@rows, row => "{row.index}", @columns, @query, on.query: @query = value)

  <p class="muted">"Each block needs only earlier ones, and no group needs another."</p>
  <PagedTable table={@table} label="Blocks">
    view cell(row, field) {
      if field == "index" {
        <RowButton
          aria-label="Show block {row.index + 1}"
          target={:block(row.index)}
          selection={selection}
          on.pick={on.pick(value)}
        >
          "{row.index + 1}"
        </RowButton>
      } else {
        <BlockCell found={found} block={found.ordering.blocks[row.index]} field={field}/>
      }
    }
  </PagedTable>
  if @rows.size < found.ordering.blocks.size {
    <p class="muted">
      "This lists {max_rows.with_commas()} blocks, choosing those that aren't square and then the largest."
    </p>
  }
  if selection is :block(index) {
    block = found.ordering.blocks[index]
    <Members
      rows={found.ordering.rows_in(block)}
      columns={found.ordering.columns_in(block)}
      first_index={found.first_index}
    />
  }
}

view BlockCell(found: Analysis, block: Block, field: Str) {
  match field {
    "group" => "{block.group + 1}"
    "size" => {
      "{block.rows.size.with_commas()} × {block.columns.size.with_commas()}"
      if block.shape() != :square {
        " " <small class="shape">{block.shape().label}</small>
      }
    }
    "rows" => "{first_few(found.ordering.rows_in(block), found.first_index)}"
    "columns" => "{first_few(found.ordering.columns_in(block), found.first_index)}"
    else => "{first_few(found.blocks_needed_by(block), 1)}"
  }
}

fn first_few(indexes: [Size], first_index: Int) -> Text {
  ranges(indexes, first_index, most_runs: 4)
}

fn rows_of(blocks: [Block], limit: Size) -> List<BlockRow> {
  var indexes = List.filled_by(blocks.size, index => index)
  indexes.sort_by_int(index => -importance(blocks[index]))
  indexes.first_items(limit).sorted().map(index => {
    block = blocks[index]
    BlockRow { index, group: block.group, size: size_of(block) }
  })
}

// A block that isn't square gets the size of the largest possible block added to its own, which
// puts it ahead of every square one.
fn importance(block: Block) -> Int {
  if block.shape() == :square { size_of(block) } else { size_of(block) + max_block_size }
}

fn size_of(block: Block) -> Int { block.rows.size + block.columns.size }
