// Matrices of hundreds or thousands of rows, built from known blocks and then shuffled.
import random
import ./analysis { Analysis, analyze }
import ./helpers { market }

type Plant { rows: List<Size>, columns: List<Size>, needs: Set<Size> = Set(), group: Int }

type Garden {
  dice: random.Rng,
  plants: List<Plant> = [],
  nonzeros: List<(Size, Size)> = [],
  row_count: Size = 0,
  column_count: Size = 0,
}

// Adds a block that can't be split. A square one is a ring, and any other is a chain.
fn Garden.plant(edit self, height: Size, width: Size) {
  rows = List.filled_by(height, i => Size(@row_count + i))
  columns = List.filled_by(width, i => Size(@column_count + i))
  @row_count += height
  @column_count += width
  for i in 0..min(height, width) {
    @nonzeros.push((rows[i], columns[i]))
    @nonzeros.push(
      if height > width { (rows[i + 1], columns[i]) } else { (rows[i], columns[(i + 1) % width]) }
    )
  }

  for _ in 0..min(height, width) * @dice.below(3) { @nonzeros.push((@pick(rows), @pick(columns))) }

  @plants.push(Plant { rows, columns, group: @plants.size })
}

fn Garden.pick(edit self, items: [Size]) -> Size { items[@dice.below(items.size)] }

// Makes the last block need an earlier one, unless that would merge them. It would if the last had
// rows to spare, or the earlier had columns to spare.
fn Garden.link(edit self, earlier: Size) {
  (own, needed) = (copy @plants[@plants.size - 1], copy @plants[earlier])
  if not (0 < own.rows.size <= own.columns.size) { return }
  if not (0 < needed.columns.size <= needed.rows.size) { return }
  @nonzeros.push((@pick(own.rows), @pick(needed.columns)))
  @plants[@plants.size - 1].needs.add(earlier)
  for edit plant in @plants {
    if plant.group == own.group { plant.group = needed.group }
  }
}

fn grow(seed: u32, block_count: Size, is_sound: Bool) -> Garden {
  var garden = Garden { dice: random.new(seed) }
  for index in 0..block_count {
    size = 1 + garden.dice.below(if garden.dice.below(4) == 0 { 30 } else { 3 })
    match if is_sound or index == 0 { 2 } else { garden.dice.below(6) } {
      0 => garden.plant(size, size - 1)
      1 => garden.plant(size - 1, size)
      else => garden.plant(size, size)
    }

    for _ in 0..min(garden.dice.below(3), index) { garden.link(garden.dice.below(index)) }
  }

  garden.shuffle()
  garden
}

fn Garden.shuffle(edit self) {
  var rows = List.filled_by(@row_count, i => Size(i))
  var columns = List.filled_by(@column_count, i => Size(i))
  @dice.shuffle(edit rows)
  @dice.shuffle(edit columns)
  @nonzeros = @nonzeros.map(((row, column)) => (rows[row], columns[column]))
  for edit plant in @plants {
    plant.rows = plant.rows.map(row => rows[row]).sorted()
    plant.columns = plant.columns.map(column => columns[column]).sorted()
  }
}

// The stored zeros would join blocks if they counted.
fn Garden.text(edit self) -> Text {
  var lines = @nonzeros.map(((row, column)) => "{row + 1} {column + 1} 1")
  for _ in 0..@row_count {
    lines.push("{@dice.below(@row_count) + 1} {@dice.below(@column_count) + 1} 0")
  }

  @dice.shuffle(edit lines)
  market("real general/{@row_count} {@column_count} {lines.size}/{lines.join("/")}")
}

fn expect_found(take garden: Garden) {
  found = analyze(garden.text())
  (plants, blocks) = (garden.plants, found.ordering.blocks)
  rank = plants.sum(plant => min(plant.rows.size, plant.columns.size))
  expect found.rank == rank
  expect (found.verdict is :singular(_)) == (rank < min(garden.row_count, garden.column_count))
  expect blocks.size == plants.size

  turns = plants.map(plant => turn_of(plant, found))
  var groups = Set<(Int, Size)>()
  for index, plant in plants {
    block = blocks[turns[index]]
    expect found.ordering.rows_in(block) == plant.rows
    expect found.ordering.columns_in(block) == plant.columns
    expect found.blocks_needed_by(block) == plant.needs.keys().map(other => turns[other]).sorted()
    groups.add((plant.group, block.group))
  }

  // Each group that was planted is one that was found, and the other way round.
  expect groups.size == found.ordering.group_count
  expect groups.size == Set.of(plants.map(plant => plant.group)).size
}

fn turn_of(plant: Plant, found: Analysis) -> Size {
  row = plant.rows.first() else return found.ordering.block_of_column(plant.columns[0])
  found.ordering.block_of_row(row)
}

type BlockCount = Int where 1 <= it <= 40

test "the blocks and groups that were planted are the ones that are found" (
  seed: u32,
  block_count: BlockCount,
  is_sound: Bool,
) {
  expect_found(grow(seed, block_count, is_sound))
}

test "so are five hundred blocks" { expect_found(grow(1, 500, each(true, false))) }

type Side = Int where 1 <= it <= 200

// These have no known answer. But `analyze` panics unless its proved checks pass what it found.
test "the search finds evidence that passes, wherever the entries fall" (
  seed: u32,
  height: Side,
  width: Side?,
) {
  var dice = random.new(seed)
  columns = width else height
  lines = List.filled_by(dice.below(5 * max(height, columns)), _ => {
    "{dice.below(height) + 1} {dice.below(columns) + 1} {dice.below(9)}"
  })

  text = market("real general/{height} {columns} {lines.size}/{lines.join("/")}")
  expect analyze(text) succeeds
}
