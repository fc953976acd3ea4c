// Paints the plot on a canvas, from the back to the front.
import browser
import math { tau }

import ../rules/analysis { Analysis }
import ../rules/blocks { Block }
import ./inks { Inks }
import ./marks { Marks }
import ./scene { Scene, Spot }

const least_speck = 2.0
const enlarged_radius = 4.0
const most_enlarged = 100
const least_band_length = 24.0

pub fn paint(
  canvas: HTMLCanvasElement,
  found: Analysis,
  scene: Scene,
  inks: Inks,
  marks: Marks,
  picked: Block?,
) {
  pixels = (scene.side * window.device_pixel_ratio).round().to_int_clamped(1, 4096)
  canvas.width = pixels
  canvas.height = pixels
  pen = canvas.get_context("2d") else return
  pen.scale(F64(pixels) / scene.side, F64(pixels) / scene.side)

  painter = Painter { pen, scene, inks }
  painter.sheet(found.matrix.row_count, found.matrix.column_count)
  if scene.progress > 0.0 { painter.blocks(found.ordering.blocks) }
  var bands = painter.bands(found, marks.rows, marks.columns, inks.bad)
  if picked is some(block) {
    (rows, columns) = (found.ordering.rows_in(block), found.ordering.columns_in(block))
    bands.append(painter.bands(found, rows, columns, inks.of_block(block)))
  }

  painter.tint(bands)
  marked = painter.dots(found, marks.of_dots(found))
  painter.flags(found)
  painter.outline(bands)
  painter.enlarge(found, marked)
}

type Painter { pen: CanvasRenderingContext2D, scene: Scene, inks: Inks }

fn Painter.sheet(self, row_count: Int, column_count: Int) {
  Scene { left, top, side, cell_size, .. } = @scene
  (x, y) = (max(left, 0.0), max(top, 0.0))
  width = min(@scene.x_at(column_count), side) - x
  height = min(@scene.y_at(row_count), side) - y
  @pen.fill_style = @inks.sheet
  @pen.fill_rect(x, y, width, height)
  if cell_size < 9.0 { return }

  @pen.fill_style = @inks.grid
  for line in @grid_lines(left, column_count) { @pen.fill_rect(line, y, 1, height) }
  for line in @grid_lines(top, row_count) { @pen.fill_rect(x, line, width, 1) }
}

fn Painter.grid_lines(self, edge: F64, count: Int) -> List<F64> {
  (first, end) = @scene.places_in_view(edge, count)
  List.filled_by(end - first + 1, i => (edge + F64(first + i) * @scene.cell_size).floor())
}

fn Painter.blocks(self, blocks: [Block]) {
  // The boxes fade in late, once the dots are nearly inside them.
  strength = @scene.progress.powi(4)
  var group_start = 0
  for index, block in blocks {
    @box(block, block, @inks.of_block(block), strength)
    if blocks.get(index + 1)?.group == block.group { continue }
    color = @inks.of_group(block.group)
    if group_start < index { @box(blocks[group_start], block, color, 0.3 * strength) }
    group_start = index + 1
  }
}

// A box around a run of blocks.
fn Painter.box(self, first: Block, last: Block, color: Str, strength: F64) {
  (x, y) = (@scene.x_at(first.columns.start), @scene.y_at(first.rows.start))
  (right, bottom) = (@scene.x_at(last.columns.end()), @scene.y_at(last.rows.end()))
  is_in_view = min(right, bottom) >= 0.0 and max(x, y) <= @scene.side
  if not is_in_view or max(right - x, bottom - y) < least_speck { return }

  @pen.fill_style = color
  @pen.global_alpha = 0.12 * strength
  @pen.fill_rect(x, y, right - x, bottom - y)
  @pen.stroke_style = color
  @pen.line_width = 1.5
  @pen.global_alpha = 0.8 * strength
  @pen.stroke_rect(x, y, right - x, bottom - y)
}

type Band { x: F64, y: F64, width: F64, height: F64, color: Text }

fn Painter.bands(self, found: Analysis, rows: [Size], columns: [Size], color: Str) -> List<Band> {
  // A band sticks out of a matrix that's itself too thin to show it.
  most_margin = (@scene.side - least_band_length) / 2.0
  (left, top) = (max(min(@scene.left, most_margin), 0.0), max(min(@scene.top, most_margin), 0.0))
  across = @scene.bands(rows, found.ordering.rows, @scene.top)
  down = @scene.bands(columns, found.ordering.columns, @scene.left)
  across.map(((y, height)) => Band { x: left, y, width: @scene.side - 2.0 * left, height, color })
    + down.map(((x, width)) => Band { x, y: top, width, height: @scene.side - 2.0 * top, color })
}

// The thinner a band is, the stronger its tint.
fn Painter.tint(self, bands: [Band]) {
  for band in bands {
    @pen.fill_style = band.color
    @pen.global_alpha = (1.5 / min(band.width, band.height)).clamp(0.09, 0.3)
    @pen.fill_rect(band.x, band.y, band.width, band.height)
  }
}

// The outlines go over everything, since a dense matrix hides a tint. Where there are many, they're
// lighter, so that they don't hide the dots in turn.
fn Painter.outline(self, bands: [Band]) {
  @pen.line_width = 1.5
  @pen.global_alpha = (12.0 / F64(max(bands.size, 1))).clamp(0.4, 1.0)
  @pen.stroke_style = @inks.sheet
  for band in bands {
    @pen.stroke_rect(band.x - 0.75, band.y - 0.75, band.width + 1.5, band.height + 1.5)
  }

  for band in bands {
    @pen.stroke_style = band.color
    @pen.stroke_rect(band.x + 0.75, band.y + 0.75, band.width - 1.5, band.height - 1.5)
  }
}

// Returns where the marked ones are.
fn Painter.dots(self, found: Analysis, is_marked: [Bool]) -> List<Spot> {
  dots = found.dots
  for spot in @scene.spots(dots, least_speck, i => not is_marked[i]) {
    block = found.ordering.blocks[found.ordering.block_of_row(dots[spot.dot].cell.row)]
    @dot(found, spot, @radius(), @inks.of_group(block.group))
  }

  // The evidence goes on top, where a crowd of other dots can't hide it.
  marked = @scene.spots(dots, least_speck, i => is_marked[i])
  for spot in marked { @dot(found, spot, @radius(), @inks.bad) }
  marked
}

// A few small dots would be lost inside their band's outline.
fn Painter.enlarge(self, found: Analysis, marked: [Spot]) {
  if marked.size > most_enlarged or @scene.cell_size > 2.0 * enlarged_radius { return }
  for spot in marked { @dot(found, spot, enlarged_radius, @inks.bad) }
}

fn Painter.dot(self, found: Analysis, spot: Spot, radius: F64, color: Str) {
  cell = found.dots[spot.dot].cell
  @pen.global_alpha = if cell.is_mirrored { 0.4 } else { 1.0 }
  @pen.fill_style = color
  if cell.value.is_zero() {
    @ring(spot, radius * 0.85, @inks.doubtful)
  } else if not @scene.shows_shapes() or found.is_pivot(cell) {
    @pen.fill_rect(spot.x - radius, spot.y - radius, 2.0 * radius, 2.0 * radius)
  } else {
    @pen.begin_path()
    @pen.arc(spot.x, spot.y, radius, 0, tau)
    @pen.fill()
  }
}

fn Painter.radius(self) -> F64 {
  (0.6 + 0.22 * @scene.cell_size).clamp(least_speck / 2.0, 16.0)
}

fn Painter.flags(self, found: Analysis) {
  radius = max(1.7 * @radius(), 5.0)
  @pen.global_alpha = 1.0
  for is_error in [false, true] {
    color = if is_error { @inks.bad } else { @inks.doubtful }
    for spot in @scene.spots(found.dots, radius, i => found.flags[i]?.is_error == is_error) {
      @ring(spot, radius, color)
    }
  }
}

fn Painter.ring(self, spot: Spot, radius: F64, color: Str) {
  @pen.stroke_style = color
  @pen.line_width = (@scene.cell_size / 16.0).clamp(1.0, 2.5)
  @pen.begin_path()
  @pen.arc(spot.x, spot.y, radius, 0, tau)
  @pen.stroke()
}
