// Where things go in the plot's square frame, in CSS pixels.
import extra/zoomable/zoom { Extent, Zoom, drawn_at }

import ../rules/dots { Dot }
import ../rules/matrix { Matrix }
import ../rules/permutation { Permutation }

// `progress` runs from 0 in the file's order to 1 in block order.
pub data Scene { side: F64, left: F64, top: F64, cell_size: F64, progress: F64 }

pub fn Scene.new(matrix: Matrix, side: F64, zoom: Zoom, progress: F64) -> Scene {
  (across, down) = extents(matrix, side)
  cell_size = whole_cell_size(matrix, side) * zoom.scale
  Scene {
    side,
    left: drawn_at(0.5, zoom.x, zoom.scale, across) - F64(matrix.column_count) * cell_size / 2.0,
    top: drawn_at(0.5, zoom.y, zoom.scale, down) - F64(matrix.row_count) * cell_size / 2.0,
    cell_size,
    progress,
  }
}

// The size of a cell when the whole matrix is in view.
pub fn whole_cell_size(matrix: Matrix, side: F64) -> F64 {
  side / F64(max(matrix.row_count, matrix.column_count))
}

pub fn extents(matrix: Matrix, side: F64) -> (Extent, Extent) {
  size = whole_cell_size(matrix, side)
  (Extent(side, F64(matrix.column_count) * size), Extent(side, F64(matrix.row_count) * size))
}

// In a smaller cell, a dot is just a speck.
pub fn Scene.shows_shapes(self) -> Bool { @cell_size >= 5.0 }

// These give the near edge of a place.
pub fn Scene.x_at(self, place: Int) -> F64 { @left + F64(place) * @cell_size }

pub fn Scene.y_at(self, place: Int) -> F64 { @top + F64(place) * @cell_size }

// How far the middle of a row or a column is from the matrix's edge, on its way to a new place.
pub fn Scene.offset(self, original: Int, place: Int) -> F64 {
  (F64(original) + F64(place - original) * @progress + 0.5) * @cell_size
}

pub fn Scene.x_of(self, dot: Dot) -> F64 { @left + @offset(dot.cell.column, dot.column_place) }

pub fn Scene.y_of(self, dot: Dot) -> F64 { @top + @offset(dot.cell.row, dot.row_place) }

pub fn Scene.has(self, x: F64, y: F64) -> Bool { 0.0 <= x <= @side and 0.0 <= y <= @side }

const pointer_reach = 8.0

// The dot whose cell has this point. Where cells are too small to aim at, it's the nearest.
pub fn Scene.dot_near(self, dots: [Dot], x: F64, y: F64) -> Size? {
  reach = max(@cell_size / 2.0, pointer_reach)
  var nearest: Size? = none, least = F64.infinity()
  for index, dot in dots {
    across = @x_of(dot) - x
    down = @y_of(dot) - y
    if across.abs() > reach or down.abs() > reach { continue }
    if across.hypot(down) < least { (nearest, least) = (index, across.hypot(down)) }
  }

  nearest
}

// The next dot in view, going row by row. If `from` isn't in view, it's the first.
pub fn Scene.dot_after(self, dots: [Dot], from: Size?, is_backward: Bool) -> Size? {
  sign = if is_backward { -1.0 } else { 1.0 }
  start = if from is some(index) { @turn_of(dots[index], sign) } else { none }
  var next: Size? = none, least = (F64.infinity(), F64.infinity())
  for index, dot in dots {
    turn = @turn_of(dot, sign) else continue
    if start is some(passed) and turn <= passed { continue }
    if turn < least { (next, least) = (index, turn) }
  }

  next
}

fn Scene.turn_of(self, dot: Dot, sign: F64) -> (F64, F64)? {
  (x, y) = (@x_of(dot), @y_of(dot))
  if @has(x, y) { (sign * y, sign * x) } else { none }
}

pub data Spot { dot: Size, x: F64, y: F64 }

// The wanted dots that are in view. Of those that fall in one square of `grain` pixels, only the
// first is kept, which limits the painting however many there are.
pub fn Scene.spots(self, dots: [Dot], grain: F64, is_wanted: fn(Size) -> Bool) -> List<Spot> {
  margin = @cell_size / 2.0
  span = @side + 2.0 * margin
  width = square_at(span, grain) + 1
  var is_covered = List.filled(width * width, false), spots = List<Spot>()
  for index, dot in dots {
    if not is_wanted(index) { continue }
    x = @x_of(dot)
    y = @y_of(dot)
    if not (0.0 <= x + margin <= span and 0.0 <= y + margin <= span) { continue }
    square = square_at(y + margin, grain) * width + square_at(x + margin, grain)
    if not is_covered[square] { spots.push(Spot { dot: index, x, y }) }
    is_covered[square] = true
  }

  spots
}

fn square_at(pixel: F64, grain: F64) -> Int { (pixel / grain).floor().to_int_clamped() }

// Here and below, `edge` is the scene's left for columns, and its top for rows.
pub fn Scene.places_in_view(self, edge: F64, count: Size) -> (Int, Int) {
  first = (-edge / @cell_size).floor().to_int_clamped(0, count)
  (first, ((@side - edge) / @cell_size).ceil().to_int_clamped(0, count))
}

const least_band = 5

// The start and the size of each run of pixels that these rows or columns cover. Even the
// thinnest covers enough to be seen, and none of that is lost beyond the frame's edge.
pub fn Scene.bands(self, indexes: [Size], order: Permutation, edge: F64) -> List<(F64, F64)> {
  var is_covered = List.filled(square_at(@side, 1.0), false)
  reach = max(@cell_size, F64(least_band)) / 2.0
  for index in indexes {
    middle = edge + @offset(index, order.place_of[index])
    if middle + @cell_size / 2.0 <= 0.0 or middle - @cell_size / 2.0 >= @side { continue }
    start = min(square_at(middle - reach + 0.5, 1.0), is_covered.size - least_band)
    end = max(square_at(middle + reach + 0.501, 1.0), least_band)
    for pixel in max(start, 0)..min(end, is_covered.size) { is_covered[pixel] = true }
  }

  var bands = List<(F64, F64)>(), pixel = 0
  for run in is_covered.chunks_by(it => it) {
    if run[0] { bands.push((F64(pixel), F64(run.size))) }
    pixel += run.size
  }

  bands
}

// A label on an axis. It gives the original index of whichever row or column is drawn there.
pub data Tick { key original: Int, pixel: F64 }

// `room` is how many pixels a label needs.
pub fn Scene.ticks(self, order: Permutation, edge: F64, room: F64, first_index: Int) -> List<Tick> {
  step = round_step(room / @cell_size)
  (first, end) = @places_in_view(edge, order.place_of.size)

  var ticks = List<Tick>()
  for multiple in (first + first_index).ceil_div(step)..(end + first_index).ceil_div(step) {
    place = multiple * step - first_index
    original: Int = if @progress < 0.5 { place } else { order.original_at[place] }
    pixel = edge + @offset(original, order.place_of[original])
    if 0.0 <= pixel <= @side { ticks.push(Tick { original, pixel }) }
  }

  ticks
}

// The first of 1, 2, 5, 10, 20 and so on that's at least `least`.
fn round_step(least: F64) -> Int {
  var power = 1
  loop {
    for digit in [1, 2, 5] {
      if F64(digit * power) >= least { return digit * power }
    }

    power *= 10
  }
}
