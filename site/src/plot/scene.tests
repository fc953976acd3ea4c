import ../rules/analysis { analyze }
import ../rules/dots { reorder }
import ../rules/helpers { Sketch, drawn, file_of }

fn backward(count: Int) -> Permutation { Permutation.sorting(List.filled_by(count, i => -i)) }

// The rows are reversed, and the columns stay where they are.
fn points(picture: Str, progress: F64, zoom: Zoom = Zoom(), grain: F64 = 1.0) -> List<(F64, F64)> {
  matrix = drawn(picture)
  columns = Permutation.sorting(List.filled(matrix.column_count, 0))
  dots = reorder(matrix.cells, backward(matrix.row_count), columns)
  Scene(matrix, 400.0, zoom, progress).spots(dots, grain, _ => true).map(spot => (spot.x, spot.y))
}

test "a dot slides from its own cell to its new one, in a matrix that's centered" {
  expect points("...x/....", 0.0) == [(350.0, 150.0)]
  expect points("...x/....", 0.5) == [(350.0, 200.0)]
  expect points("...x/....", 1.0) == [(350.0, 250.0)]
}

test "a dot is left out only if it's out of view or under another" {
  picture = "xx../..../..../...x"
  expect points(picture, 0.0).size == 3
  expect points(picture, 0.0, zoom: Zoom(2.0, 0.75, 0.75)) == [(300.0, 300.0)]
  expect points(picture, 0.0, grain: 250.0) == [(50.0, 50.0), (350.0, 350.0)]
}

test "an axis has round numbers, and then whichever rows have moved to those places" {
  scene = Scene { side: 100.0, left: 0.0, top: 0.0, cell_size: 10.0, progress: 0.0 }
  expect scene.ticks(backward(10), 0.0, 30.0, 1)
    == [Tick { original: 4, pixel: 45.0 }, Tick { original: 9, pixel: 95.0 }]
  expect Scene { ..scene, progress: 1.0 }.ticks(backward(10), 0.0, 30.0, 1)
    == [Tick { original: 5, pixel: 45.0 }, Tick { original: 0, pixel: 95.0 }]
}

test "neighboring rows share a band, and a very thin row's is five pixels wide" {
  scene = Scene { side: 100.0, left: 0.0, top: 0.0, cell_size: 10.0, progress: 1.0 }
  expect scene.bands([0, 1, 7], backward(10), 0.0) == [(20.0, 10.0), (80.0, 20.0)]
  expect Scene { ..scene, cell_size: 0.1 }.bands([495], backward(1000), 0.0) == [(48.0, 5.0)]
}

test "one row among a million has a whole band in the frame, even at its edge" {
  matrix = Matrix { row_count: 1_000_000, column_count: 1_000_000, cells: [] }
  order = backward(matrix.row_count)
  for side in [280.0, 333.3, 619.0, 619.984375] {
    scene = Scene(matrix, side, Zoom(), 0.0)
    for row in [0, 417, 500_000, 999_999] {
      [(start, size)] = scene.bands([Size(row)], order, scene.top) else panic("no band")
      pixel = scene.top + scene.offset(row, row)
      expect size >= 5.0 and 0.0 <= start <= pixel < start + size + 1.0 and start + size <= side
    }
  }
}

test "a row that's out of view has no band" {
  scene = Scene { side: 100.0, left: 0.0, top: -50.0, cell_size: 1.0, progress: 0.0 }
  expect scene.bands([0, 49, 150, 199], backward(200), scene.top).is_empty()
}

test "the pointer finds the nearest of some tiny dots, if it's close to one" {
  dots = reorder(drawn("x..x").cells, backward(1), backward(4))
  scene = Scene { side: 100.0, left: 0.0, top: 0.0, cell_size: 1.0, progress: 0.0 }
  expect scene.dot_near(dots, 1.0, 3.0) == 0 and scene.dot_near(dots, 3.0, 3.0) == 1
  expect scene.dot_near(dots, 3.0, 30.0) is none
}

test "in either order, the axes give each entry's own row and column, once" (
  sketch: Sketch,
  is_reordered: Bool,
) {
  matrix = sketch.matrix()
  found = analyze(file_of(matrix, 1))
  scene = Scene(found.matrix, 420.0, Zoom(), if is_reordered { 1.0 } else { 0.0 })
  rows = scene.ticks(found.ordering.rows, scene.top, 20.0, 1)
  columns = scene.ticks(found.ordering.columns, scene.left, 20.0, 1)
  read_off = scene
    .spots(found.dots, 2.0, _ => true)
    .map(spot => (label_at(rows, spot.y), label_at(columns, spot.x)))
  expect read_off.sorted() == matrix.cells.map(cell => (Int(cell.row), Int(cell.column)))
}

fn label_at(ticks: [Tick], pixel: F64) -> Int {
  ticks.first_where(tick => tick.pixel == pixel)?.original else panic("no label is in line with it")
}
