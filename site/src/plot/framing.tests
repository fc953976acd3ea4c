import random
import ../rules/analysis { analyze }
import ../rules/helpers { market }
import ./scene { Scene }

type Shape = square | tall | wide | ribbon

// A few nonzeros and zeros near two spots of a large matrix, with causes both close and spread out.
fn scattered(shape: Shape, seed: u32) -> Analysis {
  (height, width) = match shape {
    :square => (400, 400)
    :tall => (900, 150)
    :wide => (150, 900)
    :ribbon => (3, 4_000)
  }

  var dice = random.new(seed)
  spots = List.filled_by(2, _ => (dice.below(height - 2), dice.below(width - 2)))
  lines = List.filled_by(12, _ => {
    (row, column) = (spots[dice.below(2)].0, spots[dice.below(2)].1)
    "{row + 1 + dice.below(3)} {column + 1 + dice.below(3)} {dice.below(5)}"
  })

  analyze(market("real general/{height} {width} {lines.size}/{lines.join("/")}"))
}

test "a cause's members and all of their dots are in view" (
  shape: Shape,
  seed: u32,
  is_reordered: Bool,
) {
  found = scattered(shape, seed)
  for index, cause in found.causes {
    zoom = frame(found, :cause(index), is_reordered)
    for side in [280.0, 640.0] {
      scene = Scene(found.matrix, side, zoom, if is_reordered { 1.0 } else { 0.0 })
      for member in cause.members {
        pixel = if cause.side == :rows {
          scene.top + scene.offset(member, found.ordering.rows.place_of[member])
        } else {
          scene.left + scene.offset(member, found.ordering.columns.place_of[member])
        }

        expect 0.0 <= pixel <= side
      }

      for dot in found.dots {
        own = if cause.side == :rows { dot.cell.row } else { dot.cell.column }
        if cause.members.has(own) { expect scene.has(scene.x_of(dot), scene.y_of(dot)) }
      }
    }
  }
}

test "a small cause is seen up close, unless one of its zeros is far away" {
  lines = "400 400 3/200 7 1/201 7 1/201 {each(8, 390)} 0"
  found = analyze(market("real general/{lines}"))
  expect found.causes[2].members == [199, 200]
  expect frame(found, :cause(2), false).scale == if lines.ends_with("390 0") { 1.0 } else { 10.0 }
}
