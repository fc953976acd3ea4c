import ../rules/analysis { Analysis }
import ../words/places
import ./scene { Scene }

// Crosshairs on one dot, and a card that says what it is.
pub view Readout(found: Analysis, scene: Scene, index: Size) {
  dot = found.dots[index]
  (x, y) = (scene.x_of(dot), scene.y_of(dot))

  if not scene.has(x, y) { return }

  <div class="across" style.top="{y}px"></div>
  <div class="down" style.left="{x}px"></div>
  <div
    class="readout"
    class.leftward={x > scene.side / 2.0}
    class.upward={y > scene.side / 2.0}
    style.left="{x}px"
    style.top="{y}px"
  >
    <strong>"Row {found.name(dot.cell.row)}, column {found.name(dot.cell.column)}"</strong>
    <span class="value">{dot.cell.value.written()}</span>
    for fact in places.facts(found, index) { <small>{fact}</small> }
  </div>
}
