// The dot plot, with its axes, and the gestures that move it.
import browser
import extra/gestures { Motion }
import extra/zoomable/buttons { Buttons }
import extra/zoomable/zoom { Zoom }

import ../rules/analysis { Analysis }
import ../rules/blocks { Block }
import ../selection { Selection }
import ./inks
import ./legend { Legend }
import ./marks { marks_of }
import ./paint { paint }
import ./readout { Readout }
import ./scene { Scene, extents, whole_cell_size }

const slide_milliseconds = 900.0
const largest_cell = 64.0

pub view Plot(found: Analysis, is_reordered: Bool, edit selection: Selection, edit zoom: Zoom) {
  var canvas: HTMLCanvasElement? = none
  var side = 500.0
  var is_dark = false
  var slide = 0.0
  var pointers = gestures.Pointers()
  var pointer: (F64, F64)? = none

  live scene = Scene(found.matrix, @side, @zoom, ease(@slide))
  live most_zoom = max(largest_cell / whole_cell_size(found.matrix, @side), 1.0)
  live is_zoomed = @zoom.scale > 1.0
  live picked_block: Block? = if @selection is :block(index) {
    found.ordering.blocks[index]
  } else {
    none
  }

  live picked_cause: Size? = if @selection is :cause(index) { index } else { none }
  live hovered = if @pointer is some((x, y)) { @scene.dot_near(found.dots, x, y) } else { none }

  fn watch(element: HTMLCanvasElement) {
    @canvas = element
    ResizeObserver(_ => @side = max(element.get_bounding_client_rect().width, 1.0)).observe(element)
    scheme = window.match_media("(prefers-color-scheme: dark)")
    @is_dark = scheme.matches
    scheme.on_change(_ => @is_dark = scheme.matches)
  }

  task repaint {
    restart on @canvas, @scene, @is_dark, @picked_block, @picked_cause

    if @canvas is some(canvas) {
      colors = if @is_dark { inks.dark } else { inks.light }
      paint(canvas, found, @scene, colors, marks_of(found, @picked_cause), @picked_block)
    }
  }

  task slide_to_order {
    restart on is_reordered

    goal = if is_reordered { 1.0 } else { 0.0 }
    if Window.matches_media("(prefers-reduced-motion: reduce)") { @slide = goal }
    from = @slide
    start = await Window.next_frame()
    while @slide != goal {
      covered = (await Window.next_frame() - start) / slide_milliseconds
      @slide = goal.clamp(from - covered, from + covered)
    }
  }

  fn follow(motion: Motion) {
    (across, down) = extents(found.matrix, @side)
    @zoom.follow(motion, across, down, @most_zoom)
  }

  fn move_pointer(event: PointerEvent) {
    motion = @pointers.move(event)
    @pointer = if motion is none and not event.touch { (event.x, event.y) } else { none }
    follow(motion else return)
  }

  fn lift_pointer(event: PointerEvent) {
    if not @pointers.lift(event) { return }
    tapped = @scene.dot_near(found.dots, event.x, event.y)
    @selection.toggle(selection_of(found, tapped))
  }

  fn zoom_by_wheel(event: PointerEvent) {
    motion = gestures.wheel(event, always_zooms: true)

    // Where there's no zooming left to do, the wheel is left to scroll the page.
    if @is_zoomed or (motion.scale > 1.0 and @most_zoom > 1.0) { event.prevent_default() }
    follow(motion)
  }

  fn pick_by_key(event: KeyEvent) {
    if event.ctrl or event.alt or event.meta { return }
    held: Size? = if @selection is :dot(index, _) { index } else { none }
    picked: Size? = match event.key.lower_ascii() {
      "n" => @scene.dot_after(found.dots, held, false)
      "p" => @scene.dot_after(found.dots, held, true)
      "escape" => none
      else => return
    }

    @selection = selection_of(found, picked)

    // A pointer that's resting on a dot would keep its card.
    @pointer = none
  }

  fn move_by_key(event: KeyEvent) {
    follow(gestures.key(event, @side, @side) else return)
    event.prevent_default()
  }

  <div class="plot">
    <Axes found={found} scene={@scene}/>
    <canvas
      role="img"
      aria-label="Dot plot of {found.dots.size.with_noun("entry", "entries")}"
      aria-describedby="plot-keys"
      tabindex="0"
      class.zoomed={@is_zoomed}
      on.mount={watch(element)}
      on.pointerdown={if event.button == 0 { @pointers.press(event) }}
      on.pointermove={move_pointer(event)}
      on.pointerup={lift_pointer(event)}
      on.pointerleave={@pointer = none}
      on.pointercancel={@pointers.cancel(event)}
      on.wheel={zoom_by_wheel(event)}
      on.keydown={
        move_by_key(event)
        pick_by_key(event)
      }
    ></canvas>
    <div class="overlay">
      if @hovered is some(index) {
        <Readout found={found} scene={@scene} index={index}/>
      } else if @selection is :dot(index, _) {
        <Readout found={found} scene={@scene} index={index}/>
      }
    </div>
    <div class="foot">
      <Legend
        found={found}
        marks={marks_of(found, @picked_cause)}
        shows_shapes={@scene.shows_shapes()}
      />
      <Buttons
        can_zoom_in={@zoom.scale < @most_zoom}
        can_zoom_out={@is_zoomed}
        on.zoom={follow(Motion { x: @side / 2.0, y: @side / 2.0, scale: value })}
      />
    </div>
    <p id="plot-keys" class="keys muted">
      "N and P pick the next and previous dots in view. The arrows pan, and + and - zoom."
    </p>
  </div>
}

fn selection_of(found: Analysis, dot: Size?) -> Selection {
  index = dot else return :nothing
  :dot(index, found.dots[index].cell.line)
}

fn ease(share: F64) -> F64 { share * share * (3.0 - 2.0 * share) }

view Axes(found: Analysis, scene: Scene) {
  live digits = "{max(found.matrix.row_count, found.matrix.column_count)}".size
  live label_width = 7.0 * F64(@digits) + 6.0

  <div class="column-axis" aria-hidden="true">
    for tick in scene.ticks(found.ordering.columns, scene.left, @label_width, found.first_index) {
      <span style.left="{tick.pixel}px">"{found.name(tick.original)}"</span>
    }
  </div>
  <div class="row-axis" aria-hidden="true" style.width="{@digits + 1}ch">
    for tick in scene.ticks(found.ordering.rows, scene.top, 20.0, found.first_index) {
      <span style.top="{tick.pixel}px">"{found.name(tick.original)}"</span>
    }
  </div>
}
