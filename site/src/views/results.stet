import extra/zoomable/zoom { Zoom }

import ../plot/framing { frame }
import ../plot/plot { Plot }
import ../rules/analysis { Analysis }
import ../selection { Selection }
import ../session
import ../words/conclusion
import ./details { Details }
import ./verdict { Verdict }

// Its vars hold indexes in `found`, so it has to be given a new key with each analysis.
pub view Results(found: Analysis) {
  var is_reordered = false
  var selection = Selection.nothing
  var zoom = Zoom()

  fn set_order(wants_blocks: Bool) {
    // A cause that's spread all over in one order may be worth a closer look in the other.
    is_on_cause = @selection is :cause(_) and @zoom == frame(found, @selection, @is_reordered)
    @is_reordered = wants_blocks

    // Up close, what's selected would otherwise slide out of view.
    if is_on_cause or (@zoom.scale > 1.0 and @selection != :nothing) {
      @zoom = frame(found, @selection, wants_blocks)
    }
  }

  fn pick(picked: Selection) {
    @selection.toggle(picked)
    if @selection is :block(_) { @is_reordered = true }
    @zoom = frame(found, @selection, @is_reordered)
    if @selection != :nothing { Window.scroll_into_view("picture") }
  }

  <div class="results">
    <section id="picture" class="panel picture">
      <header>
        <hgroup>
          <h2>{session.source.name}</h2><p class="summary">{conclusion.summary(found)}</p>
        </hgroup>
        <div class="segmented" role="group" aria-label="Order">
          <button aria-pressed={not @is_reordered} on.click={set_order(false)}>"File order"</button>
          <button aria-pressed={@is_reordered} on.click={set_order(true)}>"Block order"</button>
        </div>
      </header>
      <Plot
        found={found}
        is_reordered={@is_reordered}
        selection={edit @selection}
        zoom={edit @zoom}
      />
    </section>
    <Verdict found={found}/>
    <Details found={found} selection={@selection} on.pick={pick(value)}/>
  </div>
}
