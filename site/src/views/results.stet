import ../plot/plot { Plot }
import ../rules/analysis { Analysis }
import ../selection { Selection }
import ../session
import ../words
import ./verdict { Figures, Verdict }

pub view Results(found: Analysis) {
  var is_reordered = false
  var selection = Selection.nothing

  <div class="results">
    <section class="panel picture">
      <header>
        <hgroup><h2>{session.source.name}</h2><p class="summary">{words.summary(found)}</p></hgroup>
        <div class="segmented" role="group" aria-label="Order">
          <button aria-pressed={not @is_reordered} on.click={@is_reordered = false}>
            "File order"
          </button>
          <button aria-pressed={@is_reordered} on.click={@is_reordered = true}>
            "Block order"
          </button>
        </div>
      </header>
      <Plot found={found} is_reordered={@is_reordered} selection={edit @selection}/>
    </section>
    <Verdict found={found}/>
    <section class="panel details">
      <Figures found={found}/>
    </section>
  </div>
}
