import icons { Icon }
import extra/code_view { CodeField }
import widgets/dialog { Dialog }

import ../session { Source }

// A text field that holds more than this is too slow to type in.
const max_bytes = 300_000

fn blank() -> Source {
  Source { name: "Pasted matrix", text: "", number: session.new_number() }
}

pub view EditButton() {
  var is_open = false
  var draft = Source { name: "", text: "", number: 0 }

  // The number of the latest matrix that came before the draft. Only a later one replaces it.
  var drafted_after = -1

  // The draft is kept until another file is opened, so a stray click outside doesn't lose it.
  fn open() {
    if @drafted_after < session.source.number {
      @draft = if 0 < session.source.text.size <= max_bytes { session.source } else { blank() }
      @drafted_after = session.source.number
    }

    @is_open = true
  }

  <button on.click={open()}><Icon name={icons.pencil}/>"Edit or paste"</button>
  if @is_open {
    <Editor
      draft={edit @draft}
      on.enter={@drafted_after = session.last_number}
      on.close={@is_open = false}
    />
  }
}

// `on.enter` hears of each change to the draft, and of its being analyzed.
view Editor(edit draft: Source, on.enter, on.close) {
  fn submit() {
    on.enter()
    session.open(:revision(@draft))
    on.close()
  }

  fn clear() {
    @draft = blank()
    on.enter()
    Window.focus("entries")
  }

  <Dialog class="editor" aria-label="Edit or paste a matrix" on.close={on.close()}>
    <form on.input={on.enter()} on.submit={submit()}>
      <h2>{@draft.name}</h2>
      <p class="muted">"Give each entry a line, with its row, its column and its value."</p>
      <CodeField id="entries" aria-label="Entries" autofocus value={edit @draft.text}/>
      <footer>
        <button type="button" class="ghost" on.click={clear()}>"Clear"</button>
        <button type="button" on.click={on.close()}>"Close"</button>
        <button class="primary" disabled={@draft.text.is_blank()}>"Analyze"</button>
      </footer>
    </form>
  </Dialog>
}
