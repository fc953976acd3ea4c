import icons { Icon }
import widgets/dialog { Dialog }

import ../draft
import ../session

pub view EditButton() {
  var is_open = false

  fn open() {
    draft.replace_if_outdated(session.source)
    @is_open = true
  }

  <button on.click={open()}><Icon name={icons.pencil}/>"Edit or paste"</button>
  if @is_open { <Editor on.close={@is_open = false}/> }
}

view Editor(on.close) {
  fn submit() {
    draft.touch()
    session.open(:revision(draft.current))
    on.close()
  }

  fn clear() {
    draft.clear()
    Window.focus("entries")
  }

  <Dialog class="editor" aria-label="Edit or paste a matrix" on.close={on.close()}>
    <form on.submit={submit()}>
      <h2>{draft.current.name}</h2>
      <p class="muted">"Give each entry a line, with its row, its column and its value."</p>
      <draft.Field id="entries" aria-label="Entries" autofocus/>
      <footer>
        <button type="button" class="ghost" on.click={clear()}>"Clear"</button>
        <button type="button" on.click={on.close()}>"Close"</button>
        <button class="primary" disabled={draft.current.text.is_blank()}>"Analyze"</button>
      </footer>
    </form>
  </Dialog>
}
