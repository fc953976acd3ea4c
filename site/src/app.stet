import icons { Icon }
import uploads { DropZone, FileButton }
import widgets/toasts

import ./choice { Choice }
import ./rules/symmetry { Symmetry }
import ./samples { Sample }
import ./session
import ./views/editor { EditButton }
import ./views/refusal { Refusal }
import ./views/results { Results }

view Page() {
  <DropZone class="page" on.files={open_first(value)}>
    <header class="top">
      <hgroup>
        <h1><Icon name={icons.grip}/>"Sparse Matrix Structure"</h1>
        <p>
          "Drop a Matrix Market file, or any list of rows, columns and values. It stays on your device."
        </p>
      </hgroup>
      <div class="row">
        <EditButton/>
        <FileButton class="primary" multiple={false} on.files={open_first(value)}>
          <Icon name={icons.folder_open}/>"Open a file"
        </FileButton>
      </div>
    </header>
    <div class="choices">
      <Samples/>
      if session.outcome is :analyzed(found) {
        <ReadAs declared={found.declared} read_as={found.read_as}/>
      }
    </div>
    <main class.working={session.open.running}>
      match session.outcome {
        :analyzed(found) => <Results key={session.version} found={found}/>
        :refused(error) => <Refusal source={session.source} error={error}/>
      }
    </main>
    if session.open.running {
      <p class="progress" role="status"><span class="spinner"></span>"Analyzing…"</p>
    }
    <toasts.ToastList/>
  </DropZone>
}

view Samples() {
  <nav class="samples" aria-label="Samples">
    <span class="muted">"Or try"</span>
    for sample in Sample.all {
      <button
        class="small"
        aria-pressed={session.is_showing(sample)}
        on.click={session.open(:sample(sample))}
      >
        {sample.title}
      </button>
    }
  </nav>
}

view ReadAs(declared: Symmetry, read_as: Symmetry) {
  fn choose(chosen: Symmetry) { session.open(:reading(Choice { declared, chosen })) }

  <label class="read-as">
    "Read as"
    <select value={session.choice?.chosen else read_as} on.change={choose(value)}>
      for symmetry in Symmetry.all { <option value={symmetry.name}>{symmetry.word}</option> }
    </select>
  </label>
}

fn open_first(files: [File]) {
  file = files.first() else return
  if files.size > 1 {
    toasts.show("One file at a time, so only {Files.name(file)} was opened.")
  }

  session.open(:file(file))
}
