import ../rules/reader/errors { ReadError }
import ../source { Source }
import ./excerpt { Excerpt }

pub view Refusal(source: Source, error: ReadError) {
  <section class="refusal panel stack">
    <div role="alert">
      <h2>"Couldn't read {source.name}"</h2>
      <p>
        if error.line is some(line) { "Line {line}: " }
        {error.message}
      </p>
    </div>
    if error.line is some(line) { <Excerpt text={source.text} line={line} margin={3}/> }
    <p class="muted">
      "Each entry needs a line of its own, such as " <code>"3 7 -0.5"</code> " or "
      <code>"(3, 7) -0.5"</code> ". A Matrix Market header is optional."
    </p>
  </section>
}
