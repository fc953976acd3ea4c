import extra/code_view

const max_line_bytes = 160

// One line of a file, marked, with `margin` lines on each side of it.
pub view Excerpt(text: Str, line: Int, margin: Int) {
  live first = max(line - margin, 1)
  live shown = lines_between(text, @first, line + margin)

  <div class="excerpt">
    <code_view.Lines text={@shown} first_number={u32(@first)} marked={(line, line)}/>
  </div>
}

fn lines_between(text: Str, first: Int, last: Int) -> Text {
  lines = text.lines()
  lines[first - 1..min(last, lines.size)].map(line => line.first_bytes(max_line_bytes)).join("\n")
}
