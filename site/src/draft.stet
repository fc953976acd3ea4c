// The rule of the editor's draft. It's kept when the editor closes, and gives way only to a file or
// a sample that was asked for after the draft was last touched.
import extra/code_view { CodeField }

import ./source { Source, first_source, new_source }

// A text field that holds more than this is too slow to type in.
pub const max_bytes = 300_000

type Standing =
  | touched    // It's been changed or analyzed since a file was last asked for.
  | untouched  // It hasn't, so it will be outdated once a file is shown.
  | outdated   // It will be replaced when the editor is next opened, unless it's touched first.

pub var current = first_source
var standing = Standing.untouched

pub fn note_file_asked_for() {
  if @standing == :touched { @standing = :untouched }
}

pub fn note_file_shown() {
  if @standing == :untouched { @standing = :outdated }
}

pub fn touch() { @standing = :touched }

pub fn clear() {
  @current = blank()
  touch()
}

// This waits for the editor to open, so that a file never replaces a text that's on the screen.
pub fn replace_if_outdated(shown: Source) {
  if @standing != :outdated { return }
  @current = if 0 < shown.text.size <= max_bytes { shown } else { blank() }
  @standing = :untouched
}

fn blank() -> Source { new_source("Pasted matrix", "") }

pub view Field(...textarea) {
  // This view is here since only a var's own file can tie a field to it.
  <CodeField value={edit @current.text} on.input={touch()} .../>
}
