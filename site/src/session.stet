// The file that's open, and the ways to open another.
import worker

import ./choice { Choice, choice_after }
import ./draft
import ./rules/analysis { Analysis, analyze }
import ./rules/reader/errors { ReadError }
import ./rules/symmetry { Symmetry }
import ./samples { Sample }
import ./source { Source, first_source, new_source }

const max_megabytes = 64

pub type Outcome = analyzed(Analysis) | refused(ReadError)

// A revision is what's in the editor, and a reading is the open matrix with another symmetry.
pub type Request = file(File) | sample(Sample) | revision(Source) | reading(Choice)

// A sample counts as a file.
fn Request.is_for_file(self) -> Bool { self is :file(_) | :sample(_) }

pub var source = first_source
pub var outcome = examine(first_source, none)

// The choice for `source`. It's made and ended when that's asked for, and not when an analysis is
// over, since an analysis may be cut short. Nothing keeps a copy that could bring it back.
pub var choice: Choice? = none

// Counts the analyses, so that views can start over for each.
pub var version = 0

pub fn is_showing(sample: Sample) -> Bool {
  @choice is none and @source.name == sample.file_name and @source.text == sample.source()
}

// The latest request wins, however long an earlier one takes.
pub action open(request: Request) {
  restart if running

  if request.is_for_file() { draft.note_file_asked_for() }
  @choice = choice_after(request, @choice, @source)
  chosen = @choice?.chosen
  next = match request {
    :reading(_) => @source
    :revision(given) => given
    :sample(sample) => new_source(sample.file_name, sample.source())
    :file(file) => {
      unread = new_source(Files.name(file), "")
      text = await read_file(file) catch ReadError(error) {
        return show(request, unread, :refused(error))
      }

      Source { ..unread, text }
    }
  }

  // If the worker's script can't be loaded, it's better to be slow than to give no answer.
  show(request, next, await worker.run(() => examine(next, chosen)) else examine(next, chosen))
}

fn show(request: Request, next: Source, take result: Outcome) {
  @source = next
  @outcome = result
  @version += 1
  if request.is_for_file() { draft.note_file_shown() }
}

fn examine(given: Source, chosen: Symmetry?) -> Outcome {
  :analyzed(analyze(given.text, chosen) catch error { return :refused(error) })
}

fn read_file(file: File) -> Text {
  if Files.size(file) > max_megabytes << 20 {
    fail refusal("It's larger than the {max_megabytes} MB that this page can take.")
  }

  if await Files.read_text(file) is some(text) { return text }

  // An old file may have a name in Latin-1 among its comments, which does no harm.
  bytes = await Files.read_bytes(file) else fail refusal("The browser couldn't read it.")
  if bytes.has(0) {
    fail refusal("It isn't plain text. If it's an archive, unpack it first.")
  }

  bytes.into_text_lossy()
}

fn refusal(message: Str) -> ReadError { ReadError { line: none, message } }
