// The file that's open, and the ways to open another.
import worker

import ./rules/analysis { Analysis, analyze }
import ./rules/reader/errors { ReadError }
import ./rules/reader/header { declared_symmetry }
import ./rules/symmetry { Symmetry }
import ./samples { Sample }

const max_megabytes = 64

// A symmetry that someone has chosen in place of the one that the file declared at the time.
pub data Choice { declared: Symmetry, chosen: Symmetry }

// Each file, sample and blank in the editor is a new matrix, with a `number` that its edits keep.
pub data Source { name: Text, text: Text, number: Int }
pub type Outcome = analyzed(Analysis) | refused(ReadError)

// A revision is what's in the editor, and a reading is the open matrix with another symmetry.
pub type Request = file(File) | sample(Sample) | revision(Source) | reading(Choice)

pub var source = source_of(:circuit, 0)
pub var outcome = examine(source_of(:circuit, 0), none)

// The choice for `source`. It's made and ended when that's asked for, and not when an analysis is
// over, since an analysis may be cut short. Nothing keeps a copy that could bring it back.
pub var choice: Choice? = none

// Counts the analyses, so that views can start over for each.
pub var version = 0

// A file gets its number when it's asked for, so numbers are in the order that things were done.
pub var last_number = 0

pub fn new_number() -> Int {
  @last_number += 1
  @last_number
}

fn source_of(sample: Sample, number: Int) -> Source {
  Source { name: sample.file_name, text: sample.source(), number }
}

pub fn is_showing(sample: Sample) -> Bool {
  @choice is none and @source == source_of(sample, @source.number)
}

// The latest request wins, however long an earlier one takes.
pub action open(request: Request) {
  restart if running

  @choice = choice_after(request)
  chosen = @choice?.chosen
  next = match request {
    :reading(_) => @source
    :revision(given) => given
    :sample(sample) => source_of(sample, new_number())
    :file(file) => {
      unread = Source { name: Files.name(file), text: "", number: new_number() }
      text = await read_file(file) catch ReadError(error) { return show(unread, :refused(error)) }

      Source { ..unread, text }
    }
  }

  // If the worker's script can't be loaded, it's better to be slow than to give no answer.
  show(next, await worker.run(() => examine(next, chosen)) else examine(next, chosen))
}

// A choice lasts through an edit of its own matrix, unless the text now declares something else.
fn choice_after(request: Request) -> Choice? {
  match request {
    :reading(made) => made
    :revision(given) if given.number == @source.number => {
      standing = try @choice
      is_at_odds = declared_symmetry(given.text) is some(now) and now != standing.declared
      if is_at_odds { none } else { standing }
    }
    else => none
  }
}

fn show(next: Source, take result: Outcome) {
  @source = next
  @outcome = result
  @version += 1
}

fn examine(given: Source, chosen: Symmetry?) -> Outcome {
  :analyzed(analyze(given.text, chosen) catch error { return :refused(error) })
}

fn read_file(file: File) -> Text {
  if Files.size(file) > max_megabytes << 20 {
    fail refusal("It's larger than the {max_megabytes} MB that this page can take.")
  }

  if await Files.read_text(file) is some(text) { return text }

  // An old file may have a name in Latin-1 among its comments, which does no harm.
  bytes = await Files.read_bytes(file) else fail refusal("The browser couldn't read it.")
  if bytes.has(0) {
    fail refusal("It isn't plain text. If it's an archive, unpack it first.")
  }

  bytes.into_text_lossy()
}

fn refusal(message: Str) -> ReadError { ReadError { line: none, message } }
