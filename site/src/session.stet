// The file that's open, and the ways to open another.
import worker

import ./rules/analysis { Analysis, analyze }
import ./rules/header { ReadError }
import ./rules/symmetry { Symmetry }
import ./samples { Sample }

const max_megabytes = 64

// A symmetry that someone has chosen in place of the one that the file declared at the time.
pub data Choice { declared: Symmetry, read_as: Symmetry }

pub data Source { name: Text, text: Text, choice: Choice? = none }
pub type Outcome = analyzed(Analysis) | refused(ReadError)

// A revision is the open file after an edit, or with another symmetry.
pub type Request = file(File) | sample(Sample) | revision(Source)

pub var source = source_of(:circuit)
pub var outcome = examine(source_of(:circuit))

// Counts the analyses, so that views can start over for each.
pub var version = 0

// Counts the files and samples that have been opened, and not their revisions.
pub var file_count = 0

pub fn source_of(sample: Sample) -> Source {
  Source { name: sample.file_name, text: sample.source() }
}

// The latest request wins, however long an earlier one takes.
pub action open(request: Request) {
  restart if running

  next = match request {
    :revision(given) => given
    :sample(sample) => source_of(sample)
    :file(file) => Source {
      name: Files.name(file),
      text: await read_file(file) catch ReadError(error) {
        return show(request, Source { name: Files.name(file), text: "" }, :refused(error))
      },
    }
  }

  // If the worker's script can't be loaded, it's better to be slow than to give no answer.
  show(request, next, await worker.run(() => examine(next)) else examine(next))
}

fn show(request: Request, next: Source, take result: Outcome) {
  @source = next
  @outcome = result
  @version += 1
  if request is not :revision(_) { @file_count += 1 }
}

fn examine(given: Source) -> Outcome {
  :analyzed(analyze_as_chosen(given) catch error { return :refused(error) })
}

// A choice lapses if the text is edited to declare something else.
fn analyze_as_chosen(given: Source) -> Analysis {
  choice = given.choice else return analyze(given.text)
  found = analyze(given.text, choice.read_as)
  if found.declared == choice.declared { found } else { analyze(given.text) }
}

fn read_file(file: File) -> Text {
  if Files.size(file) > max_megabytes << 20 {
    fail refusal("It's larger than the {max_megabytes} MB that this page can take.")
  }

  if await Files.read_text(file) is some(text) { return text }

  // An old file may have a name in Latin-1 among its comments, which does no harm.
  bytes = await Files.read_bytes(file) else fail refusal("The browser couldn't read it.")
  if bytes.has(0) {
    fail refusal("It isn't plain text. If it's an archive, unpack it first.")
  }

  bytes.into_text_lossy()
}

fn refusal(message: Str) -> ReadError { ReadError { line: none, message } }
