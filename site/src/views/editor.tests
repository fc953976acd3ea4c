import test_tabs { BrowserTab, css, open_tab, role, wait }

import ../draft { max_bytes }
import ../pages { drop, open_with, read_as, singular, start_drop }
import ../rules/helpers { market }
import ../rules/symmetry { Symmetry }

with test_tabs

// Its one entry is below the diagonal, so any symmetry mirrors it.
fn claiming(symmetry: Str, value: Int) -> Text { market("real {symmetry}/2 2 1/2 1 {value}") }

// A matrix with a comment of this many bytes.
fn padded(bytes: Size) -> Text { "1 1 5\n%{"x".repeat(bytes)}" }

fn submit(tab: BrowserTab) {
  tab.click("Analyze")
  wait(100ms)
}

// The page says "Analyzing…" until the test waits.
fn start_analyzing(tab: BrowserTab, text: Str) {
  tab.click("Edit or paste")
  tab.type("Entries", text)
  tab.click("Analyze")
}

fn analyze_text(tab: BrowserTab, text: Str) {
  start_analyzing(tab, text)
  wait(100ms)
}

fn clear_and_close(tab: BrowserTab) {
  for button in ["Edit or paste", "Clear", "Close"] { tab.click(button) }
}

fn expect_sample_replaces_draft(tab: BrowserTab) {
  tab.click("Least squares")
  wait(100ms)
  tab.click("Edit or paste")
  expect tab.value("Entries").starts_with("20 12 39\n")
}

test "giving the zero a value mends the matrix" {
  set_time_limit(120s)
  tab = open_with(singular)
  tab.click("Edit or paste")
  expect tab.value("Entries") == singular
  tab.type("Entries", singular.replace("4 1 0", "4 1 1"))
  submit(tab)
  expect tab.texts(css("h2")) == ["bug.mtx", "Structurally nonsingular"]
}

test "README.md's example is singular, until its zero is given a value" {
  set_time_limit(120s)
  example = market("real general/3 3 5/1 1 4/2 1 1/2 2 0/3 2 2/3 3 5")
  tab = open_tab("/")
  clear_and_close(tab)
  analyze_text(tab, example)
  expect tab.is_visible("Structurally singular") and tab.texts(css(".figures dd"))[0] == "2 of 3"
  expect tab.has_text(css(".verdict"), "2 rows touch only 1 column.")
  expect tab.texts(css(".evidence dd")) == ["1, 2", "1"]
  expect tab.texts(css(".verdict .causes")) == ["There are 2 causes."]
  expect tab.has_text(css(".verdict .blame"), "the rank would be 3. ")
  expect tab.texts(css(".zeros"))[0] == "1 stored zero: (2, 2) on line 5"

  analyze_text(tab, example.replace("2 2 0", "2 2 3"))
  expect tab.is_visible("Structurally nonsingular")
  expect tab.texts(css(".figures dd")) == ["3 of 3", "5", "3", "1"]
}

test "a matrix can be pasted in place of a file that was refused" {
  tab = open_with("1 1 one")
  tab.click("Edit or paste")
  tab.click("Clear")
  expect tab.is_disabled("Analyze")
  tab.paste("Entries", "(1,1) 2\n(2,1) 3")
  submit(tab)
  expect tab.texts(css("h2")) == ["Pasted matrix", "Structurally singular"]
}

test "a draft outlasts its dialog, but not its file" {
  tab = open_with(singular)
  tab.click("Edit or paste")
  tab.type("Entries", "1 1")
  tab.click("Close")
  expect tab.count(role(:dialog)) == 0 and tab.is_visible("Structurally singular")
  tab.click("Edit or paste")
  expect tab.value("Entries") == "1 1"
  tab.click("Close")
  drop(tab, "next.txt", "1 1 5")
  tab.click("Edit or paste")
  expect tab.value("Entries") == "1 1 5"
}

test "a symmetry that was tried on one file doesn't overrule the header of a pasted one" {
  set_time_limit(120s)
  tab = open_with("1 2 5\n2 1 6")
  for choice in ["symmetric", "general"] { read_as(tab, choice) }
  analyze_text(tab, market("real symmetric/2 2 1/2 1 5"))
  expect tab.value("Read as") == "symmetric" and tab.is_visible("Structurally nonsingular")
}

test "a choice of symmetry lasts through an edit only if the file's own claim does" {
  set_time_limit(120s)
  (edited, expected) = each(("symmetric", "general"), ("hermitian", "hermitian"))
  tab = open_with(claiming("symmetric", 5))
  read_as(tab, "general")
  analyze_text(tab, claiming(edited, 6))
  expect tab.value("Read as") == expected
  expect tab.count(css(".notice.warning")) == Int(expected != edited)
}

test "trying a symmetry doesn't lose the draft, and applies to it" {
  set_time_limit(120s)
  tab = open_with("1 1 5")
  tab.click("Edit or paste")
  tab.type("Entries", "2 1 7")
  tab.click("Close")
  read_as(tab, "symmetric")
  tab.click("Edit or paste")
  expect tab.value("Entries") == "2 1 7"
  submit(tab)
  expect tab.value("Read as") == "symmetric" and tab.texts(css(".figures dd"))[0] == "2 of 2"
}

test "a file that was asked for but never shown doesn't take the draft's place" {
  set_time_limit(120s)
  tab = open_with("1 1 5")
  tab.click("Edit or paste")
  tab.type("Entries", "2 1 7")
  tab.click("Close")
  start_drop(tab, "next.txt", "3 3 8")
  read_as(tab, "symmetric")
  tab.click("Edit or paste")
  expect tab.value("Entries") == "2 1 7"
}

test "a pasted matrix keeps its symmetry through an edit, but the next one doesn't get it" {
  set_time_limit(120s)
  tab = open_with(singular)
  clear_and_close(tab)
  analyze_text(tab, "1 1 4\n2 1 1")
  read_as(tab, "symmetric")
  tab.click("Edit or paste")
  tab.click("Close")
  analyze_text(tab, "1 1 5\n2 1 1")
  expect tab.value("Read as") == "symmetric"

  clear_and_close(tab)
  expect tab.value("Read as") == "symmetric"
  analyze_text(tab, "1 1 9\n3 1 2\n2 2 1")
  expect tab.value("Read as") == "general" and tab.texts(css(".figures dd"))[..2] == ["2 of 3", "3"]
}

test "a choice that a new claim has ended doesn't come back with the old claim" {
  set_time_limit(120s)
  tab = open_with(claiming("general", 5))
  read_as(tab, "symmetric")
  analyze_text(tab, claiming("skew-symmetric", 5) + each("", " and a slip"))
  analyze_text(tab, claiming("general", 5))
  expect tab.value("Read as") == "general" and tab.is_visible("Structurally singular")
}

test "a choice lasts through a header that can't be read" {
  set_time_limit(120s)
  tab = open_with(claiming("general", 5))
  read_as(tab, "symmetric")
  analyze_text(tab, claiming("genral", 5))
  expect tab.has_text(role(:alert), "Line 1: “genral” should be")
  analyze_text(tab, claiming("general", 5))
  expect tab.value("Read as") == "symmetric" and tab.texts(css(".figures dd"))[0] == "2 of 2"
}

test "a choice shows while it's being analyzed, so that it can be taken back" {
  tab = open_with(claiming("symmetric", 5))
  tab.type("Read as", "hermitian")
  expect tab.is_visible("Analyzing…") and tab.value("Read as") == "hermitian"
  read_as(tab, "symmetric")
  expect tab.value("Read as") == "symmetric" and tab.count(css(".notice.warning")) == 0
}

type Move =
  | choose(Symmetry)
  | keep_claim
  | change_claim
  | change_claim_and_slip
  | restore_first_text
  | clear
  | open_file

fn moves_choosing(symmetry: Symmetry) -> List<Move> {
  [:choose(symmetry), :keep_claim, :change_claim, :change_claim_and_slip, :clear, :open_file]
}

// README.md's rule of Read as, for a matrix that begins as general.
type Model {
  own: Symmetry = :general,
  chosen: Symmetry? = none,
  is_cleared: Bool = false,
  is_edited: Bool = false,
  is_refused: Bool = false,
}

fn Model.after(self, move: Move) -> Model {
  other: Symmetry = if @own == :general { :symmetric } else { :general }
  match move {
    :choose(symmetry) => if @is_refused { self } else { Model { ..self, chosen: symmetry } }
    :keep_claim => @after_edit(@own)
    :change_claim => @after_edit(other)
    :change_claim_and_slip => Model { ..@after_edit(other), is_refused: true }
    :restore_first_text => @after_edit(:general)
    :clear => Model { ..self, is_cleared: true }
    :open_file => Model {}
  }
}

fn Model.after_edit(self, own: Symmetry) -> Model {
  is_ended = @is_cleared or own != @own
  Model { own, chosen: if is_ended { none } else { @chosen }, is_edited: true }
}

fn Model.text(self) -> Text {
  claiming(@own.word, 5) + if @is_refused { " and a slip" } else { "" }
}

// `model` is as the move leaves it.
fn make(tab: BrowserTab, move: Move, model: Model) {
  match move {
    :choose(symmetry) => {
      // Until an edit has been analyzed, the choice would be for the text before it.
      if model.is_edited { wait(100ms) }
      if not model.is_refused { tab.type("Read as", symmetry.name) }
    }
    :clear => clear_and_close(tab)
    :open_file => drop(tab, "bug.mtx", model.text())
    else => start_analyzing(tab, model.text())
  }
}

fn expect_shown(tab: BrowserTab, model: Model) {
  wait(100ms)
  if model.is_refused { return }
  expected = model.chosen else model.own
  expect tab.value("Read as") == expected.name
  expect tab.texts(css(".figures dd"))[1] == if expected == :general { "1" } else { "2" }
}

// After a choice, this makes every pair of moves, and then an edit that brings back the first text.
test "a matrix is read with its own symmetry, unless another was chosen for it and hasn't ended" {
  set_time_limit(120s)
  (first, second) = (each(moves_choosing(:hermitian)), each(moves_choosing(:skew)))
  is_hurried = each(false, true)
  var model = Model { chosen: :skew }
  tab = open_with(model.text())
  read_as(tab, "skew")
  for move in [first, second, :restore_first_text] {
    model = model.after(move)
    make(tab, move, model)
    if not is_hurried { expect_shown(tab, model) }
  }

  if is_hurried { expect_shown(tab, model) }
}

type Deed = close | analyze | analyze_and_reread

test "what's been entered is there to edit until another file is opened, whatever its size" {
  set_time_limit(120s)
  (deed, bytes) =
    each((Deed.close, max_bytes), (Deed.analyze, max_bytes), (Deed.analyze_and_reread, 0))
  text = padded(bytes)
  tab = open_with(singular)
  tab.click("Edit or paste")
  tab.click("Clear")
  tab.paste("Entries", text)
  tab.click(if deed == :close { "Close" } else { "Analyze" })
  wait(100ms)
  if deed == :analyze_and_reread { tab.type("Read as", "hermitian") }
  tab.click("Block order")
  wait(100ms)
  tab.click("Edit or paste")
  expect tab.value("Entries") == text
  tab.click("Close")
  expect_sample_replaces_draft(tab)
}

type Typing = early | late | not_at_all

test "what's typed is kept, if the editor was opened while a file was being analyzed" {
  set_time_limit(120s)
  typing = each(Typing.all)
  tab = open_with("1 1 7")
  start_drop(tab, "large.txt", padded(max_bytes))
  tab.click("Edit or paste")
  if typing == :early { tab.type("Entries", "1 1 1\n2 2 99") }
  expect tab.is_visible("Analyzing…")
  wait(100ms)
  expect not tab.is_visible("Analyzing…")
  if typing == :late { tab.type("Entries", "1 1 1\n2 2 99") }
  tab.click("Close")
  tab.click("Edit or paste")
  expect tab.value("Entries") == if typing == :not_at_all { "" } else { "1 1 1\n2 2 99" }

  tab.click("Close")
  expect_sample_replaces_draft(tab)
}

type Event = dropped | analysis_ended | editor_opened | entered
type Input = typed | indented | cleared | analyzed | nothing

// A drop comes before its analysis ends, and the editor is opened before anything is entered.
const orders: List<List<Event>> = [
  [:dropped, :analysis_ended, :editor_opened, :entered],
  [:dropped, :editor_opened, :analysis_ended, :entered],
  [:dropped, :editor_opened, :entered, :analysis_ended],
  [:editor_opened, :dropped, :analysis_ended, :entered],
  [:editor_opened, :dropped, :entered, :analysis_ended],
  [:editor_opened, :entered, :dropped, :analysis_ended],
]

test "the editor has what was entered after the last drop, or else that file, in any order" {
  set_time_limit(120s)
  (order, input) = (each(orders), each(Input.all))
  tab = open_with("2 1 7")
  read_as(tab, "symmetric")
  var expected = ""
  for event in order {
    match event {
      :dropped => {
        start_drop(tab, "bug.mtx", "3 3 8")
        expected = "3 3 8"
      }
      :analysis_ended => wait(100ms)
      :editor_opened => tab.click("Edit or paste")
      :entered => {
        match input {
          :typed => tab.type("Entries", "2 1 9")
          :indented => tab.press_in("Entries", "tab")
          :cleared => tab.click("Clear")
          :analyzed | :nothing => {}
        }

        if input != :nothing { expected = tab.value("Entries") }
        if input == :analyzed { tab.click("Analyze") }
      }
    }
  }

  wait(100ms)
  if input != :analyzed { tab.click("Close") }
  tab.click("Edit or paste")
  expect tab.value("Entries") == expected

  // The drop ended the choice, even if the text that's kept began as the matrix that it was for.
  tab.type("Entries", "2 1 6")
  submit(tab)
  expect tab.value("Read as") == "general"
}
