import test_tabs { BrowserTab, css, role, wait }

import ../pages { drop, open_with, singular, start_drop }
import ../rules/helpers { market }
import ../rules/symmetry { Symmetry }

with test_tabs

test "giving the zero a value mends the matrix" {
  set_time_limit(120s)
  tab = open_with(singular)
  tab.click("Edit or paste")
  expect tab.value("Entries") == singular
  tab.type("Entries", singular.replace("4 1 0", "4 1 1"))
  tab.click("Analyze")
  wait(100ms)
  expect tab.texts(css("h2")) == ["bug.mtx", "Structurally nonsingular"]
}

test "a matrix can be pasted in place of a file that was refused" {
  tab = open_with("1 1 one")
  tab.click("Edit or paste")
  tab.click("Clear")
  expect tab.is_disabled("Analyze")
  tab.paste("Entries", "(1,1) 2\n(2,1) 3")
  tab.click("Analyze")
  wait(100ms)
  expect tab.texts(css("h2")) == ["Pasted matrix", "Structurally singular"]
}

test "a draft outlasts its dialog, but not its file" {
  tab = open_with(singular)
  tab.click("Edit or paste")
  tab.type("Entries", "1 1")
  tab.click("Close")
  expect tab.count(role(:dialog)) == 0 and tab.is_visible("Structurally singular")
  tab.click("Edit or paste")
  expect tab.value("Entries") == "1 1"
  tab.click("Close")
  drop(tab, "next.txt", "1 1 5")
  tab.click("Edit or paste")
  expect tab.value("Entries") == "1 1 5"
}

test "a symmetry that was tried on one file doesn't overrule the header of a pasted one" {
  set_time_limit(120s)
  tab = open_with("1 2 5\n2 1 6")
  for choice in ["symmetric", "general"] {
    tab.type("Read as", choice)
    wait(100ms)
  }

  tab.click("Edit or paste")
  tab.type("Entries", market("real symmetric/2 2 1/2 1 5"))
  tab.click("Analyze")
  wait(100ms)
  expect tab.value("Read as") == "symmetric" and tab.is_visible("Structurally nonsingular")
}

fn claiming(symmetry: Str, value: Int) -> Text { market("real {symmetry}/2 2 1/2 1 {value}") }

test "a choice of symmetry lasts through an edit only if the file's own claim does" {
  set_time_limit(120s)
  (edited, expected) = each(("symmetric", "general"), ("hermitian", "hermitian"))
  tab = open_with(claiming("symmetric", 5))
  tab.type("Read as", "general")
  wait(100ms)
  tab.click("Edit or paste")
  tab.type("Entries", claiming(edited, 6))
  tab.click("Analyze")
  wait(100ms)
  expect tab.value("Read as") == expected
  expect tab.count(css(".notice.warning")) == Int(expected != edited)
}

test "trying a symmetry doesn't lose the draft, and applies to it" {
  set_time_limit(120s)
  tab = open_with("1 1 5")
  tab.click("Edit or paste")
  tab.type("Entries", "2 1 7")
  tab.click("Close")
  tab.type("Read as", "symmetric")
  wait(100ms)
  tab.click("Edit or paste")
  expect tab.value("Entries") == "2 1 7"
  tab.click("Analyze")
  wait(100ms)
  expect tab.value("Read as") == "symmetric" and tab.texts(css(".figures dd"))[0] == "2 of 2"
}

fn analyze_text(tab: BrowserTab, text: Str) {
  tab.click("Edit or paste")
  tab.type("Entries", text)
  tab.click("Analyze")
  wait(100ms)
}

fn clear_and_close(tab: BrowserTab) {
  for button in ["Edit or paste", "Clear", "Close"] { tab.click(button) }
}

fn read_as(tab: BrowserTab, symmetry: Str) {
  tab.type("Read as", symmetry)
  wait(100ms)
}

test "a pasted matrix keeps its symmetry through an edit, but the next one doesn't get it" {
  set_time_limit(120s)
  tab = open_with(singular)
  clear_and_close(tab)
  analyze_text(tab, "1 1 4\n2 1 1")
  read_as(tab, "symmetric")
  tab.click("Edit or paste")
  tab.click("Close")
  analyze_text(tab, "1 1 5\n2 1 1")
  expect tab.value("Read as") == "symmetric"

  clear_and_close(tab)
  expect tab.value("Read as") == "symmetric"
  analyze_text(tab, "1 1 9\n3 1 2\n2 2 1")
  expect tab.value("Read as") == "general" and tab.texts(css(".figures dd"))[..2] == ["2 of 3", "3"]
}

test "a choice that a new claim has ended doesn't come back with the old claim" {
  set_time_limit(120s)
  tab = open_with(claiming("general", 5))
  read_as(tab, "symmetric")
  analyze_text(tab, claiming("skew-symmetric", 5) + each("", " and a slip"))
  analyze_text(tab, claiming("general", 5))
  expect tab.value("Read as") == "general" and tab.is_visible("Structurally singular")
}

test "a choice shows while it's being analyzed, so that it can be taken back" {
  tab = open_with(claiming("symmetric", 5))
  tab.type("Read as", "hermitian")
  expect tab.is_visible("Analyzing…") and tab.value("Read as") == "hermitian"
  read_as(tab, "symmetric")
  expect tab.value("Read as") == "symmetric" and tab.count(css(".notice.warning")) == 0
}

type Move = choose | keep_claim | change_claim | change_claim_and_slip | clear | open_file

// After a choice, this makes every pair of moves, and then an edit that brings back the first text.
test "a matrix is read with its own symmetry, unless another was chosen for it and hasn't ended" {
  set_time_limit(120s)
  (first, second, is_hurried) = (each(Move.all), each(Move.all), each(false, true))
  tab = open_with(claiming("general", 5))
  read_as(tab, "skew")
  var own = Symmetry.general, chosen: Symmetry? = Symmetry.skew
  var is_cleared = false, is_refused = false
  for step, move in [first, second, Move.keep_claim] {
    match move {
      :choose => {
        // Until an edit has been analyzed, the choice would be for the text before it.
        if first != :choose { wait(100ms) }
        if is_refused { continue }
        symmetry = [Symmetry.hermitian, :skew][step]
        tab.type("Read as", symmetry.name)
        chosen = symmetry
      }
      :clear => {
        clear_and_close(tab)
        is_cleared = true
      }
      :open_file => {
        drop(tab, "bug.mtx", claiming("general", 5))
        (own, chosen, is_cleared, is_refused) = (:general, none, false, false)
      }
      :keep_claim | :change_claim | :change_claim_and_slip => {
        other: Symmetry = if own == :general { :symmetric } else { :general }
        claimed = if step == 2 {
          Symmetry.general
        } else if move == :keep_claim {
          own
        } else {
          other
        }

        is_refused = move == :change_claim_and_slip
        tab.click("Edit or paste")
        tab.type("Entries", claiming(claimed.word, 5) + if is_refused { " and a slip" } else { "" })
        tab.click("Analyze")
        if is_cleared or claimed != own { chosen = none }
        (own, is_cleared) = (claimed, false)
      }
    }

    if is_hurried and step < 2 { continue }
    wait(100ms)
    if is_refused { continue }

    // The matrix has one entry, below the diagonal, which any symmetry mirrors.
    expected = chosen else own
    expect tab.value("Read as") == expected.name
    expect tab.texts(css(".figures dd"))[1] == if expected == :general { "1" } else { "2" }
  }
}

type Deed = close | analyze | analyze_and_reread

test "what's been entered is there to edit until another file is opened, whatever its size" {
  set_time_limit(120s)
  (deed, bytes) =
    each((Deed.close, max_bytes), (Deed.analyze, max_bytes), (Deed.analyze_and_reread, 0))
  text = "1 1 5\n%{"x".repeat(bytes)}"
  tab = open_with(singular)
  tab.click("Edit or paste")
  tab.click("Clear")
  tab.paste("Entries", text)
  tab.click(if deed == :close { "Close" } else { "Analyze" })
  wait(100ms)
  if deed == :analyze_and_reread { tab.type("Read as", "hermitian") }
  tab.click("Block order")
  wait(100ms)
  tab.click("Edit or paste")
  expect tab.value("Entries") == text
  tab.click("Close")
  tab.click("Least squares")
  wait(100ms)
  tab.click("Edit or paste")
  expect tab.value("Entries").starts_with("20 12 39\n")
}

fn too_large_to_edit() -> Text { "1 1 5\n%{"x".repeat(max_bytes)}" }

type Typing = early | late | not_at_all

test "what's typed is kept, if the editor was opened while a file was being analyzed" {
  set_time_limit(120s)
  typing = each(Typing.all)
  tab = open_with("1 1 7")
  start_drop(tab, "large.txt", too_large_to_edit())
  tab.click("Edit or paste")
  if typing == :early { tab.type("Entries", "1 1 1\n2 2 99") }
  expect tab.is_visible("Analyzing…")
  wait(100ms)
  expect not tab.is_visible("Analyzing…")
  if typing == :late { tab.type("Entries", "1 1 1\n2 2 99") }
  tab.click("Close")
  tab.click("Edit or paste")
  expect tab.value("Entries") == if typing == :not_at_all { "" } else { "1 1 1\n2 2 99" }

  tab.click("Close")
  tab.click("Least squares")
  wait(100ms)
  tab.click("Edit or paste")
  expect tab.value("Entries").starts_with("20 12 39\n")
}

type Event = dropped | analysis_ended | editor_opened | entered
type Input = typed | indented | cleared | analyzed | nothing

// A drop comes before its analysis ends, and the editor is opened before anything is entered.
const orders: List<List<Event>> = [
  [:dropped, :analysis_ended, :editor_opened, :entered],
  [:dropped, :editor_opened, :analysis_ended, :entered],
  [:dropped, :editor_opened, :entered, :analysis_ended],
  [:editor_opened, :dropped, :analysis_ended, :entered],
  [:editor_opened, :dropped, :entered, :analysis_ended],
  [:editor_opened, :entered, :dropped, :analysis_ended],
]

test "the editor has what was entered after the last drop, or else that file, in any order" {
  set_time_limit(120s)
  (order, input) = (each(orders), each(Input.all))
  tab = open_with("2 1 7")
  read_as(tab, "symmetric")
  var expected = ""
  for event in order {
    match event {
      :dropped => {
        start_drop(tab, "bug.mtx", "3 3 8")
        expected = "3 3 8"
      }
      :analysis_ended => wait(100ms)
      :editor_opened => tab.click("Edit or paste")
      :entered => {
        match input {
          :typed => tab.type("Entries", "2 1 9")
          :indented => tab.press_in("Entries", "tab")
          :cleared => tab.click("Clear")
          :analyzed | :nothing => {}
        }

        if input != :nothing { expected = tab.value("Entries") }
        if input == :analyzed { tab.click("Analyze") }
      }
    }
  }

  wait(100ms)
  if input != :analyzed { tab.click("Close") }
  tab.click("Edit or paste")
  expect tab.value("Entries") == expected

  // The drop ended the choice, even if the text that's kept began as the matrix that it was for.
  tab.type("Entries", "2 1 6")
  tab.click("Analyze")
  wait(100ms)
  expect tab.value("Read as") == "general"
}
