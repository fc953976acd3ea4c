import test_tabs { css, open_tab, role, wait }

import ./pages { drop, open_with, read_as, singular }
import ./rules/helpers { market, without_column_418 }

with test_tabs

test "the page opens on a sample, and another can be chosen" {
  tab = open_tab("/")
  expect tab.texts(css(".samples [aria-pressed=true]")) == ["Singular circuit"]
  expect tab.is_visible("Structurally singular")
  tab.click("Two heated plates")
  wait(100ms)
  expect tab.is_visible("Structurally nonsingular") and tab.count(css(".evidence")) == 0
  expect tab.texts(css(".summary")) == ["50 × 50 · real · 130 entries listed"]

  // The 80 entries below the diagonal are mirrored, and the 50 on it aren't.
  expect tab.texts(css(".figures dd")) == ["50 of 50", "210", "2", "2"]
}

test "a singular matrix is shown with its rows and their columns" {
  tab = open_with(singular)
  expect tab.texts(css("h2")) == ["bug.mtx", "Structurally singular"]
  expect tab.has_text(css(".verdict"), "2 rows touch only 1 column.")
  expect tab.texts(css(".evidence dt, .evidence dd")) == ["2 rows", "2, 4", "1 column", "3"]
  expect tab.texts(css(".figures dd")) == ["4 of 5", "9", "3", "2"]
}

test "the verdict and the report name an empty column, and still display a set of rows" {
  tab = open_with(without_column_418())
  cause = "is short by 1: column 418 touches no rows (1 column, 0 rows)."
  expect tab.texts(css(".verdict h2")) == ["Structurally singular"]
  expect tab.texts(css(".evidence dd")) == ["1–900", "1–417, 419–900"]
  expect tab.texts(css(".verdict .causes")) == ["There are 2 causes. The first {cause}"]
  expect tab.count(css(".verdict .blame")) == 0
  tab.click("Copy a report")
  report = tab.copied() else ""
  expect report.contains("- The rows: 1–900\n") and report.contains("- Cause 1 {cause}\n")
}

test "the verdict gives the second rank, and names the cause of a wide matrix" {
  tab = open_with(market("real general/2 3 4/1 1 1/2 2 1/2 3 1/1 2 0"))
  expect tab.texts(css(".verdict h2")) == ["More unknowns than equations"]
  expect tab.has_text(css(".verdict .causes"), "columns 2, 3 touch row 2")
  expect tab.has_text(css(".verdict .blame"), "the rank would be 2. That's no higher")
  drop(tab, "tall.mtx", market("real general/2 1 2/1 1 1/2 1 0"))
  expect tab.count(css(".verdict .causes, .verdict .blame")) == 0
}

test "the verdict is colored as solvable only if a solution could be unique" {
  (text, headline, rank, is_solvable) = each(
    ("1 1 5", "Structurally nonsingular", "1 of 1", true),
    ("2 1 1\n1 1 5", "More equations than unknowns", "1 of 1", true),
    ("1 2 1\n1 1 5", "More unknowns than equations", "1 of 1", false),
    ("3 2 2\n1 1 5\n2 1 5", "Structurally singular", "1 of 2", false),
  )

  tab = open_with(text)
  expect tab.texts(css(".verdict h2")) == [headline] and tab.texts(css(".figures dd"))[0] == rank
  expect tab.count(css(".verdict.solvable")) == Int(is_solvable)
}

test "a list that counts from 0 is answered in its own numbers" {
  tab = open_with("0,0,1.5\n1,0,2.5")
  expect tab.texts(css(".evidence dd")) == ["0, 1", "0"]
}

test "the page and the report warn of a size line that an entry is outside" {
  tab = open_with("3 3 3\n1 1 1\n2 2 1\n4 4 1")
  expect tab.is_visible("Structurally nonsingular") and tab.texts(css(".figures dd"))[0] == "4 of 4"
  warning = "Line 1 is read as an entry, but may be meant as the size. If so, (4, 4), on line 4, is outside it."
  expect tab.texts(css(".notice.warning")) == [warning]
  tab.click("Copy a report")
  expect tab.copied() is some(report) and report.contains("- {warning}")
}

test "a matrix that Octave saved is judged at its own size" {
  tab = open_with("# type: sparse matrix\n# nnz: 2\n# rows: 3\n# columns: 3\n1 1 4\n2 2 5")
  expect tab.is_visible("Structurally singular") and tab.texts(css(".figures dd"))[0] == "2 of 3"
  expect tab.texts(css(".evidence dd")) == ["3", "none"]
  expect tab.has_text(
    css(".notice"),
    "The size comes from the “# rows:” and “# columns:” comments.",
  )

  drop(tab, "tall.txt", "# type: sparse matrix\n# rows: 3\n# columns: 2\n1 1 4\n3 1 1\n2 2 5")
  expect tab.is_visible("More equations than unknowns") and tab.has_text(css(".summary"), "3 × 2")
  expect tab.texts(css(".figures dd"))[0] == "2 of 2"
}

test "a mesh's triangles aren't taken for entries of the matrix that's saved after them" {
  triangles = "# name: T\n# type: matrix\n# rows: 2\n# columns: 3\n1 2 3\n2 4 3\n"
  matrix = "# name: A\n# type: sparse matrix\n# nnz: 4\n# rows: 4\n# columns: 4\n"
    + "2 1 5\n2 2 5\n3 3 5\n4 4 5"

  tab = open_with(matrix)
  expect tab.is_visible("Structurally singular") and tab.texts(css(".figures dd"))[0] == "3 of 4"
  drop(tab, "both.txt", triangles + matrix)
  expect tab.count(css(".verdict")) == 0
  expect tab.has_text(role(:alert), "Line 8: This is a second variable")
}

test "the page and the report give the order that the titles set" {
  (text, order, evidence) = each(
    ("\"Value\",\"Row\",\"Col\"\n4,1,1\n3,2,2", "a value, a row and a column", ""),
    ("col,row,value\n1,1,4\n1,2,3", "a column, a row and a value", "1, 2/1"),
    ("j,i\n1,1\n1,2", "a column and a row", "1, 2/1"),
  )

  tab = open_with(text)
  expect tab.has_text(css(".summary"), "2 × 2")
  expect tab.texts(css(".evidence dd")).join("/") == evidence
  expect tab.is_visible("Structurally nonsingular") == evidence.is_empty()
  notice = "As its titles say, each entry is read as {order}."
  expect tab.texts(css(".notice")).has(notice)

  // The order needs no warning, but "4,1,1" could also be a 4 × 1 size above its one entry.
  doubt = "Line 2 is read as an entry, but may be meant as the size. If so, (2, 2), on line 3, is outside it."
  expect tab.texts(css(".notice.warning")) == if text.contains("4,1,1") { [doubt] } else { [] }
  tab.click("Copy a report")
  expect tab.copied() is some(report) and report.contains("- {notice}")
}

test "a file that can't be read takes the old verdict away, and shows its line" {
  tab = open_with("1 1 2\n2 two 3\n3 3 4")
  expect tab.has_text(role(:alert), "Line 2: “two” isn't a row or column number")
  expect tab.has_text(css(".excerpt"), "2 two 3") and tab.count(css(".verdict")) == 0
  drop(tab, "good.mtx", singular)
  expect tab.texts(css("h2")) == ["good.mtx", "Structurally singular"]
}

test "an archive is refused, but a comment in Latin-1 isn't" {
  tab = open_tab("/")
  drop(tab, "a.zip", [0x50, 0x4b, 0xff, 0])
  expect tab.has_text(role(:alert), "unpack it first")
  drop(tab, "old.mtx", concat(["% M", [0xfc], "ller\n1 1 2"]))
  expect tab.is_visible("Structurally nonsingular")
}

test "of several files, the first is opened and the page says so" {
  tab = open_tab("/")
  for name in ["a.mtx", "b.mtx"] { tab.add_file(name, "text/plain", singular) }
  tab.drop_files(css(".page"), ["a.mtx", "b.mtx"])
  wait(100ms)
  expect tab.is_visible("a.mtx") and tab.is_visible("One file at a time, so only a.mtx was opened.")
}

test "a choice that's made during an analysis replaces it" {
  tab = open_tab("/")
  tab.click("Shuffled refinery")
  expect tab.is_visible("Analyzing…")
  tab.click("Least squares")
  wait(1s)
  expect tab.texts(css("h2")) == ["survey.txt", "More equations than unknowns"]
  expect not tab.is_visible("Analyzing…")
}

test "a claim of symmetry can be tried on a file that makes none, and ends with that file" {
  tab = open_with("1 2 5\n2 1 6")
  expect tab.value("Read as") == "general" and tab.count(css(".notice.warning")) == 0
  read_as(tab, "symmetric")
  expect tab.texts(css(".notice.warning")) == [
    "It's read as symmetric, though the file claims no symmetry.",
    "The claim that it's symmetric is false in 1 place.",
  ]
  drop(tab, "next.txt", "2 1 6")
  expect tab.value("Read as") == "general" and tab.is_visible("Structurally singular")
}

test "a file's own claim can be set aside" {
  tab = open_with(market("real symmetric/2 2 1/2 1 5"))
  expect tab.value("Read as") == "symmetric" and tab.is_visible("Structurally nonsingular")
  read_as(tab, "general")
  expect tab.is_visible("Structurally singular")
}

test "the page and the report warn of a verdict that rests on mirroring both triangles" {
  tab = open_with(market("real symmetric/3 3 3/2 1 5/1 3 7/3 3 1"))
  expect tab.is_visible("Structurally nonsingular") and tab.texts(css(".figures dd"))[1] == "5"
  expect tab.is_visible("Findings 1") and tab.has_text(css(".details"), "Above the diagonal")
  expect tab.has_text(css(".verdict"), "The verdict includes 2 mirrored entries.")
  expect tab.count(css(".verdict .notice.warning")) == 1
  tab.click("Copy a report")
  expect tab.copied() is some(report) and report.contains("includes 2 mirrored entries.")

  read_as(tab, "general")
  expect tab.is_visible("Structurally singular") and tab.texts(css(".evidence dd")) == ["1, 3", "3"]
  expect tab.texts(css(".notice")) == ["It's read as general, though the file says symmetric."]
}

test "the page fits a phone" {
  tab = open_with(singular)
  tab.resize(360, 700)
  expect not tab.overflows_horizontally(css("html"))
  tab.click("Blocks 3")
  expect not tab.overflows_horizontally(css("html"))
}

test "nothing that's done at random makes the page panic" {
  set_time_limit(120s)
  open_with(singular).run_random_steps(60)
}
