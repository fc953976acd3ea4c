# Sparse Matrix Structure

This is a page for the bug report that says "the solver fails on this matrix". Drop the file on it,
and it shows whether the zeros alone rule out a unique solution, which blocks could be solved in
turn, and which entries look like mistakes. It has no server, and the file stays on your device.

It's written in Stet, whose pages are experimental, and it has been tried only in Chromium. To serve
it at http://127.0.0.1:8080, you need Node 22.15 or later, and the first of these commands.

    stet run --watch                  # serves the page
    stet prove --thorough             # proves the claims
    stet test --thorough --scripts    # runs the tests, and needs Chromium
    stet release                      # writes the site to site/dist

## Finding out why a solver fails

Press **Edit or paste**, then **Clear**. Paste this file, and press **Analyze**.

```
%%MatrixMarket matrix coordinate real general
3 3 5
1 1 4
2 1 1
2 2 0
3 2 2
3 3 5
```

Its second line says that it has 3 rows, 3 columns and 5 entries. Each line after that gives a row,
a column and a value. The page draws a dot for each entry, and gives this verdict.

> **Structurally singular.** 2 rows touch only 1 column. Whatever the nonzero values are, there's no
> unique solution.

A row *touches* the columns in which it has a nonzero. The page displays rows 1 and 2, which touch
only column 1, so they can't each be matched to a column of their own. The rank is 2 of 3.

There are 2 *causes*: those two rows, and columns 2 and 3, which touch only row 3. Under **Causes**,
each has "1 stored zero: (2, 2) on line 5". The verdict adds a *second rank*: "If every stored zero
were a nonzero, the rank would be 3." So that zero is the place to look.

Press **Edit or paste** again, change `2 2 0` to `2 2 3`, and press **Analyze**. The page now says
"Structurally nonsingular", with 3 blocks in 1 independent group.

For a real bug report, drop its file on the page or press **Open a file**. There are samples to try
too. Then **Copy a report** gives you a reply in Markdown.

## What's proved, checked and tested

What's **proved** holds for every input. The verdict, both ranks, the blocks and the causes come
from searches that aren't proved, so their rules are **checked on every call**, by code that is. If
a check fails, the file gets no analysis. The rest is **only tested**.

### The three rules of SPEC.md

**A matrix is called structurally singular only with a displayed set of rows that touch fewer
columns than there are rows in the set.** The set and its columns are checked on every call. For any
other verdict, it's checked that every row has a column of its own, or the reverse in a tall matrix.
It's proved that no matrix could pass both checks, that the headlines "Structurally singular" and
"Structurally nonsingular" are each chosen just when they're true, and that a list such as "1–4, 7"
names just the rows that it was made from.

**Reordering never adds or loses an entry.** It's proved that each position that's listed or mirrored
has exactly one dot, stored zeros included, and that there are no others. A listed position's value
is the sum of its entries, in the file's order. In block order, each dot keeps its value and its
original coordinates, and has a place of its own.

**Expanding symmetric storage never doubles the diagonal.** It's proved that a dot on the diagonal
has the sum of what was listed there and nothing more. In a square matrix, expanding fills just the
empty positions opposite stored ones, with the same, the negated or the conjugate value.

### What else is checked on every call

- **The rank is the most rows that can each be matched to a column of their own.** It's also proved
  that a matrix is singular just when its rank is less than its shorter side, whatever its shape.
- **The second rank is the rank with every stored zero made a nonzero.** It's proved that there is
  one just when there's both a cause and a stored zero. What the verdict concludes is only tested.
- **Where there are causes, none is left out.** Together, those of rows are short by the number of
  rows less the rank, and those of columns by the number of columns less the rank.
- **Every cause is short by at least 1, touches exactly what's listed, and shares no member with
  another.** The causes' order is proved. It's only tested that every member is loose, that no cause
  could be split, that the empty rows or columns are together, and which cause the verdict names.
- **The blocks can be solved in turn, and the groups are independent.** Each row and column is in
  just one block, each block's diagonal is all nonzeros, and no block needs a later one or one in
  another group. It's proved that a nonsingular matrix's blocks are all square, and that a block's
  rows, its columns and the blocks that it needs are looked up correctly. It's only tested that no
  square block or group could be split further.

### What else is proved

- **A cause's zeros are those stored in its members, outside what it touches.** Their count is
  proved, and so is the choice of the first five, by row and then column.
- **Duplicates, explicit zeros and false claims of symmetry are flagged.** Every duplicate and
  explicit zero is found, and nothing else is called one. In a square matrix, every stored pair or
  diagonal value that contradicts the symmetry is found. The only other thing that can be called
  false symmetry is a nonzero with nothing opposite it, in a file that stores both halves of some
  other pair. When that's done is only tested, as are the other kinds of finding, and the warning
  that a symmetric matrix isn't square.
- **If a file stores nonzeros in both triangles, a verdict that includes mirrored nonzeros says so.**
  It gets a warning with the words "The verdict includes". The count of mirrored entries is only
  tested, and so is that other files don't get the warning.
- **A download whose header names a symmetry has no entry above the diagonal.** Its entries are all
  of the dots, or else the diagonal and those below it, which give back just the rest when they're
  mirrored. That *short form* is chosen just when the matrix is square, and in block order still has
  the symmetry that it's read with, apart from any fault in the file's own diagonal.
- **A download's size line gives exactly the number of entries that follow it.** It's written with
  that many lines after it. It's only tested that each is an entry, and that nothing more is added.

### What's only tested

All of the rules above share four gaps.

- The proofs start from the entries that were read. It's proved that those are inside the matrix and
  in the file's order, with no line used twice. It isn't proved that each line becomes the right
  entry, or that the size and the symmetry are the ones that the file meant.
- They end before the answer is shown, in the page, the plot, the report or the download's text,
  except where a rule says otherwise.
- No proof says that a search ends, or that it passes its check.
- None says how two NaNs compare, when deciding whether a pair is symmetric.

These rules must always hold too, but rest on tests.

- **The matrix that's analyzed has the size and the order that its file states, or the file is
  refused with a line.** This holds for the ways of stating them under "Reading a file". One step is
  proved: once a size has been found in Octave's comments, the entries are read at that size.
- **No verdict is about entries from two Octave variables.**
- **A matrix is read with its file's own symmetry, unless you chose another for that matrix. A choice
  that has ended stays ended.** It's proved only that an analysis uses the choice that it's given, or
  else the symmetry that was read.
- **What you enter in the editor is kept until you clear it, or go on to open another file or a
  sample.** That holds whatever its size, and whenever an earlier file's analysis ends.

The tests compare generated files of every field and symmetry with a dense model, for their values,
findings, second rank, causes' zeros and download. They generate bare lists in every punctuation,
with wrong sizes, Octave's comments and variables, titles, damaged fields and mixed entries, and
headers with clutter around them. The rank, the blocks and the causes are compared with brute force
up to 7 × 7, and the first two with planted answers on shuffled matrices of up to 500 blocks.

Page tests read back the figures, the tables and the canvas, and use the wheel, a pinch and keys.
They try every pair of moves after a choice of **Read as**, and every order of a drop, the end of its
analysis and using the editor. Generated causes are checked to be wholly in view. test/largest.mjs
drops the largest files on the built site, and opens the download of a symmetric 500 × 500 grid
again.

## Reading a file

The page reads a Matrix Market coordinate file, or a *bare list*, which has no header. Each entry has
a line, with a row, a column and a value, or no value in a pattern. CSV, Octave's text format and
lines such as `(3, 7) -0.5` work too. A file counts from 0 if it has an index of 0, and otherwise
from 1.

### Headers

Only comments may come before a Matrix Market header. A file is refused if its header comes later,
if a second names another symmetry, or if its only one names a symmetry but doesn't begin its line.

### Titles

- A bare list's first line is titles if it has no digit. `row` and `i` name the row, and `col`,
  `column` and `j` the column, in any case and with or without double quotes.
- Two or three titles, of which just one names the row and just one the column, give the order, and
  a third is the value. A notice gives an unusual order. Any other titles are skipped.
- Titles are split at commas, semicolons and tabs, so the value's may have several words. If that
  gives no order, they're split at spaces and brackets too. A blank title isn't counted.

### Octave's comments

- If the comments above a bare list's first entry have a `# type:` that begins with `sparse`, and
  both `# rows:` and `# columns:`, those give its size, and no line of numbers does. A notice says
  so, and a wrong `# nnz:` has a warning. Such a file may have no entries.
- It's refused at an entry outside that size, and at a size or a count that isn't a whole number or
  contradicts an earlier one.
- A bare list is refused at its second `# type:` comment, whatever the types are. A lone variable of
  any type is read, so a dense matrix of three columns is a list of entries.
- In a file with a header, all of these are only comments.

### The size of any other list

- Its first line is its size if it has the right count of entries and they all fit. Whatever the
  titles say, that line is rows, columns and entries. Otherwise the matrix is the smallest square
  that fits. The page and the report say which was chosen.
- The page warns of a first entry that looks like a size with the wrong count.
- It also warns of a first entry of three plain whole numbers, if the last is the count of the
  entries below it and no more than the product of the other two. The warning gives the first entry
  that's outside that size. A lone line such as `3 3 0` has none to give, and gets no warning.

### Other refusals

- An entry with an empty field is refused, with or without a header. That's nothing but blanks
  before its first comma or semicolon, or between two. One comma after a complete entry is harmless.
- A header, or titles that give the order, decide how many items an entry has, and one with more or
  fewer is refused. Four items need a header, so Octave's complex entries are refused.
- Any other list that mixes entries of two and three items is refused at the first of the rarer sort,
  or at the first with two if they tie, unless an earlier entry has another fault. A size line isn't
  counted, and nor is a line with an empty field or no digit.
- A file that can't be opened, has too many entries, or has neither a size nor an entry is refused
  with no line.

## Values, symmetry and findings

**Findings** lists duplicates, explicit zeros, NaNs, infinities and false claims of symmetry. Pick
one to see its dot and its line.

- Values are doubles, as in a solver. Only exactly 0 is zero, so `0.1 + 0.2 - 0.3` isn't, and
  `1e-400` is. Symmetry has no tolerance either.
- A stored zero is drawn, but links nothing. A NaN or an infinity counts as a nonzero.
- Duplicates that cancel are a stored zero, whose line is their first. A zero among duplicates that
  add up to something else isn't one.
- If a symmetric file stores both halves of a pair, both stay as written, and are flagged. If at
  least half of its off-diagonal cells are in pairs, a nonzero with no partner is false symmetry
  too. It's still mirrored, and the verdict says so.
- Where no false symmetry is found, but nonzeros are stored on both sides of the diagonal and any
  nonzero is mirrored, a warning says that the claim may be false. Some solvers accept such a file,
  so it's still mirrored. Both warnings count every mirrored entry, stored zeros included.

## Read as, and the editor

- **Read as** tries another symmetry on the same file, and warns of it.
- The choice lasts through an edit. It ends when another file or a sample is opened, when a matrix
  that was begun with **Clear** or in a blank editor is analyzed, or when an edit that changes the
  file's own claim is, even if it's refused. Typing over the whole text is an edit, and a header
  that can't be read changes nothing.
- If the editor is opened while a file is being analyzed, it has what it had before. It gets that
  file the next time, unless something has been entered since the drop.

## The verdict and its causes

A matrix has causes just when its rank is less than its number of columns. They come from its
nonzeros, mirrored ones included. The verdict counts them, and **Causes** lists them.

- A row is *loose* if deleting it would leave the rank the same. Loose rows that share a column,
  directly or through other loose rows, are the members of one cause, which touches all of their
  columns. All empty rows together are one cause. Columns make causes in the same way.
- A cause is short by its number of members less the number that it touches. Those that touch fewer
  come first, then rows before columns, and then the one with the lowest member.
- If the first touches fewer than the displayed set of rows does, or no set is displayed, the verdict
  names it, and the plot marks it in place of the set.
- A cause's zeros include mirrored ones. A cause that has none says nothing of zeros.
- If the second rank is the number of columns, the verdict says that other values could mend the
  matrix. If it's less, the zeros are partly to blame when it's higher than the rank, and otherwise
  they aren't.

## The plot and the blocks

- **Block order** slides the dots into block lower triangular form. The axes, and any dot that you
  point at, keep the file's own numbers.
- An empty row or column is a block, and an independent group, by itself. A block that isn't square
  is left whole, even if it could be split.
- Drag to pan, and zoom with the wheel, a pinch, or + and -. N and P step through the dots in view.
  Dots that fall in the same two pixels are painted as one, until the zoom parts them.
- Pick a cause to mark it and zoom in on it, in either order. Its dots include its stored zeros, so a
  distant zero widens the view. Members with no dots are shown at the diagonal.
- A marked cause has bands on its members, and not on what they touch. A band is at least five pixels
  wide, so it's easy to spot at any zoom, and close ones merge until you zoom in.
- Picking a dot, a zero or a block lets go of a cause, and the toggle leaves a plot that was zoomed
  out alone.

## The download

**Download in block order** gives a Matrix Market file, with duplicates added up and stored zeros
listed. Its comments give the original rows and columns.

- A matrix that's read with a symmetry keeps its short form where it can, and the header names that
  symmetry, which follows **Read as**. Block order keeps a symmetry if the diagonal is all nonzeros.
- If the matrix isn't square, a stored pair contradicts the symmetry, or block order takes it away,
  the download is general, with every entry, and a comment says so. A pair of 0 and -0, or of two
  NaNs, counts as agreeing.
- A matrix doesn't give up block order to stay short. Block order moves rows and columns separately,
  so it usually takes the symmetry away where the diagonal has a gap, as in a saddle point, a
  singular matrix or a skew-symmetric one.
- If the file's own diagonal contradicts the symmetry, it's listed as it is, in the short form, since
  nothing is lost. If block order would move such a value onto the diagonal, the download is general.
- A matrix that's read as general downloads as general, even if it happens to be symmetric.

## Limits

### Sizes

- A file can have up to 64 MB, a million rows or columns, and about a million entries. Archives and
  the dense `array` format are refused.
- A million entries take 5 to 30 seconds, or a minute if they're symmetric and hard to match. Memory
  can reach 1.2 GB, as it did for a symmetric file of a million rows with an entry at each
  (k, k + 1), half of them zeros.
- The editor opens files of up to 300 KB, and starts blank for a larger one.
- The tables list the first 5,000 causes, up to 5,000 blocks, and 2,000 findings of each kind. The
  report has the first ten causes. Both give the true count.
- A cause's numbers are cut short after 6 runs in the list, and 12 in the verdict and the report.
  Picking it shows them all. A report gives its whole set of rows, however long that is.
- A download can be over 64 MB, or have too many entries if it lost its short form, and the page
  then refuses to open it.
- The zoom ends at 1,000 times, which leaves a thousand of a million columns in view.

### Files that are misread with no warning

The verdict on one of these is about another matrix.

- Titles that have digits become an entry. pandas calls unnamed columns `0,1,2`, and that line makes
  the singular list `0,0,4`, `1,0,1` nonsingular.
- Titles in a comment are skipped, so a list under `# col,row,value` is read transposed. So is one
  under titles that the page doesn't know, such as `cols,rows,values`.
- Octave's `# type: global sparse matrix` gives no size, so empty last rows and columns are lost.
- A second Octave variable isn't noticed if it has lost its `# type:` comment.
- An empty field between tabs isn't noticed. If every entry has one, the list is read as a pattern.

### Guesses

- A bare list's size line has no mark, so an entry can pass for one. In `2 2 2`, `1 1 4`, `1 2 3`,
  the first line is read as the size, and the matrix is singular. Writing `2 2 2.0` makes it an
  entry, and the matrix nonsingular.
- The warning of a size that's too small is a guess. In `3 3 3`, `1 1 1`, `2 2 1`, `4 4 1`, the first
  line is still read as an entry, and the verdict includes it. A sound list such as `1 1 1`, `2 2 1`
  gets the warning too, unless it's written `1 1 1.0`. A size with an entry outside it gets none if
  its count is also wrong, is more than its rows times its columns, or is written as `3.0`.
- The line that's blamed in a mixed list is a guess, though the file is refused either way. If most
  entries have lost their values, as in `1 1 4`, `2 2`, `3 3`, it's the one that kept its own. A size
  line with the wrong count, or with an entry outside it, counts as an entry of three items.
- When a list under titles is being refused, the guess at whether its first line is the size ignores
  counting from 0. That only affects which line is blamed.

### Verdicts that can mislead

- The displayed set of rows is the smallest of up to 32 tries, and may not be the smallest there is.
- A tall matrix can spare a row. But if it has both an empty row and an empty column, the verdict
  can name the row, though the column is what makes it singular.
- The second rank fills a zero that's stored on a skew-symmetric diagonal. So the verdict may say
  that another value could mend the matrix, though any other would break the symmetry.

### Work that can be lost

- Nothing is saved. A click on a sample, another file or a reload drops a pasted or edited matrix
  without asking, and **Clear** can't be undone.
- Choosing **Read as** abandons a file that's being analyzed. The page reads the matrix that it was
  showing with that symmetry instead.

## The code

All of it is in site/src.

- rules/ goes from text to an analysis. Start with analysis.stet, which has the main claims. The
  proved checks are in evidence.stet, turns.stet and shortages.stet.
- rules/reader/ turns a file into entries, beginning in read.stet.
- session.stet holds the open file. draft.stet has the rule for what's in the editor, and choice.stet
  the rule for **Read as**.
- words/ puts an analysis into English, with a file for each subject, and exports.stet writes the
  report and the download.
- plot/ is the canvas, and views/ is the rest of the page.
- The longer lemmas are in folders named proofs/.

It uses Stet's look, uploads, icons, data_table, code_view, tabs, dialog and toasts. Of
extra/zoomable it uses the zoom rules and the buttons, with extra/gestures, but not the `Zoomable`
frame. That enlarges a finished picture, and this plot has to be repainted at each scale, with its
axes held still. It leaves out tooltips, which attach to elements, since a dot isn't one. It also
leaves out panes, since the plot is a square that's sized to the window.
